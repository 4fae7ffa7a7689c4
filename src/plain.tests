// The plain version, which the tests compare the program with. It follows the textbook, one
// wavelength at a time and in F64, and shares no arithmetic with the program.
import ./paint { Pigment }
import ./spectrum { band_count }

// The pigments in one wash, each with its amount.
pub type Recipe = List<(Pigment, F64)>

// Returns the reflectance and the transmittance of a layer with nothing beneath it.
fn layer_alone(k: F64, s: F64) -> (F64, F64) {
  if s == 0.0 { return (0.0, (-k).exp()) }
  if k == 0.0 { return (s / (1.0 + s), 1.0 / (1.0 + s)) }

  a = 1.0 + k / s
  b = (k / s * (k / s + 2.0)).sqrt()
  (1.0 / (a + b / (b * s).tanh()), b / (a * (b * s).sinh() + b * (b * s).cosh()))
}

// Adds the light that bounces between the layer and the ground any number of times.
pub fn layer_over(k: F64, s: F64, ground: F64) -> F64 {
  (reflected, transmitted) = layer_alone(k, s)
  reflected + transmitted * transmitted * ground / (1.0 - reflected * ground)
}

// Returns the reflectance in each band once the washes are laid on the ground, first to last.
pub fn painted(ground: [F32], washes: [Recipe]) -> List<F64> {
  List.filled_by(band_count, band => {
    var reflectance = F64(ground[band])
    for wash in washes {
      var k = 0.0, s = 0.0
      for (pigment, amount) in wash {
        k += F64(pigment.absorption[band]) * amount
        s += F64(pigment.scattering[band]) * amount
      }

      reflectance = layer_over(k, s, reflectance)
    }

    reflectance
  })
}
