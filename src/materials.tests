// Pigments and grounds for the tests.
import random
import ./color { Color, on_screen }
import ./paint { Pigment, Reflectance }
import ./palette { Palette, Tube }
import ./spectrum { Spectrum, band_count }

pub fn flat_pigment(absorption: F32, scattering: F32) -> Pigment {
  Pigment.of([absorption; band_count], [scattering; band_count]) else panic("it's in range")
}

pub fn flat_ground(reflectance: F32) -> Reflectance {
  Reflectance.of([reflectance; band_count]) else panic("it's in range")
}

// Returns a number from 0 to 1,000,000. Most are near 1, as real ones are, and the rest are
// extremes.
pub fn any_size(edit rng: random.Rng) -> F32 {
  match rng.below(12) {
    0 => 0.0
    1 => 1e6
    2 => F32(F64(10.0).pow(51.0 * rng.float() - 45.0))
    else => F32(F64(10.0).pow(3.5 * rng.float() - 2.5))
  }
}

pub fn any_pigment(edit rng: random.Rng) -> Pigment {
  var absorption = [F32(0); band_count], scattering = [F32(0); band_count]
  for band in 0..band_count {
    absorption[band] = any_size(edit rng)
    scattering[band] = any_size(edit rng)
  }

  Pigment.of(absorption, scattering) else panic("it's in range")
}

// Returns a pigment that lets its ground show through in every band.
pub fn mild_pigment(edit rng: random.Rng) -> Pigment {
  var absorption = [F32(0); band_count], scattering = [F32(0); band_count]
  depth = 3.0 * rng.float()
  for band in 0..band_count {
    absorption[band] = F32(depth * rng.float().powi(3))
    scattering[band] = F32(0.3 * rng.float())
  }

  Pigment.of(absorption, scattering) else panic("it's in range")
}

pub fn palette_of(paper: Reflectance, pigments: [Pigment]) -> Palette {
  tubes = List.filled_by(pigments.size, index => Tube {
    number: index + 1,
    name: "A",
    pigment: pigments[index],
  })

  Palette { paper, tubes }
}

pub fn any_ground(edit rng: random.Rng) -> Reflectance {
  var bands = [F32(0); band_count]
  for edit band in bands {
    band = match rng.below(6) {
      0 => 0.0
      1 => 1.0
      else => F32(rng.float())
    }
  }

  Reflectance.of(bands) else panic("it's in range")
}

// Returns two grounds that differ by the least possible step in one band, and yet are different
// colors on a screen. The slightest change to how either is added up can show.
pub fn grounds_at_a_tie(edit rng: random.Rng) -> [Reflectance; 2] {
  grounds_at_a_tie_of(edit rng, ground => on_screen(ground).color)
}

// The same, for the color of something that's painted on them.
pub fn grounds_at_a_tie_of(
  edit rng: random.Rng,
  color_on: fn(Reflectance) -> Color,
) -> [Reflectance; 2] {
  bands = any_ground(edit rng).bands
  band = 14 + rng.below(8)
  var low = F32(0.0).bits(), high = F32(1.0).bits()
  darkest = color_on(with_bits(bands, band, low))
  while high - low > 1 {
    middle = (low + high) / 2
    if color_on(with_bits(bands, band, middle)) == darkest { low = middle } else { high = middle }
  }

  [with_bits(bands, band, low), with_bits(bands, band, high)]
}

fn with_bits(bands: Spectrum, band: Int, bits: u32) -> Reflectance {
  var changed = bands
  changed[band] = F32.from_bits(bits)
  Reflectance.of(changed) else panic("it's in range")
}
