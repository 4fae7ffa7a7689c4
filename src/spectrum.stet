// How the visible spectrum is sampled.

// There's a band every 10 nm from 380 nm to 770 nm, which fills five vectors of eight F32s.
pub const band_count = 40

pub type Spectrum = [F32; band_count]

// Returns the band's wavelength in nanometers.
pub fn wavelength(band: Int) -> F64 {
  require 0 <= band < band_count

  F64(380 + 10 * band)
}

expect wavelength(0) == 380.0 and wavelength(band_count - 1) == 770.0

// Unlike `min` and `max`, these are one vector instruction each.
pub inline fn lesser(a: F32, b: F32) -> F32 {
  if a < b { a } else { b }
}

pub inline fn greater(a: F32, b: F32) -> F32 {
  if a > b { a } else { b }
}
