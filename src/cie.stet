// The CIE's standard tables, at each band of the spectrum.
import ./spectrum { band_count }

// x, y and z are the 1931 2° observer's color matching functions. `daylight` is illuminant D65.
pub data Band { x: F64, y: F64, z: F64, daylight: F64 }

pub const bands: [Band; band_count] = [
  Band { x: 0.001368, y: 0.000039, z: 0.006450, daylight: 49.98 },   // 380 nm
  Band { x: 0.004243, y: 0.000120, z: 0.020050, daylight: 54.65 },   // 390 nm
  Band { x: 0.014310, y: 0.000396, z: 0.067850, daylight: 82.75 },   // 400 nm
  Band { x: 0.043510, y: 0.001210, z: 0.207400, daylight: 91.49 },   // 410 nm
  Band { x: 0.134380, y: 0.004000, z: 0.645600, daylight: 93.43 },   // 420 nm
  Band { x: 0.283900, y: 0.011600, z: 1.385600, daylight: 86.68 },   // 430 nm
  Band { x: 0.348280, y: 0.023000, z: 1.747060, daylight: 104.86 },  // 440 nm
  Band { x: 0.336200, y: 0.038000, z: 1.772110, daylight: 117.01 },  // 450 nm
  Band { x: 0.290800, y: 0.060000, z: 1.669200, daylight: 117.81 },  // 460 nm
  Band { x: 0.195360, y: 0.090980, z: 1.287640, daylight: 114.86 },  // 470 nm
  Band { x: 0.095640, y: 0.139020, z: 0.812950, daylight: 115.92 },  // 480 nm
  Band { x: 0.032010, y: 0.208020, z: 0.465180, daylight: 108.81 },  // 490 nm
  Band { x: 0.004900, y: 0.323000, z: 0.272000, daylight: 109.35 },  // 500 nm
  Band { x: 0.009300, y: 0.503000, z: 0.158200, daylight: 107.80 },  // 510 nm
  Band { x: 0.063270, y: 0.710000, z: 0.078250, daylight: 104.79 },  // 520 nm
  Band { x: 0.165500, y: 0.862000, z: 0.042160, daylight: 107.69 },  // 530 nm
  Band { x: 0.290400, y: 0.954000, z: 0.020300, daylight: 104.41 },  // 540 nm
  Band { x: 0.433450, y: 0.994950, z: 0.008750, daylight: 104.05 },  // 550 nm
  Band { x: 0.594500, y: 0.995000, z: 0.003900, daylight: 100.00 },  // 560 nm
  Band { x: 0.762100, y: 0.952000, z: 0.002100, daylight: 96.33 },   // 570 nm
  Band { x: 0.916300, y: 0.870000, z: 0.001650, daylight: 95.79 },   // 580 nm
  Band { x: 1.026300, y: 0.757000, z: 0.001100, daylight: 88.69 },   // 590 nm
  Band { x: 1.062200, y: 0.631000, z: 0.000800, daylight: 90.01 },   // 600 nm
  Band { x: 1.002600, y: 0.503000, z: 0.000340, daylight: 89.60 },   // 610 nm
  Band { x: 0.854450, y: 0.381000, z: 0.000190, daylight: 87.70 },   // 620 nm
  Band { x: 0.642400, y: 0.265000, z: 0.000050, daylight: 83.29 },   // 630 nm
  Band { x: 0.447900, y: 0.175000, z: 0.000020, daylight: 83.70 },   // 640 nm
  Band { x: 0.283500, y: 0.107000, z: 0.000000, daylight: 80.03 },   // 650 nm
  Band { x: 0.164900, y: 0.061000, z: 0.000000, daylight: 80.21 },   // 660 nm
  Band { x: 0.087400, y: 0.032000, z: 0.000000, daylight: 82.28 },   // 670 nm
  Band { x: 0.046770, y: 0.017000, z: 0.000000, daylight: 78.28 },   // 680 nm
  Band { x: 0.022700, y: 0.008210, z: 0.000000, daylight: 69.72 },   // 690 nm
  Band { x: 0.011359, y: 0.004102, z: 0.000000, daylight: 71.61 },   // 700 nm
  Band { x: 0.005790, y: 0.002091, z: 0.000000, daylight: 74.35 },   // 710 nm
  Band { x: 0.002899, y: 0.001047, z: 0.000000, daylight: 61.60 },   // 720 nm
  Band { x: 0.001440, y: 0.000520, z: 0.000000, daylight: 69.89 },   // 730 nm
  Band { x: 0.000690, y: 0.000249, z: 0.000000, daylight: 75.09 },   // 740 nm
  Band { x: 0.000332, y: 0.000120, z: 0.000000, daylight: 63.59 },   // 750 nm
  Band { x: 0.000166, y: 0.000060, z: 0.000000, daylight: 46.42 },   // 760 nm
  Band { x: 0.000083, y: 0.000030, z: 0.000000, daylight: 66.81 },   // 770 nm
]

test "daylight has its published chromaticity" {
  x = bands.sum(band => band.x * band.daylight)
  y = bands.sum(band => band.y * band.daylight)
  z = bands.sum(band => band.z * band.daylight)
  expect (x / (x + y + z)).is_near(0.3127, 2e-4) and (y / (x + y + z)).is_near(0.3290, 2e-4)
}

test "the three matching functions have equal areas" {
  area = bands.sum(band => band.y)
  expect bands.sum(band => band.x).is_near(area, 0.01)
  expect bands.sum(band => band.z).is_near(area, 0.01)
}
