// Checks each number in the table against other figures that the CIE publishes, so that the table
// isn't only compared with itself.

// The chromaticity of each wavelength, which is the edge of the CIE's 1931 diagram. It stays the
// same from 700 nm on.
const edge: List<(F64, F64)> = [
  (0.17411, 0.00496),
  (0.17380, 0.00492),
  (0.17334, 0.00480),
  (0.17258, 0.00480),
  (0.17141, 0.00510),
  (0.16888, 0.00690),
  (0.16441, 0.01086),
  (0.15664, 0.01770),
  (0.14396, 0.02970),
  (0.12412, 0.05780),
  (0.09129, 0.13270),
  (0.04539, 0.29498),
  (0.00817, 0.53842),
  (0.01387, 0.75019),
  (0.07430, 0.83380),
  (0.15472, 0.80586),
  (0.22962, 0.75433),
  (0.30160, 0.69231),
  (0.37310, 0.62445),
  (0.44406, 0.55471),
  (0.51249, 0.48659),
  (0.57515, 0.42423),
  (0.62704, 0.37249),
  (0.66576, 0.33401),
  (0.69150, 0.30834),
  (0.70792, 0.29203),
  (0.71903, 0.28093),
  (0.72599, 0.27401),
  (0.72997, 0.27003),
  (0.73199, 0.26801),
  (0.73342, 0.26658),
  (0.73439, 0.26561),
  (0.73469, 0.26531),
]

test "each band has its wavelength's published chromaticity" {
  for index, band in bands {
    (x, y) = edge[min(index, edge.size - 1)]
    total = band.x + band.y + band.z

    // A chromaticity is rounded to five decimals, and the table to six.
    slack = 5e-6 * total + 1e-6
    expect band.x.is_near(x * total, slack) and band.y.is_near(y * total, slack)
  }
}

// Any daylight is the first of these curves plus some of the other two.
const mean_daylight = [
  63.4, 65.8, 94.8, 104.8, 105.9, 96.8, 113.9, 125.6, 125.5, 121.3, 121.3, 113.5, 113.1, 110.8,
  106.5, 108.8, 105.3, 104.4, 100.0, 96.0, 95.1, 89.1, 90.5, 90.3, 88.4, 84.0, 85.1, 81.9, 82.6,
  84.9, 81.3, 71.9, 74.3, 76.4, 63.3, 71.7, 77.0, 65.2, 47.7, 68.6,
]

const yellow_to_blue = [
  38.5, 35.0, 43.4, 46.3, 43.9, 37.1, 36.7, 35.9, 32.6, 27.9, 24.3, 20.1, 16.2, 13.2, 8.6, 6.1, 4.2,
  1.9, 0.0, -1.6, -3.5, -3.5, -5.8, -7.2, -8.6, -9.5, -10.9, -10.7, -12.0, -14.0, -13.6, -12.0,
  -13.3, -12.9, -10.6, -11.6, -12.2, -10.2, -7.8, -11.2,
]

const green_to_pink = [
  3.0, 1.2, -1.1, -0.5, -0.7, -1.2, -2.6, -2.9, -2.8, -2.6, -2.6, -1.8, -1.5, -1.3, -1.2, -1.0,
  -0.5, -0.3, 0.0, 0.2, 0.5, 2.1, 3.2, 4.1, 4.7, 5.1, 6.7, 7.3, 8.6, 9.8, 10.2, 8.3, 9.6, 8.5, 7.0,
  7.6, 8.0, 6.7, 5.2, 7.4,
]

test "each band's daylight is the CIE's recipe for D65, to two decimals" {
  for index, band in bands {
    d65 = mean_daylight[index] - 0.295 * yellow_to_blue[index] - 0.689 * green_to_pink[index]
    expect band.daylight.is_near(d65, 0.00501)
  }
}
