"""A second plain version, which goes from a palette's text to a swatch's levels. It runs none of
the program's code, so a slip in the program's tables or in its reading of a palette can't change it.
"""
import csv
import io
import math
from collections import namedtuple

# The CIE's x, y and z, and D65. This is a copy of src/cie.stet, whose numbers src/cie.tests checks.
CIE = {
    380: (0.001368, 0.000039, 0.006450, 49.98),
    390: (0.004243, 0.000120, 0.020050, 54.65),
    400: (0.014310, 0.000396, 0.067850, 82.75),
    410: (0.043510, 0.001210, 0.207400, 91.49),
    420: (0.134380, 0.004000, 0.645600, 93.43),
    430: (0.283900, 0.011600, 1.385600, 86.68),
    440: (0.348280, 0.023000, 1.747060, 104.86),
    450: (0.336200, 0.038000, 1.772110, 117.01),
    460: (0.290800, 0.060000, 1.669200, 117.81),
    470: (0.195360, 0.090980, 1.287640, 114.86),
    480: (0.095640, 0.139020, 0.812950, 115.92),
    490: (0.032010, 0.208020, 0.465180, 108.81),
    500: (0.004900, 0.323000, 0.272000, 109.35),
    510: (0.009300, 0.503000, 0.158200, 107.80),
    520: (0.063270, 0.710000, 0.078250, 104.79),
    530: (0.165500, 0.862000, 0.042160, 107.69),
    540: (0.290400, 0.954000, 0.020300, 104.41),
    550: (0.433450, 0.994950, 0.008750, 104.05),
    560: (0.594500, 0.995000, 0.003900, 100.00),
    570: (0.762100, 0.952000, 0.002100, 96.33),
    580: (0.916300, 0.870000, 0.001650, 95.79),
    590: (1.026300, 0.757000, 0.001100, 88.69),
    600: (1.062200, 0.631000, 0.000800, 90.01),
    610: (1.002600, 0.503000, 0.000340, 89.60),
    620: (0.854450, 0.381000, 0.000190, 87.70),
    630: (0.642400, 0.265000, 0.000050, 83.29),
    640: (0.447900, 0.175000, 0.000020, 83.70),
    650: (0.283500, 0.107000, 0.000000, 80.03),
    660: (0.164900, 0.061000, 0.000000, 80.21),
    670: (0.087400, 0.032000, 0.000000, 82.28),
    680: (0.046770, 0.017000, 0.000000, 78.28),
    690: (0.022700, 0.008210, 0.000000, 69.72),
    700: (0.011359, 0.004102, 0.000000, 71.61),
    710: (0.005790, 0.002091, 0.000000, 74.35),
    720: (0.002899, 0.001047, 0.000000, 61.60),
    730: (0.001440, 0.000520, 0.000000, 69.89),
    740: (0.000690, 0.000249, 0.000000, 75.09),
    750: (0.000332, 0.000120, 0.000000, 63.59),
    760: (0.000166, 0.000060, 0.000000, 46.42),
    770: (0.000083, 0.000030, 0.000000, 66.81),
}

SRGB_FROM_XYZ = [(3.2406, -1.5372, -0.4986), (-0.9689, 1.8758, 0.0415), (0.0557, -0.2040, 1.0570)]
LUMINANCES = (0.2126, 0.7152, 0.0722)
WARM_WHITE = [(400, 0.82), (450, 0.88), (550, 0.92), (700, 0.93)]

Pigment = namedtuple("Pigment", "number name absorption scattering")


def value_at(points, nm):
    for (left, low), (right, high) in zip(points, points[1:]):
        if left <= nm <= right:
            return (low * (right - nm) + high * (nm - left)) / (right - left)
    return points[0][1] if nm < points[0][0] else points[-1][1]


def read_palette(text):
    """Returns the paper and the pigments of a palette that has no mistakes."""
    header, *rows = csv.reader(io.StringIO(text, newline=""))
    paper, curves = [value_at(WARM_WHITE, nm) for nm in CIE], {}
    for name, curve, *values in rows:
        points = list(zip(map(float, header[2:]), map(float, values)))
        bands = [value_at(points, nm) for nm in CIE]
        if curve == "reflectance":
            paper = bands
        else:
            curves.setdefault(name, {})[curve] = bands
    return paper, [Pigment(index + 1, name, **curves[name]) for index, name in enumerate(curves)]


def layer_over(k, s, ground):
    """Solves Kubelka and Munk's two equations, for the light going down and the light going up."""
    q = math.sqrt(k * (k + 2 * s))
    depth = math.tanh(q) / q if q else 1
    unabsorbed = max(1 - k * depth, 0)  # In a thick stain, rounding could make this negative.
    up = ground * unabsorbed + depth * s * (1 - ground)
    down = 1 + depth * (k + s - ground * s)
    return up / down


def painted(ground, washes):
    """Lays the washes on the ground, first to last. Each is a list of pigments with their amounts."""
    for wash in washes:
        ground = [
            layer_over(
                sum(pigment.absorption[band] * amount for pigment, amount in wash),
                sum(pigment.scattering[band] * amount for pigment, amount in wash),
                beneath,
            )
            for band, beneath in enumerate(ground)
        ]
    return ground


def unbalanced_rgb(reflectance):
    xyz = [sum(r * band[axis] * band[3] for r, band in zip(reflectance, CIE.values())) for axis in range(3)]
    return [sum(factor * value for factor, value in zip(row, xyz)) for row in SRGB_FROM_XYZ]


WHITE = unbalanced_rgb([1] * len(CIE))


def linear_rgb(reflectance):
    return [value / white for value, white in zip(unbalanced_rgb(reflectance), WHITE)]


def on_screen(reflectance):
    """Returns the three levels before they're rounded, and how far the color is beyond the screen."""
    rgb = linear_rgb(reflectance)
    excess = max(-min(rgb), max(rgb) - 1)
    if min(rgb) < 0:
        gray = sum(share * value for share, value in zip(LUMINANCES, rgb))
        rgb = [gray + (value - gray) * gray / (gray - min(rgb)) for value in rgb]
    rgb = [value / max(1, *rgb) for value in rgb]
    return [255 * (12.92 * v if v <= 0.0031308 else 1.055 * v ** (1 / 2.4) - 0.055) for v in rgb], excess


XYZ_FROM_SRGB = [(0.4124, 0.3576, 0.1805), LUMINANCES, (0.0193, 0.1192, 0.9505)]


def linear_of(levels):
    return [v / 12.92 if v <= 0.04045 else ((v + 0.055) / 1.055) ** 2.4 for v in (n / 255 for n in levels)]


def cielab(rgb):
    xyz = [sum(factor * value for factor, value in zip(row, rgb)) / sum(row) for row in XYZ_FROM_SRGB]
    x, y, z = (t ** (1 / 3) if t > (6 / 29) ** 3 else t * 841 / 108 + 4 / 29 for t in xyz)
    return 116 * y - 16, 500 * (x - y), 200 * (y - z)


def distance(first, second):
    """Returns ΔE 1976 between two colors, which are each three levels."""
    return math.dist(cielab(linear_of(first)), cielab(linear_of(second)))


def distance_in_paint(reflectance, levels):
    """The same, from a paint's own color, before it's grayed or dimmed."""
    return math.dist(cielab(linear_rgb(reflectance)), cielab(linear_of(levels)))
