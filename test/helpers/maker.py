"""Makes up a paint maker's range, for timing: python3 test/helpers/maker.py 120 > tmp/range.csv"""
import math
import random
import sys

FAMILIES = "Cadmium Cobalt Quinacridone Phthalo Burnt Raw Indian Naples Perylene Azo Permanent Transparent".split()
HUES = "Yellow Orange Red Rose Violet Blue Turquoise Green Sienna Umber".split()
WAVELENGTHS = range(380, 771, 10)

# A pigment absorbs below a wavelength, above it, around it, or everywhere else.
SHAPES = [
    lambda offset, width: 1 / (1 + math.exp(2 * offset / width)),
    lambda offset, width: 1 / (1 + math.exp(-2 * offset / width)),
    lambda offset, width: math.exp(-((offset / (1.5 * width + 15)) ** 2)),
    lambda offset, width: 1 - math.exp(-((offset / (1.5 * width + 25)) ** 2)),
]


def palette(count):
    """Returns a palette of this many different pigments, as CSV."""
    rng = random.Random(7)
    rows = [["name", "curve", *map(str, WAVELENGTHS)]]
    for index in range(count):
        name = f"{FAMILIES[index % 12]} {HUES[index // 12 % 10]}"
        if index >= 120:
            name += f" {index // 120 + 1}"
        shape, center, width = SHAPES[rng.randrange(4)], rng.uniform(430, 640), rng.uniform(8, 45)
        peak, floor = rng.uniform(0.7, 3.4), 10 ** rng.uniform(-2.4, -0.6)
        body, slope = 10 ** rng.uniform(-2, 0.4), rng.uniform(0, 1.2)
        absorption = [floor + peak * shape(nm - center, width) for nm in WAVELENGTHS]
        scattering = [body * (550 / nm) ** slope for nm in WAVELENGTHS]
        rows.append([name, "absorption", *(f"{value:.4g}" for value in absorption)])
        rows.append([name, "scattering", *(f"{value:.4g}" for value in scattering)])
    return "".join(",".join(row) + "\n" for row in rows)


if __name__ == "__main__":
    print(palette(int(sys.argv[1])), end="")
