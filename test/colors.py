#!/usr/bin/env python3
"""Compares the built program's pixels with colors that are worked out, or published, elsewhere."""
import math
from pathlib import Path

from helpers import reference
from helpers.png import read_png
from helpers.program import FORTY, paint
from helpers.swatch_checks import BODY_TOP, check_palette

# The published chromaticities of glowing bodies, by temperature. The first is illuminant A.
GLOWS = {2856: (0.4476, 0.4074), 4000: (0.3805, 0.3768), 6000: (0.3221, 0.3318), 10000: (0.2807, 0.2884)}
XYZ_FROM_SRGB = [(0.4124, 0.3576, 0.1805), (0.2126, 0.7152, 0.0722), (0.0193, 0.1192, 0.9505)]


def chromaticity(color):
    rgb = [((level / 255 + 0.055) / 1.055) ** 2.4 for level in color]
    x, y, z = (sum(factor * value for factor, value in zip(row, rgb)) for row in XYZ_FROM_SRGB)
    return x / (x + y + z), y / (x + y + z)


def test_a_stain_that_turns_daylight_into_a_glow_has_its_published_color():
    for kelvins, published in GLOWS.items():
        # This is Planck's law. Light passes through the stain twice.
        shares = [nm**-5 / math.expm1(1.4388e7 / nm / kelvins) / band[3] for nm, band in reference.CIE.items()]
        absorption = [math.log(max(shares) / share) / 2 for share in shares]
        rows = [
            ["name", "curve", *reference.CIE],
            ["A", "absorption", *absorption],
            ["A", "scattering", *[0] * 40],
            ["Paper", "reflectance", *[1] * 40],
        ]
        Path("glow.csv").write_text("".join(",".join(map(str, row)) + "\n" for row in rows))
        paint("glow.csv", "glow", "-c", "ramps")
        color = read_png(Path("glow/ramps.png"))[BODY_TOP + 40][3 * 100 : 3 * 101]

        # Rounding the channels to levels can move it this far.
        assert math.dist(chromaticity(color), published) < 0.002, (kelvins, chromaticity(color))


def test_each_band_alone_has_the_references_color():
    for nm in reference.CIE:
        check_palette(
            f"name,curve,{nm - 10},{nm},{nm + 10}\n"
            "Filter,absorption,40,0,40\nFilter,scattering,0,0,0\nPaper,reflectance,1,1,1\n",
            strengths=20,
        )


def test_the_forty_match_the_reference():
    for first in range(1, 9):
        check_palette(FORTY.read_text(), numbers=range(first, 41, 8))


test_a_stain_that_turns_daylight_into_a_glow_has_its_published_color()
test_each_band_alone_has_the_references_color()
test_the_forty_match_the_reference()
