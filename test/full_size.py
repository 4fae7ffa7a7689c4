#!/usr/bin/env python3
"""Runs the built program at full size, and reads what it writes with Python's own zlib."""
import math
import time
from pathlib import Path

from helpers import maker
from helpers.png import read_png
from helpers.program import FORTY, paint


def runs_of_color(row):
    """Returns the color of each run of pixels that's too wide to be part of a letter."""
    runs, start = [], 0
    for at in range(3, len(row) + 3, 3):
        if row[at : at + 3] != row[start : start + 3]:
            if at - start > 3 * 24:
                runs.append(tuple(row[start : start + 3]))
            start = at
    return runs


def gray(reflectance):
    return (round(255 * (1.055 * reflectance ** (1 / 2.4) - 0.055)),) * 3


def test_forty_pigments_take_seconds():
    start = time.monotonic()
    assert paint(FORTY, "forty") == "346,240 swatches on 43 charts"
    assert time.monotonic() - start < 10
    files = list(Path("forty").iterdir())
    assert len(files) == 43
    for path in files:
        read_png(path)


def test_the_most_ratios_and_strengths():
    options = "-p 3 -p 23 --ratios 256 --strengths 256 --strength 1000000".split()
    assert paint(FORTY, "most", *options) == "132,152 swatches on 5 charts"
    for path in Path("most").iterdir():
        read_png(path)


def test_a_makers_range_is_the_same_on_one_core_as_on_all():
    Path("range.csv").write_text(maker.palette(120))
    options = "--ratios 41 --strengths 20".split()
    assert paint("range.csv", "all", *options) == "11,873,520 swatches on 123 charts"
    paint("range.csv", "one", *options, STET_CORES="1")
    for path in Path("all").iterdir():
        assert path.read_bytes() == Path("one", path.name).read_bytes()
    for name in ["glazes", "mixes-60-transparent-violet"]:
        read_png(Path("all", f"{name}.png"))


def pixel(path, x, y):
    return read_png(Path(path))[y][3 * x : 3 * x + 3].hex()


def paint_with_a_saved_pair(strength, first, second):
    paint(FORTY, "full", "--strength", strength)
    paint(FORTY, "two", "-c", "ramps", "-p", first, "-p", second, "--save", "two.csv")
    paint("two/two.csv", "again", "--strength", strength)


def test_a_saved_pair_has_the_colors_that_it_has_among_the_forty():
    paint_with_a_saved_pair(1.5, "Cadmium Orange", "Quinacridone Rose")
    mixed = {pixel("full/mixes.png", 1012, 798), pixel("again/mixes.png", 370, 426)}
    paint_with_a_saved_pair(4.5, "Lemon Yellow", "Burnt Umber")
    unmixed = {pixel(f"{chart}-burnt-umber.png", 73, 335) for chart in ["full/mixes-36", "again/mixes-02"]}
    assert mixed in [{"ff882b"}, {"ff892b"}] and unmixed in [{"7c5136"}, {"7c5137"}], (mixed, unmixed)


def test_a_stain_follows_beers_law():
    Path("stain.csv").write_text(
        "name,curve,550\nStain,absorption,0.4\nStain,scattering,0\nPaper,reflectance,0.8\n"
    )
    paint("stain.csv", "stain", "--strength", 2, "--strengths", 3)
    ramp = [gray(0.8 * math.exp(-2 * 0.4 * amount)) for amount in (2, 0.5, 0.125)]
    expected = [gray(0.8), *ramp, gray(0.8)]
    assert expected in map(runs_of_color, read_png(Path("stain/ramps.png")))


test_forty_pigments_take_seconds()
test_the_most_ratios_and_strengths()
test_a_makers_range_is_the_same_on_one_core_as_on_all()
test_a_saved_pair_has_the_colors_that_it_has_among_the_forty()
test_a_stain_follows_beers_law()
