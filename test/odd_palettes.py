#!/usr/bin/env python3
"""Paints drawn palettes, odd names and the extreme counts. Python's zlib reads every chart, and
its swatches are compared with the reference. To draw more: odd_palettes.py FIRST_SEED END_SEED
"""
import csv
import io
import random
import sys
from pathlib import Path

from helpers.png import read_png
from helpers.program import output_of
from helpers.swatch_checks import check_palette

ODD_NAMES = [
    "A",
    "7",
    "../../up/and/out",
    'Rose, "Deep"',
    "Two\nlines",
    "Tab\tand bell\a",
    "Terre Brûlée",
    "藍",
    "🎨 أزرق",
    "\u0301",  # An accent alone draws nothing.
    "e" + "\u0301" * 40,
    "㎯" * 32,  # Each of these is drawn as six letters,
    "ﷺ" * 32,  # and each of these as eighteen.
    "#" * 32,
    "_" * 33,
    "|" + " " * 30 + "|",
    "x" * 5000,
]

# These are on each side of the sizes of the program's batches, words and blocks.
EDGE_COUNTS = [15, 16, 17, 55, 56, 57, 63, 64, 65, 66, 112, 113, 128, 129]


def any_size(rng):
    return rng.choices([0, 1e6, 10 ** rng.uniform(-45, 6), 10 ** rng.uniform(-2.5, 1)], [1, 1, 1, 12])[0]


def any_palette(rng, names):
    """Returns a palette as CSV, with uneven wavelengths, and its rows in any order."""
    count = rng.choice([0, 1, 3, 12, 90])
    wavelengths = sorted({rng.randrange(380, 771), *(rng.randrange(3000, 8500) / 10 for _ in range(count))})
    rows = []
    for name in names:
        for curve in ["absorption", "scattering"]:
            is_missing = rng.random() < 0.2
            rows.append([name, curve, *(0 if is_missing else any_size(rng) for _ in wavelengths)])
    if rng.random() < 0.7:
        rows.append(["Paper", "reflectance", *(rng.choice([0, 1, rng.random(), rng.random()]) for _ in wavelengths)])
    rng.shuffle(rows)
    text = io.StringIO()
    csv.writer(text).writerows([["name", "curve", *wavelengths], *rows])
    return text.getvalue()


def test_drawn_palettes(seeds):
    for seed in seeds:
        print("seed", seed)
        rng = random.Random(seed)
        palette = any_palette(rng, rng.sample(ODD_NAMES, rng.randint(1, 4)))
        counts = [rng.randint(1, 5), rng.randint(2, 12)]
        if rng.random() < 0.3:
            counts[rng.randrange(2)] = rng.choice(EDGE_COUNTS)
        check_palette(palette, rng.choice([1, any_size(rng)]), *counts)


def test_every_odd_name_at_once():
    check_palette(any_palette(random.Random(1), ODD_NAMES), strengths=1, ratios=2)


def test_odd_names_in_recipes():
    for seed in range(20):
        rng = random.Random(seed)
        Path("odd.csv").write_bytes(any_palette(rng, rng.sample(ODD_NAMES, 4)).encode())
        colors = [f"--match={rng.randbytes(3).hex()}" for _ in range(10)]
        lines = output_of("odd.csv", "matches", *colors, "--strength", rng.choice([1, any_size(rng)]))
        assert lines[-1] == f"{len(lines) - 12} swatches on 1 chart", "each recipe takes one line"
        read_png(Path("matches/matches.png"))


def rows_of(text):
    return list(csv.reader(io.StringIO(text, newline="")))


def test_saved_palettes():
    for seed in range(30):
        rng = random.Random(seed)
        text = any_palette(rng, rng.sample(ODD_NAMES, 6))
        Path("odd.csv").write_bytes(text.encode())
        header, *rows = rows_of(text)
        names = list(dict.fromkeys(row[0] for row in rows if row[1] != "reflectance"))

        # The first pigments keep their numbers, so even their labels have to be the same.
        keeps_numbers = seed % 3 == 0
        chosen = names[:4] if keeps_numbers else rng.sample(names, rng.randint(1, 5))
        options = ["-c", "ramps", "-c", "glazes", "-c", "mixes"] if keeps_numbers else []
        options += [f"--match={rng.randbytes(3).hex()}" for _ in range(10)]
        first, again = Path(f"first-{seed}"), Path(f"again-{seed}")
        lines = output_of("odd.csv", first, *options, *(f"--pigment={name}" for name in chosen), "--save", "mine")
        assert lines.pop(-2) == "mine"

        kept = [row for row in rows if row[0] in chosen or row[1] == "reflectance"]
        assert rows_of((first / "mine").read_bytes().decode()) == [header, *kept]
        assert output_of(first / "mine", again, *options) == lines
        for path in again.iterdir() if keeps_numbers else []:
            assert path.read_bytes() == (first / path.name).read_bytes()


def test_the_smallest_and_largest_counts():
    for names in [["A"], ["A", "B"], ["A", "B", "C"]]:
        for strengths in [1, 256]:
            for ratios in [2, 256]:
                check_palette(any_palette(random.Random(len(names)), names), 1, strengths, ratios)


if len(sys.argv) == 3:
    test_drawn_palettes(range(int(sys.argv[1]), int(sys.argv[2])))
else:
    test_drawn_palettes(range(30))
    test_every_odd_name_at_once()
    test_odd_names_in_recipes()
    test_saved_palettes()
    test_the_smallest_and_largest_counts()
