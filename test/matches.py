#!/usr/bin/env python3
"""Asks the built program for recipes, mixes each one as it's written, and looks for it on the chart."""
import itertools
import math
import random
import re
import time
from collections import namedtuple
from pathlib import Path

from helpers import maker, reference
from helpers.png import read_png
from helpers.program import FORTY, output_of, run
from helpers.swatch_checks import DOT_EXCESS, check_color, is_color_of, is_dot_right

LINE = re.compile(r"  #([0-9a-f]{6}) (\d+\.\d) (.*?)( \(dot\))?")


def any_colors(count, seed):
    rng = random.Random(seed)
    return [rng.randbytes(3) for _ in range(count)]


def ask(palette, colors, *options, **variables):
    """Returns each color's recipes, as their color, their distance, their words and their dot."""
    words = [word for color in colors for word in ("-m", color.hex())]
    *lines, name, summary = output_of(palette, "out", *words, *options, **variables)
    assert [line for line in lines if line[0] == "#"] == [f"#{color.hex()}" for color in colors]
    answers = []
    for line in lines:
        if line[0] == "#":
            answers.append([])
            continue
        color, distance, how, dot = LINE.fullmatch(line).groups()
        answers[-1].append((bytes.fromhex(color), distance, how, bool(dot)))
    assert (name, summary) == ("matches.png", f"{sum(map(len, answers)):,} swatches on 1 chart")
    return answers


def dilutions(strength, count):
    """Returns each dilution's label and amount."""
    shares = [16 ** -(step / max(count - 1, 1)) for step in range(count)]
    digits = [math.floor(share * 1000 + 0.5) / 10 if share < 0.0995 else math.floor(share * 100 + 0.5) for share in shares]
    return [(f"{number:g}%", strength * share) for number, share in zip(digits, shares)]


def readings(how, pigments, labeled):
    """Returns the washes that the words mean, in each way that a rounded label can be read."""
    named, layers = {pigment.name: pigment for pigment in pigments}, []
    for layer in [] if how == "bare paper" else reversed(how.split(" over ")):
        names, parts, label = re.fullmatch(r"(.*?)(?:, ([\d:]+))? at (\S+)", layer).groups()
        parts = [int(part) for part in (parts or "1").split(":")]
        shares = [(named[name], part / sum(parts)) for name, part in zip(names.split(" + "), parts, strict=True)]
        amounts = [amount for text, amount in labeled if text == label]
        layers.append([[(pigment, share * amount) for pigment, share in shares] for amount in amounts])
    return itertools.product(*layers)


def check_answers(text, colors, answers, labeled):
    paper, pigments = reference.read_palette(text)
    rows, top = read_png(Path("out/matches.png")), 132
    for wanted, recipes in zip(colors, answers):
        distances = [float(text) if dot else reference.distance(color, wanted) for color, text, _, dot in recipes]
        assert [distance for _, distance, *_ in recipes] == [f"{distance:.1f}" for distance in distances]
        assert all(simpler > harder for simpler, harder in zip(distances, distances[1:]))
        assert recipes[0][2:] == ("bare paper", False)
        check_color(recipes[0][0], paper, "bare paper")
        for color, distance, how, has_dot in recipes[1:]:
            mixed = [reference.painted(paper, washes) for washes in readings(how, pigments, labeled)]
            alike = [each for each in mixed if is_color_of(color, each) and is_dot_right(has_dot, each)]
            assert alike, how
            if has_dot:
                errors = [reference.distance_in_paint(reflectance, wanted) - float(distance) for reflectance in alike]
                assert min(map(abs, errors)) <= 0.051, how

        # The first row of pixels with a frame's color is its top, and the dots are 27 below that.
        top = next(y for y in range(top, len(rows)) if wanted * 160 in rows[y])
        row, at = rows[top + 27], 0
        for color, _, how, has_dot in recipes:
            dot = (b"\x28" if 3 * color[0] + 6 * color[1] + color[2] > 1200 else b"\xeb") * 3
            framed = wanted * 24 + color * 2 + (dot if has_dot else color) * 3 + color * 107 + wanted * 24
            at = row.index(framed, at) + len(framed)
        top += 104


def test_24_colors_against_forty_pigments_take_seconds():
    colors, start = any_colors(24, 1), time.monotonic()
    answers = ask(FORTY, colors)
    assert time.monotonic() - start < 10
    check_answers(FORTY.read_text(), colors, answers, dilutions(1, 10))
    chart = Path("out/matches.png").read_bytes()
    assert ask(FORTY, colors, STET_CORES="1") == answers
    assert Path("out/matches.png").read_bytes() == chart


def test_a_blue_on_the_edge_of_the_screen_gets_no_worse_a_recipe():
    colors = [bytes.fromhex("00529d")]
    (recipes,) = ask(FORTY, colors)
    check_answers(FORTY.read_text(), colors, [recipes], dilutions(1, 10))
    assert "1.1" in [distance for _, distance, *_ in recipes]
    assert not any("7:4:9" in how for _, _, how, _ in recipes), recipes


def every_recipe(pigments, amounts, whole):
    """Returns the washes of each kind's recipes, in the order that settles ties."""

    def mixes(size):
        return [
            [[(pigment, amount * part / whole) for pigment, part in zip(chosen, parts)]]
            for chosen in itertools.combinations(pigments, size)
            for parts in itertools.product(range(whole, 0, -1), repeat=size)
            if sum(parts) == whole
            for amount in amounts
        ]

    glazes = [
        [[(under, under_amount)], [(top, top_amount)]]
        for top, under in itertools.product(pigments, repeat=2)
        for top_amount, under_amount in itertools.product(amounts, repeat=2)
    ]
    return [[[]], mixes(1), mixes(2), mixes(3), glazes]


# `own_color` is the reflectance of a paint that a screen can't show, and is otherwise None.
Sample = namedtuple("Sample", "color own_color")


def sample_of(reflectance):
    levels, excess = reference.on_screen(reflectance)
    return Sample(bytes(map(round, levels)), reflectance if excess > DOT_EXCESS else None)


def distance_of(sample, wanted):
    if sample.own_color:
        return round(reference.distance_in_paint(sample.own_color, wanted), 1)
    return reference.distance(sample.color, wanted)


def test_the_colors_are_those_of_a_search_in_python():
    text, labeled, colors = maker.palette(6), dilutions(2, 4), any_colors(60, 2)
    Path("six.csv").write_text(text)
    answers = ask("six.csv", colors, "--strength", 2, "--strengths", 4, "--ratios", 7)
    check_answers(text, colors, answers, labeled)

    paper, pigments = reference.read_palette(text)
    kinds = [
        [sample_of(reference.painted(paper, washes)) for washes in kind]
        for kind in every_recipe(pigments, [amount for _, amount in labeled], 6)
    ]
    for wanted, recipes in zip(colors, answers):
        expected, least = [], math.inf
        for kind in kinds:
            best = min(kind, key=lambda each: (distance_of(each, wanted), each.own_color is not None))
            if distance_of(best, wanted) < least:
                expected, least = [*expected, best.color], distance_of(best, wanted)
        assert [color for color, *_ in recipes] == expected, wanted.hex()


def test_each_side_of_the_limit():
    # These hold 996,546,561 recipes.
    colors = any_colors(1, 3)
    Path("ten.csv").write_text(maker.palette(10))
    answers = ask("ten.csv", colors, "--ratios", 256, "--strengths", 256)
    check_answers(maker.palette(10), colors, answers, dilutions(1, 256))

    # At 1,000,045,753, these are just over.
    Path("over.csv").write_text(maker.palette(31_623))
    result = run(*"over.csv unmade -m 3b4939 --ratios 2 --strengths 1".split(), timeout=20)
    assert (result.returncode, result.stdout) == (2, b"") and b"too many recipes" in result.stderr
    assert not Path("unmade").exists()


test_24_colors_against_forty_pigments_take_seconds()
test_a_blue_on_the_edge_of_the_screen_gets_no_worse_a_recipe()
test_the_colors_are_those_of_a_search_in_python()
test_each_side_of_the_limit()
