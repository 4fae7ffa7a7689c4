"""Paints a palette with the built program, and compares the pixels with reference.py's colors."""
import math
import random
import shutil
import unicodedata
from pathlib import Path

from . import reference
from .png import read_png
from .program import paint

MARGIN, BODY_TOP = 32, 156

# A chart with more swatches than this has only a sample of them worked out.
MOST_CHECKED = 400

# A color gets a dot if it misses the screen by more than this share of white.
DOT_EXCESS = 0.002


def caption_width(pigments):
    """Returns the width of the widest caption."""

    def letter_count(pigment):
        name = pigment.name if len(pigment.name) <= 32 else pigment.name[:29] + "..."
        letters = unicodedata.normalize("NFKD", f"{pigment.number} {name}")
        return sum(not 0x300 <= ord(letter) <= 0x36F for letter in letters)

    return 12 * max(map(letter_count, pigments))


# These give each swatch's left, top, width and height, its ground, and the washes on it.
def ramps(paper, pigments, amounts):
    left = MARGIN + caption_width(pigments) + 12
    for row, pigment in enumerate(pigments):
        for column, amount in enumerate(amounts):
            x, y = left + 96 * column, BODY_TOP + 26 + 64 * row
            yield (x, y, 96, 40), paper, [[(pigment, amount)]]
            yield (x, y + 40, 96, 12), [0.02] * 40, [[(pigment, amount)]]


def glazes(paper, pigments, strength):
    indent = caption_width(pigments) + 36
    left, top = MARGIN + indent, BODY_TOP + indent
    lanes = [
        (12 + 60 * index + 16 * step, [(pigment, strength * share)])
        for index, pigment in enumerate(pigments)
        for step, share in enumerate([1, 0.3, 0.1])
    ]
    for down, under in lanes:
        yield (left, top + down, 12, 16), paper, [under]
        yield (left + down, top, 16, 12), paper, [under]
        for across, over in lanes:
            yield (left + across, top + down, 16, 16), paper, [under, over]


def overview(paper, pigments, strength):
    indent = caption_width(pigments) + 8
    for row, first in enumerate(pigments):
        for column, second in enumerate(pigments):
            for band, amount in enumerate([strength, 0.3 * strength]):
                area = (MARGIN + indent + 28 + 54 * column, BODY_TOP + indent + 54 * row + 24 * band, 48, 24)
                yield area, paper, [[(first, amount * 2 / 3), (second, amount / 3)]]


def mixes(paper, base, others, amounts, ratios):
    width, height = 52 + max(26 * ratios, caption_width(others)), 60 + 26 * len(amounts)
    columns = math.isqrt(len(others) * height // width) + 1
    for index, other in enumerate(others):
        left, top = MARGIN + 28 + index % columns * width, BODY_TOP + 36 + index // columns * height
        for row, amount in enumerate(amounts):
            for column in range(ratios):
                share = column / (ratios - 1)
                wash = [(base, amount * (1 - share)), (other, amount * share)]
                yield (left + 26 * column, top + 26 * row, 26, 26), paper, [wash]


def is_color_of(color, reflectance):
    """Each channel has to be the nearest level, unless it's almost exactly between two."""
    levels, _ = reference.on_screen(reflectance)
    return all(abs(a - b) <= 0.51 for a, b in zip(color, levels))


def is_dot_right(has_dot, reflectance):
    """There has to be a dot just if a screen lacks the color, unless that's too close to call."""
    _, excess = reference.on_screen(reflectance)
    return has_dot == (excess > DOT_EXCESS) or abs(excess - DOT_EXCESS) <= 2e-6


def check_color(color, reflectance, where):
    assert is_color_of(color, reflectance), f"{where}: {[*color]} for {reference.on_screen(reflectance)[0]}"


def check_swatch(rows, area, reflectance, where):
    """The swatch has to be its color all over, but for a dot if a screen can't show that."""
    left, top, width, height = area
    pixels = [row[3 * left : 3 * (left + width)] for row in rows[top : top + height]]
    color, dot = pixels[0][:3], pixels[3][9:12]
    check_color(color, reflectance, where)
    assert is_dot_right(dot != color, reflectance), f"{where}: the dot"
    flat, dotted = color * width, color * 2 + dot * 3 + color * (width - 5)
    assert pixels == [flat] * 2 + [dotted] * 3 + [flat] * (height - 5), f"{where}: it isn't flat"


def check_palette(text, strength=1, strengths=10, ratios=21, numbers=()):
    """Checks every file that's painted. `numbers` chooses some of the pigments."""
    folder = Path("charts")
    shutil.rmtree(folder, ignore_errors=True)
    Path("palette.csv").write_bytes(text.encode())
    options = ["--strength", strength, "--strengths", strengths, "--ratios", ratios]
    options += [word for number in numbers for word in ("-p", number)]
    summary = paint("palette.csv", folder, *options)

    paper, pigments = reference.read_palette(text)
    pigments = [pigment for pigment in pigments if not numbers or pigment.number in numbers]
    amounts = [strength / 16 ** (step / max(strengths - 1, 1)) for step in range(strengths)]
    charts = {
        "ramps.png": ramps(paper, pigments, amounts),
        "glazes.png": glazes(paper, pigments, strength),
        "mixes.png": overview(paper, pigments, strength),
    }
    for base in pigments if len(pigments) > 1 else []:
        others = [pigment for pigment in pigments if pigment is not base]
        charts[f"mixes-{base.number:02}[-.]*"] = mixes(paper, base, others, amounts, ratios)

    count, rng = 0, random.Random(1)
    for pattern, swatches in charts.items():
        (path,) = folder.glob(pattern)
        rows, swatches = read_png(path), list(swatches)
        count += len(swatches)
        check_color(rows[0][:3], paper, f"the paper of {path} with {options}")
        assert len(rows) >= max(top + height for (_, top, _, height), _, _ in swatches) + MARGIN
        if len(swatches) > MOST_CHECKED:
            swatches = [swatches[0], swatches[-1], *rng.sample(swatches, MOST_CHECKED)]
        for area, ground, washes in swatches:
            check_swatch(rows, area, reference.painted(ground, washes), f"{path} at {area} with {options}")

    assert summary == f"{count:,} swatches on {len(charts)} charts"
    assert len(list(folder.iterdir())) == len(charts)
