# Watercolor swatch charts

This command shows what a set of watercolors can do, before you spend paint and paper on finding
out. You give it a palette, which is a file that describes each pigment. It paints charts of how the
pigments will look when they're thinned, mixed or glazed over one another. It can also tell you how
to mix a color, and save your choice of pigments as a smaller palette.

## Painting charts
First build the program.

    stet build -o tmp/swatches

Then give it a palette, and a folder for the charts. This example uses three pigments from
palettes/forty.csv, whose curves are made up, despite their familiar names.

    $ tmp/swatches palettes/forty.csv tmp/triad -p "Hansa Yellow" -p 13 -p ultramarine --ratios 11
    ramps.png
    glazes.png
    mixes.png
    mixes-02-hansa-yellow.png
    mixes-13-quinacridone-rose.png
    mixes-19-ultramarine.png
    837 swatches on 6 charts

The program lists the PNG files that it wrote in tmp/triad. Leave out the `-p` options to paint all
forty pigments.

| File | What it shows |
|-|-|
| ramps.png | Each pigment from strong to pale, on paper and on black ink |
| glazes.png | Each pigment glazed over each, at three strengths of both |
| mixes.png | Every pair at a glance, mixed two parts to one |
| mixes-19-ultramarine.png | One pigment with each of the others, at every ratio and strength |
| matches.png | With `--match`, each recipe's swatch, framed by the wanted color |

A dot marks a color that a screen can't show. It's grayed if it's too pure, and dimmed if it's too
bright, just until it fits. Bare paper never has a dot, but if a screen can't show the paper, a wash
with no pigment has one.

| Option | Meaning |
|-|-|
| `-c`, `--chart KIND` | Paint only `ramps`, `glazes` or `mixes`. It can be repeated. |
| `-p`, `--pigment NAME` | Use only the pigment with this name or number. It can be repeated. |
| `-m`, `--match COLOR` | Say how to mix this color: six hex digits, with or without `#`. It can be repeated. |
| `--save NAME` | Also save the pigments that are used as a palette of this name, in the folder |
| `--strength N` | The amount of pigment in the strongest wash, from 0 to 1,000,000 (default 1) |
| `--strengths N` | How many dilutions, from the strongest down to a 16th of it: 1 to 256 (default 10) |
| `--ratios N` | How many ratios for each pair: 2 to 256 (default 21) |

The exit code is 1 for a mistake in the palette, and 3 if a file can't be written. It's 2 for a
wrong option, a palette that can't be read, a file that would or might overwrite the palette, or too
many recipes. It's 101 if what's printed can't be written.

## Writing a palette
A palette is a CSV file, such as this one.

    name,curve,400,450,500,550,600,700
    Yellow,absorption,3,2.9,0.7,0.02,0.01,0.01
    Yellow,scattering,0.2,0.2,0.2,0.15,0.15,0.1
    Blue,absorption,0.3,0.2,0.6,1.7,2.1,0.9
    Blue,scattering,0.05,0.05,0.05,0.05,0.05,0.05
    Cream paper,reflectance,0.7,0.78,0.85,0.88,0.9,0.9

Its header lists rising wavelengths in nanometers, as many as you have. Curves are joined by
straight lines between them, and are level beyond the first and the last. They're then read at every
10 nm, so any detail between those points is left out.

Each pigment has an `absorption` row (K) and a `scattering` row (S), with values from 0 to
1,000,000. They describe a wash of strength 1, so they're already multiplied by its thickness. One
`reflectance` row, with values from 0 to 1, may describe the paper. Otherwise it's a warm white.
Reflectance is only for the paper, so that row can't have a pigment's name, in any case.

A name in quotes may have commas, and may span lines. A mistake in quoting is reported on the line
where its row begins.

## Matching a color
Give `--match` a color, and the program prints recipes for it, simplest first. In a shell, put
quotes around a color that starts with `#`.

    $ tmp/swatches palettes/forty.csv tmp/brown --match 8a6f5c
    #8a6f5c
      #f7f5f0 49.7 bare paper
      #8a7661 3.9 Sepia at 54%
      #886c58 1.4 Prussian Blue + Burnt Sienna, 1:3 at 73%
      #8b705d 0.4 Hansa Yellow + Cadmium Red + Indanthrone Blue, 6:3:11 at 54%
    matches.png
    4 swatches on 1 chart

Each line has a recipe's color, its distance from the wanted one (ΔE 1976 in CIELAB), and how to
paint it. It ends with `(dot)` if its swatch has one. Only matches.png is painted, and any kinds
that `--chart` names.

There are five kinds of recipe: bare paper, a wash of one pigment, a mix of two, a mix of three, and
a glaze over a wash, as in `Blue at 50% over Yellow at 100%`. The closest of each kind is shown if
it's closer than every simpler recipe. A tie goes to no dot, and then to lower pigment numbers, more
parts and stronger dilutions.

Recipes use the pigments that `--pigment` leaves, at every dilution. A mix has whole parts that add
up to one less than `--ratios`, and are printed in lowest terms. No wash is stronger than 100%, so
**darks may need a higher `--strength`.** Every recipe is tried, so over 1,000,000,000 are refused.
`--pigment`, `--ratios` and `--strengths` lower the number.

A recipe with a dot is measured from the paint's own color, before it's grayed or dimmed, so it can
be far off although its printed color is the wanted one. That distance is rounded to one decimal
before it's compared with any other. The same goes for bare paper that a screen can't show. Other
recipes are measured from their printed colors.

## Saving your choice of pigments
`--save` writes the pigments that you chose to a new palette in the folder. You can then use
tmp/duo/duo.csv like any other.

    $ tmp/swatches palettes/forty.csv tmp/duo -p ultramarine -p "burnt sienna" -c ramps --save duo.csv
    ramps.png
    duo.csv
    40 swatches on 1 chart

The new file has the palette's header, the rows of the pigments that `--pigment` leaves, and any row
for the paper, in their original order. Each cell keeps its text, so the colors and recipes are the
same. Pigments are numbered by their place in the new file.

An earlier file of that name is replaced, whatever it holds. The name can't be empty, start with a
dot, or have a slash or a control character. Nor can it be that of the palette that's being read, if
that's in the folder, or of a chart that the same run paints.

**If the palette isn't an ordinary file, `--save` replaces nothing,** since nobody can tell where
piped text came from. A name that's already in the folder is refused with exit code 2, and nothing
is written. That can't protect two things:
- A palette that's piped in from a file with a chart's name, such as ramps.png, is still replaced by
  that chart.
- If you give a copy, the original can be replaced. That includes the temporary file that a shell
  may make for `<<`, `<<<` or `=(…)`.

## How it works, and how fast
Each swatch is a thin Kubelka-Munk layer over paper. It's worked out in 40 bands from 380 nm to
770 nm with vector instructions, and shown in sRGB as it would look in daylight (D65).

On four cores, the 346,240 swatches of the forty pigments take about a hundredth of a second. A
range of 120 pigments at 41 ratios and 20 strengths is 12 million swatches, and takes about a tenth
of a second and 15 MB of memory. `python3 test/helpers/maker.py 120` makes one up.

The forty have 17 million recipes, and matching 24 colors takes about half a second. Just under the
limit on recipes, one color takes about 15 seconds, or up to two minutes if the palette has
thousands of pigments.

## What's proved, and what's only tested
A proof holds for every input, with the arithmetic as the computer rounds it. A test only tries some
inputs. `stet prove --thorough` checks the proofs, and `stet test --thorough --scripts` runs the
tests.

No proof says that a color or a distance is right, or that a swatch is made from the pigments and
amounts that its label or recipe names. Nor does any cover dots, pixels, printed words, speed, or
whether a file is a valid PNG.

### Colors
**It's proved** that every swatch reflects between none of the light and all of it, in every band,
for any pigments, amounts, paper and number of layers. A glaze or wash with no pigment leaves what's
beneath it exactly as it was, both its reflectance and its screen color. "No pigment" is an amount
of 0, or a pigment that neither absorbs nor scatters. The washes in a row of mixes.png, and the
unmixed ends of the panels, each get exactly the light that they would alone. The faster formulas
for thin washes are only used within their limits.

**It's only tested** that those formulas are accurate up to their limits, and that the colors are
right. Colors match a plain version that takes one wavelength at a time (src/plain.tests), on random
and extreme pigments and on every pair of the forty. The built program's pixels match a second plain
version, in Python, which reads the palette itself and has its own copy of the tables
(test/helpers/reference.py). That samples 400 swatches of a large chart. The table of the eye's
response and of daylight agrees with the CIE's diagram and recipe, and four stains show the
published colors of glowing bodies.

### Charts
**It's only tested** that each swatch shows what its labels say, that every pixel is where a plain
version draws it, and that the files are the same on one core as on several. On every kind of chart,
a wash with no pigment has exactly the pixels of what's beneath it, apart from its dot, and leaving
out pigments changes no swatch of those that remain. Both are tried on papers that put a color on
the edge between two levels.

The files are read as PNGs by a decoder in the tests, and by Python's zlib. zlib reads every chart
of the forty, of 30 drawn palettes, of odd names, and of the smallest and largest counts. Painting
the forty has to take less than ten seconds, and so does matching 24 colors against them.

### Recipes
**It's proved** that each recipe that's found is the closest of its kind, and is closer than those
before it. No recipe that the options allow is closer than the last. Where a swatch is marked as
beyond the screen, its grayed color has no say in that.

**It's only tested** which swatches are so marked, who wins a tie, that no simpler recipe is passed
over, and that too many recipes are refused before a folder is made. The recipes that are shown are
those of a plain search, and their colors and distances are a plain version's. Distances also match
published values. A recipe with a dot, or paper that a screen can't show, is as far away as the
plain version's paint is, to the nearest tenth.

The tests also mix printed recipes again in Python, from their words, and find them on matches.png.
Percentages are rounded, so each is read as a dilution that has that label. A wash has exactly its
pixels on ramps.png, and a mix of two those on its pigment's chart. A glaze has those on glazes.png,
if its strengths are exactly that grid's and neither layer is water.

### Your files
**It's proved** that no file is saved, and no folder is made, until the palette has been read
without a mistake being found. A file is only replaced under a name that was checked, and didn't
lead to the palette that's being read. Unless that palette was found to be an ordinary file, the
name is also that of one of the run's charts. That doesn't protect a palette that another program
moves during the run. No recipe or file name is printed until the saving step has ended without a
failure, and that step saves a file for any palette that it's handed.

**It's only tested** that the saving step saves every chart, or else reports a failure. Tests
also show that mistakes in a palette are found and reported by line, and that quotes, spaces and
blank rows change nothing. After a kill, a full disk or a failed write, each chart is the old one or
the new one, and the exit code is 0 only if all are new. Two runs can share a folder, but if both
are killed, they can leave hidden files that no later run removes.

The rest of `--save` is only tested too. A saved palette has the chosen rows, cell for cell, as
Python reads them. It gives the same recipes, and the same charts byte for byte if its pigments keep
their numbers. After a kill, a power cut or a failed write, it's the old one or the new one. Wrong
names are refused, and it never replaces a chart of the same run. If the palette comes from a pipe
or a terminal, a name that's taken is refused before anything is written.

### Checked on every run
The program checks the range of each number that comes in, that dilutions go from strong to weak,
whether a chart's name leads to the palette, and that only the palette and the output folder are
touched. Before a palette is saved, its text is read back, and has to give exactly the chosen
pigments and paper.

NOTES.md has the rules that must always hold, and the finer points that this page leaves out.
