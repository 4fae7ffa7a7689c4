# Watercolor swatch charts

Paints PNG charts that predict how watercolors will look when they're thinned, mixed or glazed over
one another, and says how to mix a color. Each swatch is a thin Kubelka-Munk layer over paper,
worked out in 40 bands from 380 nm to 770 nm with vector instructions, and shown in sRGB as it would
look in daylight (D65).

    stet build -o tmp/swatches
    tmp/swatches palettes/forty.csv tmp/charts
    tmp/swatches palettes/forty.csv tmp/triad -p "Hansa Yellow" -p 13 -p ultramarine --ratios 11

palettes/forty.csv has forty pigments whose curves are made up, despite their familiar names. Its
346,240 swatches take about a hundredth of a second on four cores. A range of 120 pigments at 41
ratios and 20 strengths is 12 million swatches, and takes about a tenth of a second and 15 MB of
memory. `python3 test/helpers/maker.py 120` makes one up.

| File | What it shows |
|-|-|
| ramps.png | Each pigment from strong to pale, on paper and on black ink |
| glazes.png | Each pigment glazed over each, at three strengths of both |
| mixes.png | Every pair at a glance, mixed two parts to one |
| mixes-19-ultramarine.png | One pigment with each of the others, at every ratio and strength |
| matches.png | With `--match`, each recipe's swatch, framed by the wanted color |

A dot marks a color that a screen can't show. It's grayed if it's too pure, and dimmed if it's too
bright, just until it fits.

| Option | Meaning |
|-|-|
| `-c`, `--chart KIND` | Paint only `ramps`, `glazes` or `mixes`. It can be repeated. |
| `-p`, `--pigment NAME` | Use only the pigment with this name or number. It can be repeated. |
| `-m`, `--match COLOR` | Say how to mix this color: six hex digits, with or without `#`. It can be repeated. |
| `--save NAME` | Also save the pigments that are used as a palette of this name, in the folder |
| `--strength N` | The amount of pigment in the strongest wash, from 0 to 1,000,000 (default 1) |
| `--strengths N` | How many dilutions, from the strongest down to a 16th of it: 1 to 256 (default 10) |
| `--ratios N` | How many ratios for each pair: 2 to 256 (default 21) |

The exit code is 1 for a mistake in the palette, and 3 if a file can't be written. It's 2 for a
wrong option, a palette that can't be read, a file that would or might overwrite the palette, or too
many recipes. It's 101 if what's printed can't be written.

## Matching a color
    $ tmp/swatches palettes/forty.csv tmp/brown --match 8a6f5c
    #8a6f5c
      #f7f5f0 49.7 bare paper
      #8a7661 3.9 Sepia at 54%
      #886c58 1.4 Prussian Blue + Burnt Sienna, 1:3 at 73%
      #8b705d 0.4 Hansa Yellow + Cadmium Red + Indanthrone Blue, 6:3:11 at 54%
    matches.png
    4 swatches on 1 chart

Each line has a recipe's color, its distance from the wanted one (ΔE 1976 in CIELAB), and how to
paint it. It ends with `(dot)` if its swatch has one. In a shell, put quotes around a color that
starts with `#`.

A recipe with a dot is measured from the paint's own color, before it's grayed or dimmed, so it can
be far off although its printed color is the wanted one. That distance is rounded to one decimal
before it's compared with any other. The same goes for bare paper that a screen can't show, though
it has no dot. Other recipes are measured from their printed colors.

There are five kinds of recipe, simplest first: bare paper, a wash of one pigment, a mix of two, a
mix of three, and a glaze over a wash, as in `Blue at 50% over Yellow at 100%`. The closest of each
kind is shown if it's closer than every simpler recipe. A tie goes to no dot, and then to lower
pigment numbers, more parts and stronger dilutions.

Recipes use the pigments that `--pigment` leaves, at every dilution. A mix has whole parts that add
up to one less than `--ratios`, and are printed in lowest terms. No wash is stronger than 100%, so
**darks may need a higher `--strength`.** Only matches.png is painted, and any kinds that `--chart`
names.

Every recipe is tried. The forty pigments have 17 million, and 24 colors take about half a second on
four cores. Over 1,000,000,000 recipes are refused, and `--pigment`, `--ratios` and `--strengths`
lower the number. Just under that limit, one color takes about 15 seconds, or up to two minutes if
the palette has thousands of pigments.

## Saving your choice of pigments
    $ tmp/swatches palettes/forty.csv tmp/duo -p ultramarine -p "burnt sienna" -c ramps --save duo.csv
    ramps.png
    duo.csv
    40 swatches on 1 chart
    $ tmp/swatches tmp/duo/duo.csv tmp/duo --match 8a6f5c

The new file has the palette's header, the rows of the pigments that `--pigment` leaves, and any row
for the paper, in their original order. Each cell keeps its text, so the colors and recipes are the
same. Pigments are numbered by their place in the new file.

An earlier file of that name is replaced, whatever it holds. The name can't be empty, start with a
dot, or have a slash or a control character. Nor can it be that of the palette that's being read, if
that's in the folder, or of a chart that the same run paints.

**If the palette isn't an ordinary file, `--save` replaces nothing,** since nobody can tell where
piped text came from. A name that's already in the folder is refused with exit code 2, and nothing
is written. That can't protect:
- A palette that's piped in from a file with a chart's name, such as ramps.png. Charts are still
  replaced.
- The original, if you give a copy. That includes the temporary file that a shell may make for `<<`,
  `<<<` or `=(…)`.

## Palettes
A palette is a CSV file. Its header lists rising wavelengths in nanometers, as many as you have.
Curves are joined by straight lines between them, and are level beyond the first and the last.
They're then read at every 10 nm, so any detail between those points is left out.

    name,curve,400,450,500,550,600,700
    Yellow,absorption,3,2.9,0.7,0.02,0.01,0.01
    Yellow,scattering,0.2,0.2,0.2,0.15,0.15,0.1
    Blue,absorption,0.3,0.2,0.6,1.7,2.1,0.9
    Blue,scattering,0.05,0.05,0.05,0.05,0.05,0.05
    Cream paper,reflectance,0.7,0.78,0.85,0.88,0.9,0.9

Each pigment has an `absorption` row (K) and a `scattering` row (S), with values from 0 to
1,000,000. They describe a wash of strength 1, so they're already multiplied by its thickness. One
`reflectance` row, with values from 0 to 1, may describe the paper. Otherwise it's a warm white.
Reflectance is only for the paper, so that row can't have a pigment's name, in any case.

A name in quotes may have commas, and may span lines. A mistake in quoting is reported on the line
where its row begins.

## How sure it is
**Proved,** for the arithmetic as the computer rounds it:
- Every swatch reflects between none of the light and all of it, in every band. That's for any
  pigments, amounts, paper and number of layers (src/paint.stet, src/pairs.stet).
- The faster formulas for thin washes are only used on washes within their limits (src/thin.stet).
  That they're accurate up to those limits is only tested.
- A glaze or wash with no pigment leaves what's beneath it exactly as it was, both its reflectance
  and its screen color. "No pigment" is an amount of 0, or a pigment that neither absorbs nor
  scatters (src/paint.stet, src/glazes.stet, src/dilutions.stet, src/mixes.stet, src/paintbox.stet).
- When the washes of a row of mixes.png, or the unmixed ends of the panels, are worked out together,
  each gets exactly the light that it would alone (src/dilutions.stet).
- With `--match`, each recipe that's found is the closest of its kind, and is closer than those
  before it. No recipe that the options allow is closer than the last (src/matching.stet). Where a
  swatch is marked as standing in for its paint, its grayed color has no say in that. Which swatches
  are so marked, who wins a tie, and that no simpler recipe is passed over, are only tested.
- No file is saved, and no folder is made, until the palette has been read without a mistake being
  found. Finding the mistakes is only tested.
- No recipe or file name is printed until the charts, and any palette, are saved. What's proved is
  that the saving step comes first, reports no failure, and saves a file for any palette that it's
  handed (src/main.stet). That it saves every chart, or else reports a failure, is only tested.
- A file is only replaced under a name that was checked, and didn't lead to the palette that's being
  read. Unless that palette was found to be an ordinary file, the name is also that of one of the
  run's charts (src/main.stet, src/saving.stet). That doesn't protect a palette that another program
  moves during the run.

No proof says that a color or a distance is right, or that a swatch is made from the pigments and
amounts that its label or recipe names. Nor does any cover dots, pixels, printed words, or whether a
file is a valid PNG.

**Only tested:**
- Reflectances and colors match a plain version that takes one wavelength at a time
  (src/plain.tests), on random and extreme pigments and on every pair of the forty.
- The built program's pixels match a second plain version, in Python, which reads the palette itself
  and has its own copy of the tables (test/helpers/reference.py). On a large chart, 400 swatches are
  sampled.
- Each band of the CIE table agrees with the CIE's chromaticity diagram and its recipe for daylight
  (src/cie.tests). Four stains show the published colors of glowing bodies (test/colors.py).
- A wash with no pigment has exactly the pixels of what's beneath it, on every kind of chart, even
  on a paper that's on the edge between two levels (src/charts.tests). But if a screen can't show
  the paper, that wash has a dot, which bare paper never has.
- Every pixel of a chart is where a plain version draws it (src/layouts.tests, src/canvas.tests).
- The files are the same on one core as on several.
- Each swatch shows what its labels say.
- Each recipe has the plain version's color (src/paintbox.tests). A wash has exactly its pixels on
  ramps.png, a mix of two those on its pigment's chart, and a glaze those on glazes.png, if it's
  there and neither layer is water (src/charts.tests).
- Printed recipes are mixed again in Python, from their words, and found on matches.png
  (test/matches.py). Percentages are rounded, so each is read as a dilution that has that label.
- The recipes that are shown are those of a plain search, ties included (src/matching.tests).
  Distances match a plain version and published values (src/lab.tests).
- A recipe with a dot, or paper that a screen can't show, is as far away as the plain version's
  paint is, to the nearest tenth (src/matching.tests, test/matches.py).
- Too many recipes are refused before a folder is made.
- Mistakes in a palette are reported by line. Quotes, spaces and blank rows don't change a palette.
- After a kill, a full disk or a failed write, each chart is the old one or the new one, and the
  exit code is 0 only if all are new. Two runs can share a folder (src/main.tests). If both are
  killed, they can leave hidden files that no later run removes.
- A saved palette has the chosen rows, cell for cell, as Python reads them. It gives the same
  recipes, and the same charts byte for byte if its pigments keep their numbers
  (test/odd_palettes.py).
- Leaving out pigments changes no swatch of those that remain, on any kind of chart, even on a paper
  that puts it on the edge between two levels (src/charts.tests).
- After a kill, a power cut or a failed write, a saved palette is the old one or the new one. Wrong
  names are refused, and it never replaces a chart of the same run (src/main.tests).
- If the palette comes from a pipe or a terminal, a name that's taken is refused before anything is
  written (test/sources.py).
- The files are valid PNGs, as read by a decoder in the tests and by Python's zlib. zlib reads every
  chart of the forty, of 30 drawn palettes, of odd names, and of the smallest and largest counts
  (test/odd_palettes.py).
- The forty pigments take less than ten seconds, and so does matching 24 colors against them.

**Checked as it runs:** the range of each number that comes in, that dilutions go from strong to
weak, whether a chart's name leads to the palette, and that only the palette and the output folder
are touched. Before a palette is saved, its text is read back, and has to give exactly the chosen
pigments and paper.
