# Watercolor swatch charts

Paints PNG charts that predict how watercolors will look when they're thinned, mixed or glazed over
one another. Each swatch is a thin Kubelka-Munk layer over paper, worked out in 40 bands from 380 nm
to 770 nm with vector instructions, and shown in sRGB as it would look in daylight (D65).

    stet build -o tmp/swatches
    tmp/swatches palettes/forty.csv tmp/charts
    tmp/swatches palettes/forty.csv tmp/triad -p "Hansa Yellow" -p 13 -p ultramarine --ratios 11

palettes/forty.csv has forty pigments whose curves are made up, despite their familiar names. Its
346,240 swatches take about a hundredth of a second on four cores. A range of 120 pigments at 41
ratios and 20 strengths is 12 million swatches, and takes about a tenth of a second and 15 MB of
memory. `python3 test/maker.py 120` makes one up.

| File | What it shows |
|-|-|
| ramps.png | Each pigment from strong to pale, on paper and on black ink |
| glazes.png | Each pigment glazed over each, at three strengths of both |
| mixes.png | Every pair at a glance, mixed two parts to one |
| mixes-19-ultramarine.png | One pigment with each of the others, at every ratio and strength |

A dot marks a color that a screen can't show. It's grayed if it's too pure, and dimmed if it's too
bright, just until it fits.

| Option | Meaning |
|-|-|
| `-c`, `--chart KIND` | Paint only `ramps`, `glazes` or `mixes`. It can be repeated. |
| `-p`, `--pigment NAME` | Use only the pigment with this name or number. It can be repeated. |
| `--strength N` | The amount of pigment in the strongest wash, from 0 to 1,000,000 (default 1) |
| `--strengths N` | How many dilutions, from the strongest down to a 16th of it: 1 to 256 (default 10) |
| `--ratios N` | How many ratios for each pair: 2 to 256 (default 21) |

The exit code is 1 for a mistake in the palette, 2 for a wrong option or a palette that can't be
read, and 3 if a chart can't be written.

## Palettes
A palette is a CSV file. Its header lists rising wavelengths in nanometers, as many as you have.
Curves are joined by straight lines between them, and are level beyond the first and the last.

    name,curve,400,450,500,550,600,700
    Yellow,absorption,3,2.9,0.7,0.02,0.01,0.01
    Yellow,scattering,0.2,0.2,0.2,0.15,0.15,0.1
    Blue,absorption,0.3,0.2,0.6,1.7,2.1,0.9
    Blue,scattering,0.05,0.05,0.05,0.05,0.05,0.05
    Cream paper,reflectance,0.7,0.78,0.85,0.88,0.9,0.9

Each pigment has an `absorption` row (K) and a `scattering` row (S), with values from 0 to
1,000,000. They describe a wash of strength 1, so they're already multiplied by its thickness. One
`reflectance` row, with values from 0 to 1, may describe the paper. Otherwise it's a warm white.

## How sure it is
**Proved,** with rounding and without clamping:
- On the glazing grid, and for a thick wash on any chart, reflectance is always between none of the
  light and all of it. That's in every band, for any pigments, amounts, paper and number of layers
  (src/paint.stet).
- A glaze with an amount of 0 leaves the reflectance beneath it exactly as it was.
- Most washes on the other charts are thin, and take a shorter formula (src/thin.stet). It never
  gives more than all of the light, and with no pigment it gives exactly the paper.

**Only tested:**
- The shorter formula never gives less than none of the light, and is only used for thin washes.
- Reflectances and colors match a plain version that takes one wavelength at a time
  (src/plain.tests), on random and extreme pigments and on every pair of the forty.
- Every pixel of a chart is where a plain version draws it (src/layouts.tests, src/canvas.tests).
- The files are the same on one core as on several.
- Each swatch shows what its labels say.
- Mistakes in a palette are reported by line, before anything is painted.
- The files are valid PNGs, as read by Python's zlib and by a decoder in the tests.
- The forty pigments take less than ten seconds.

**Checked as it runs:** the range of each number that comes in, that no chart would overwrite the
palette, and that only the palette and the output folder are touched.
