# Notes

## Open questions about the spec
- The spec names no palette format, units or paper. README.md gives the ones that were chosen.
- It doesn't say how close "within rounding" is. Here it's 0.000001 of the light in each band, and
  0.51 of a level, out of 255, in each channel of a color.
- It says that each swatch is predicted by Kubelka-Munk, with vectors across wavelengths. So every
  mixture gets a whole spectrum, and none is interpolated from its neighbors, though that would be
  faster.
- It names Kubelka-Munk alone, so there's no correction for light that the surface reflects.
- It gives no limits. Coefficients and strengths stop at 1,000,000 so that the arithmetic can't
  overflow, and ratios and dilutions at 256, which is all the levels that a screen has.

## Rules that must always hold
1. Every swatch has the color that the plain, one-wavelength-at-a-time version gives, within
   rounding.
2. A swatch never reflects less than none of the light, or more than all of it.
3. A glaze with no pigment leaves what's beneath it exactly as it was, down to its color on the
   chart.
4. Each swatch shows the pigments, ratio and strength that its labels say.
5. A mistake in my palette is reported with its line, and nothing is painted from it.
6. Every chart is a valid PNG, and painting never overwrites my palette.
7. Forty pigments, in a few hundred thousand swatches, take seconds at most.

## Other rules
- A mixture has the same total amount of pigment at every ratio, and a glaze doesn't lift the wash
  beneath it.
- Each dilution is the same fraction of the one before. Percentages on labels are rounded.
- `--strengths` and `--ratios` don't change glazes.png or mixes.png, whose steps are fixed.
- Swatches have a fixed size, so large counts make large pictures. Forty pigments at 256 ratios and
  256 strengths take 0.7 GB of disk, in pictures over 40,000 pixels wide, which some viewers won't
  open.
- A color that misses the screen's range by less than 0.2% of white gets no dot.
- Bare paper never has a dot. If a screen can't show the paper, a wash with no pigment has one.
- A pigment's number is its place in the palette file, even with `--pigment`. There a name is tried
  before a number.
- Names are compared without regard to case. Blank rows, and spaces around cells, are ignored.
- A palette whose wavelengths all miss the visible range is refused, as being in the wrong unit.
- Labels cut names to 32 characters, drop accents, and show other non-ASCII characters as boxes.
- The folder is made if it's missing. Charts of the same name are replaced, each as a whole, and
  other files stay. If one chart can't be written, others may have been. A run that's killed may
  leave a hidden, unfinished file for each chart that it was painting.
- If a chart's name in the folder is a link to somewhere outside it, nothing is painted, and the
  exit code is 3.
- Two pigments' panel has exactly the same colors on both of their charts, mirrored.
- With a single pigment, there's no sheet of its mixes with others.
