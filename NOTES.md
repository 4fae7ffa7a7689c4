# Notes

## Open questions about the spec
- The spec names no palette format, units or paper. README.md gives the ones that were chosen.
- It doesn't say how close "within rounding" is. Here it's 0.000001 of the light in each band, and
  0.51 of a level, out of 255, in each channel of a color.
- It says that each swatch is predicted by Kubelka-Munk, with vectors across wavelengths. So every
  mixture gets a whole spectrum, and none is interpolated from its neighbors, though that would be
  faster.
- It names Kubelka-Munk alone, so there's no correction for light that the surface reflects.
- It gives no limits. Coefficients and strengths stop at 1,000,000 so that the arithmetic can't
  overflow, and ratios and dilutions at 256, which is all the levels that a screen has.
- Should a palette be read through a link that's in the output folder and leads out of it? Today
  `swatches mine.csv .` is refused with exit code 2 if mine.csv is such a link, and so is a palette
  in a linked folder there. Naming the real file, or another output folder, works. Allowing it takes
  `may read anything` in package.stet, which gives up the check that only the palette is read.
- Should finely measured curves be averaged into each band? Today they're read at every 10 nm, so a
  peak from 551 to 559 nm changes nothing, and one from 546 to 554 nm fills a whole band. Averaging
  would slightly change the colors of smooth curves too.
- Should labels be more exact at large counts? Today they're whole percentages from 10% up, so
  neighbors can share one. With over 200 ratios, the last mixture before the pure pigment also says
  100%. Another digit would need wider swatches.
- Should a run remove an earlier run's mixing charts? Today they stay, so after a pigment is renamed
  or renumbered, its old chart sits beside the new one. Removing them could lose a chart that's
  wanted.
- Should charts survive a power cut? Today the program doesn't wait for the disk, so a cut soon after
  a run can leave them missing or empty, until it's run again. Waiting would be slower.

## Rules that must always hold
1. Every swatch has the color that the plain, one-wavelength-at-a-time version gives, within
   rounding.
2. A swatch never reflects less than none of the light, or more than all of it.
3. A glaze with no pigment leaves what's beneath it exactly as it was, down to its color on the
   chart.
4. Each swatch shows the pigments, ratio and strength that its labels say.
5. A mistake in my palette is reported with its line, and nothing is painted from it.
6. Every chart is a valid PNG, and painting never overwrites my palette.
7. Forty pigments, in a few hundred thousand swatches, take seconds at most.

## Other rules
- A mixture has the same total amount of pigment at every ratio, and a glaze doesn't lift the wash
  beneath it.
- Each dilution is the same fraction of the one before. Percentages on labels are rounded.
- `--strengths` and `--ratios` don't change glazes.png or mixes.png, whose steps are fixed.
- Swatches have a fixed size, so large counts make large pictures. Forty pigments at 256 ratios and
  256 strengths take 0.7 GB of disk, in pictures over 40,000 pixels wide, which some viewers won't
  open.
- A color that misses the screen's range by less than 0.2% of white gets no dot.
- Bare paper never has a dot. If a screen can't show the paper, a wash with no pigment has one.
- A pigment's number is its place in the palette file, even with `--pigment`. There a name is tried
  before a number.
- Names are compared without regard to case. Blank rows, and spaces around cells, are ignored,
  whether or not a cell is in quotes. An empty column is a mistake, and so is a line that ends in a
  CR alone.
- A palette whose wavelengths are all below the visible range, or all above it, is refused, as being
  in the wrong unit.
- Labels cut names to 32 characters, drop accents, and show other non-ASCII characters as boxes.
- The folder is made if it's missing. Charts of the same name are replaced, each as a whole, and
  other files stay. If one chart can't be written, others may have been. A run that's killed may
  leave a hidden, unfinished file for each chart that it was painting, until that chart is saved
  again.
- A chart is never saved through a link. If its name is a link to somewhere outside the folder, even
  to the palette, nothing is painted and the exit code is 3. If it's a link to another file in the
  folder, other than the palette, the exit code is 3 too, but other charts may have been painted.
- Two pigments' panel has exactly the same colors on both of their charts, mirrored.
- With a single pigment, there's no sheet of its mixes with others.
