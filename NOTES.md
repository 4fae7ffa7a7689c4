# Notes

## Open questions about the spec
None.

## Rules that must always hold
1. Every swatch has the color that the plain, one-wavelength-at-a-time version gives, within
   rounding.
2. A swatch never reflects less than none of the light, or more than all of it.
3. A glaze with no pigment leaves what's beneath it exactly as it was, down to its color on the
   chart.
4. Each swatch shows the pigments, ratio and strength that its labels say.
5. A mistake in my palette is reported with its line, and nothing is painted from it.
6. Every chart is a valid PNG, and painting never overwrites my palette, unless it's piped in from a
   file that has a chart's name.
7. Forty pigments, in a few hundred thousand swatches, take seconds at most.
8. No recipe of the same kind is closer than one that I'm shown, and no recipe at all is closer than
   the last.
9. Each recipe, mixed as written, has the color that's printed and painted for it. Its percentage
   stands for the dilution of that label, and the rounded number itself can be a few levels off.
10. Matching 24 colors against forty pigments, at the default counts, takes seconds.
11. A saved palette can always be read back, and gives exactly the colors and recipes that those
    pigments gave in the original.
12. Saving never replaces the palette that I gave it, however I gave it.
13. Leaving out pigments never changes the colors of those that remain.
14. No recipe is called closer because a screen can't show its real color. That's to within the
    tenth that its distance is rounded to, and leaves out colors that miss by too little for a dot.

## Other rules
- "Within rounding" is 0.000001 of the light in each band, and 0.51 of a level, out of 255, in each
  channel of a color.
- Every mixture gets a whole spectrum, and none is interpolated from its neighbors. There's no
  correction for light that the surface reflects.
- A mixture has the same total amount of pigment at every ratio, and a glaze doesn't lift the wash
  beneath it.
- Each dilution is the same fraction of the one before. Percentages on labels and in recipes are
  rounded, to whole numbers from 10% up. So at large counts neighbors can share one, and with over
  200 ratios the last mixture before the pure pigment also says 100%.
- `--strengths` and `--ratios` don't change glazes.png or mixes.png, whose steps are fixed.
- Swatches have a fixed size, so large counts make large pictures. Forty pigments at 256 ratios and
  256 strengths take 0.7 GB of disk, in pictures over 40,000 pixels wide, which some viewers won't
  open.
- A color that misses the screen's range by less than 0.2% of white gets no dot. It's still grayed
  a little, and is measured as it's shown, which for a dark color can be 2 or 3 away from its paint.
- Only the distance of a color that a screen can't show is rounded before it's compared. So two
  recipes in a row can print the same distance, as when 1.1 with a dot follows 1.14 without.
- Bare paper never has a dot. If a screen can't show the paper, a wash with no pigment has one.
- A pigment's number is its place in the palette file, even with `--pigment`. There a name is tried
  before a number.
- Names are compared without regard to case. Blank rows, and spaces around cells, are ignored,
  whether or not a cell is in quotes. An empty column is a mistake, and so is a line that ends in a
  CR alone.
- If a name that spans lines lacks its opening quote, each of its lines is a row, and the one with
  the closing quote is reported.
- A palette whose wavelengths are all below the visible range, or all above it, is refused, as being
  in the wrong unit. It needn't cover that range.
- A palette that was cut short isn't a mistake if what's left is valid. There are no comments, so a
  row that starts with `#` is read like any other.
- Labels cut names to 32 characters, drop accents, and show other non-ASCII characters as boxes.
- The folder is made if it's missing. Charts of the same name are replaced, each as a whole, and
  other files stay, even the old chart of a pigment that was renamed. If one chart can't be written,
  others may have been. A run that's killed may leave a hidden, unfinished file for each chart that
  it was painting, until that chart is saved again. If two runs were killed while they shared the
  folder, some of those files can stay for good, and have to be removed by hand.
- If the folder is renamed or replaced during a run, some charts may go to the old one, though all
  are listed and the exit code is 0.
- The program doesn't wait for charts to reach the disk, so a power cut soon after a run can leave
  them missing or empty.
- A palette isn't read through a link that's in the output folder and leads out of it. That's
  refused with exit code 2.
- The folder can't be named by a link that's inside it, as art/sets/up is if it leads to art.
  Nothing is painted, and the exit code is 3, or 2 if the palette is a link in there too.
- A chart is never saved through a link. If its name is a link to somewhere outside the folder, even
  to the palette, nothing is painted and the exit code is 3. If it's a link to another file in the
  folder, other than the palette, the exit code is 3 too, but other charts may have been painted.
- Two pigments' panel has exactly the same colors on both of their charts, mirrored.
- With a single pigment, there's no sheet of its mixes with others.
- A recipe has the very levels of its swatch on ramps.png for a wash, on a pigment's own chart for a
  mix of two, and on glazes.png for a glaze that's there. If a layer of a glaze has no pigment, the
  glaze has the levels of the other layer's wash, so it's never shown. A glaze is only there if its
  strengths are exactly the grid's, which its labels can't show: at 8 strengths, "30%" is 30.5%.
- Distances use the four-digit matrix of the sRGB standard, and its white.
- A printed recipe is always one line. A line break, a tab or another control character in a name is
  printed as U+FFFD.
- On matches.png, a color's recipes run from left to right, simplest first. Pigments are labeled by
  number and name, as on the other charts.
- A wrong color is reported before the palette is read. The limit on recipes only applies with
  `--match`, and doesn't depend on how many colors there are.
- When two mixes tie, their parts are compared before they're put in lowest terms. So 1:1, which is
  10:10, comes before 9:11.
- A wrong name for `--save` is reported before the palette is read. A name may start with a dash, or
  have a backslash. The control characters are U+0000 to U+001F and U+007F to U+009F. A byte that
  isn't UTF-8 is kept in the file's name, and printed as a private-use character. Those are the 128
  from U+10FE80, so `--pigment` can't find a name that really has one, and `--save` prints it
  wrongly.
- `--save` can't have the name of a chart that the same run paints. The exit code is 2, and nothing
  is written. If another name leads to that chart, as RAMPS.PNG does on a disk that ignores case,
  the chart is kept and the exit code is 3.
- If the palette isn't an ordinary file, `--save` refuses the name of anything in the folder, even a
  folder or a broken link. If the name is only taken while the charts are painted, that file is kept
  too, and the exit code is 3.
- A palette that's saved under a chart's name is replaced when a later run paints that chart from
  another palette.
- The palette is saved after the charts, and only if they all were. Links are treated as they are
  for a chart. The program does wait for the disk here, so a power cut leaves the old palette or the
  new one.
- A saved palette is UTF-8 with no byte-order mark, and its rows end in LF. A name that starts with
  `=` is kept as it is, though a spreadsheet may take it for a formula.
