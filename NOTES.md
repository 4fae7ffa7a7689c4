# Notes

## Rules that must always hold
1. Every swatch has the color that the plain, one-wavelength-at-a-time version gives, within
   rounding. That's 0.000001 of the light in each band, and 0.51 of a level, out of 255, in each
   channel of a color.
2. A swatch never reflects less than none of the light, or more than all of it.
3. A glaze with no pigment leaves what's beneath it exactly as it was, down to its color on the
   chart.
4. Each swatch shows the pigments, ratio and strength that its labels say. Each recipe, mixed as
   written, has the color that's printed and painted for it.
5. A mistake in my palette is reported with its line, and nothing is painted from it.
6. Every chart is a valid PNG.
7. My palette is never overwritten, by painting or by saving, however I gave it. The one exception
   is that a chart replaces a file of its own name that the palette was piped in from.
8. Leaving out pigments never changes the colors of those that remain. A saved palette can always be
   read back, and gives exactly the colors and recipes that its pigments gave in the original.
9. No recipe of the same kind is closer than one that I'm shown, and no recipe at all is closer than
   the last.
10. No recipe is called closer because a screen can't show its real color. That's to within the
    tenth that its distance is rounded to, and leaves out colors that miss by too little for a dot.
11. Painting forty pigments, in a few hundred thousand swatches, takes seconds at most. So does
    matching 24 colors against them, at the default counts.

## Other rules

### Paint and charts
- Every mixture gets a whole spectrum of its own, and has the same total amount of pigment at every
  ratio. A glaze doesn't lift the wash beneath it, and there's no correction for light that the
  surface reflects.
- Each dilution is the same fraction of the one before. The steps on glazes.png and mixes.png are
  fixed, whatever `--strengths` and `--ratios` say.
- Percentages on labels and in recipes are rounded, to whole numbers from 10% up. Each stands for
  its exact dilution or ratio, and paint that's mixed at the rounded number can be a few levels off.
  So at large counts neighbors can share a label, and with over 200 ratios the last mixture before
  the pure pigment also says 100%. At 8 strengths, a recipe's "30%" is 30.5%, and isn't the 30% on
  glazes.png.
- A color that misses the screen's range by less than 0.2% of white gets no dot. It's still grayed a
  little, and is measured as it's shown, which for a dark color can be 2 or 3 away from its paint.
  Only a distance that's measured from the paint is rounded before it's compared, so two recipes in
  a row can print the same one, as when 1.1 with a dot follows 1.14 without.
- Two pigments' panel has exactly the same colors on both of their charts, mirrored. A single
  pigment has no chart of its mixes with others.
- Labels cut names to 32 characters, drop accents, and show other non-ASCII characters as boxes.
- Swatches have a fixed size, so large counts make large pictures. Forty pigments at 256 ratios and
  256 strengths take 0.7 GB of disk, in pictures over 40,000 pixels wide, which some viewers won't
  open.

### Reading a palette
- A pigment's number is its place in the palette file, even with `--pigment`. There a name is tried
  before a number.
- Names are compared without regard to case. Blank rows, and spaces around cells, are ignored,
  whether or not a cell is in quotes. An empty column is a mistake, and so is a line that ends in a
  CR alone.
- If a name that spans lines lacks its opening quote, each of its lines is a row, and the one with
  the closing quote is reported.
- A palette whose wavelengths are all below the visible range, or all above it, is refused, as being
  in the wrong unit. It needn't cover that range.
- A palette that was cut short isn't a mistake if what's left is valid. There are no comments, so a
  row that starts with `#` is read like any other.
- A wrong color for `--match`, or a wrong name for `--save`, is reported before the palette is read.

### Matching
- Distances use the four-digit matrix of the sRGB standard, and its white.
- When two mixes tie, their parts are compared before they're put in lowest terms. So 1:1, which is
  10:10, comes before 9:11.
- If a layer of a glaze has no pigment, the glaze has the levels of the other layer's wash, so it's
  never shown.
- A printed recipe is always one line. A line break, a tab or another control character in a name is
  printed as U+FFFD.
- On matches.png, a color's recipes run from left to right, simplest first, and pigments are labeled
  by number and name.
- The limit on recipes only applies with `--match`, and doesn't depend on how many colors there are.

### The folder
- The folder is made if it's missing. Charts of the same name are replaced, each as a whole, and
  other files stay, even the old chart of a pigment that was renamed. If one chart can't be written,
  others may have been.
- A run that's killed may leave a hidden, unfinished file for each chart that it was painting, until
  that chart is saved again. Those that no later run removes have to be removed by hand.
- If the folder is renamed or replaced during a run, some charts may go to the old one, though all
  are listed and the exit code is 0.
- The program waits for a saved palette to reach the disk, but not for charts. So a power cut soon
  after a run can leave charts missing or empty.
- A link in the folder is never written through, nor followed out of the folder:

  | The link | What happens | Exit code |
  |-|-|-|
  | is the way to the palette, and leads out of the folder | The palette isn't read | 2 |
  | names the folder itself, as art/sets/up does if it leads to art | Nothing is painted | 3, or 2 if the palette is a link in there too |
  | has the name of a file to be written, and leads out of the folder, even to the palette | Nothing is painted | 3 |
  | has such a name, and leads to a file in the folder other than the palette | Other charts may have been painted | 3 |

### Saving a palette
- A name for `--save` may start with a dash, or have a backslash. The control characters are U+0000
  to U+001F and U+007F to U+009F. A byte that isn't UTF-8 is kept in the file's name, and printed as
  a private-use character. Those are the 128 from U+10FE80, so `--pigment` can't find a name that
  really has one, and `--save` prints it wrongly.
- The palette is saved after the charts, and only if they all were.
- The name of a chart that the same run paints is refused with exit code 2, and nothing is written.
  If another name leads to that chart, as RAMPS.PNG does on a disk that ignores case, the chart is
  kept and the exit code is 3. A palette that's saved under the name of any other chart is replaced
  when a later run paints that chart from another palette.
- If the palette isn't an ordinary file, even a folder or a broken link counts as taking the name.
  If the name is only taken while the charts are painted, that file is kept too, and the exit code
  is 3.
- A saved palette is UTF-8 with no byte-order mark, and its rows end in LF. A name that starts with
  `=` is kept as it is, though a spreadsheet may take it for a formula.
