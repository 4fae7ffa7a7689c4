# Reviews

## 2027-01-06, of commit 3b215fd
One bug, which is too small to see but breaks a rule that must hold. No panic, invalid PNG or wrong
recipe turned up.

### Bug: a saved palette can give another color on mixes.png

    tmp/main palettes/forty.csv tmp/full --strength 1.5
    tmp/main palettes/forty.csv tmp/two --strength 1.5 -p "Cadmium Orange" -p "Quinacridone Rose" --save two.csv
    tmp/main tmp/two/two.csv tmp/again --strength 1.5

Look at Cadmium Orange's row and Quinacridone Rose's column, at 30%.

- **Right:** the same color on each mixes.png. By the ticket and rule 11 of NOTES.md, a saved palette
  "gives exactly the colors and recipes that those pigments gave in the original".
- **Seen:** #ff882b in tmp/full, at pixel (1012, 798), and #ff892b in tmp/again, at (370, 426).

tmp/two has #ff892b too, so the rule holds here if "the original" only means the run with the same
`--pigment` options. Both colors are within rule 1's rounding. It's rare: this was the only swatch
on mixes.png that changed, among all 780 pairs of the forty at twelve strengths.

### For the owner to decide
Each of these was seen. They look deliberate or hard to avoid, but could hurt a user.
- **A palette that's piped in can be replaced.** `cat out/all.csv | tmp/main /dev/stdin out -c ramps
  -p 1 --save all.csv` exits with 0, and 39 of its 40 pigments are gone. With `<` in place of the
  pipe, it's refused. Rule 6 names no exception.
- **`--save` replaces any other file of that name without a word,** even one that isn't a palette.
  And a palette saved by `-c ramps --save glazes.png` is lost when a later run paints that chart from
  another palette.
- **A recipe mixed at its printed percentage is a little off** (rule 9). With the forty,
  `-m 92a875` prints #98c481 for `Chromium Oxide at 12%`, but exactly 12% gives #96c37e, which is 1.2
  away. That was the worst of 970 recipes, of which 335 were off by a level or more.
- **A palette that's cut short can pass as whole.** A last row of `Paper,reflectance,0.9,0.9` that's
  cut to `…,0.9,0` gives blue paper. If the whole row is lost, the default paper is used.
- **Old charts stay beside new ones.** Painting a saved palette into its own folder leaves both
  mixes-19-ultramarine.png and mixes-01-ultramarine.png, which may be at different strengths.
- **A linked palette can't be painted into the folder that holds the link.** `tmp/main pal/forty.csv .`
  exits with 2 if pal is a link to a folder elsewhere. The message tells the painter to edit
  package.stet.

### What was tried
- 400 newly drawn palettes, with odd names and extreme values, against test/reference.py and zlib.
  Three charts were also read by eye.
- 1,820 colors against a separate search in Python, on palettes full of ties: repeated pigments,
  water, and strengths from 0 to 1,000,000. Every recipe's line agreed.
- 3,000 palettes with odd quoting, spaces, byte-order marks and names, saved and read back, and 6,000
  more that were damaged or cut short. Each was refused cleanly, or gave the same recipes once saved.
- Links, pipes, folders in the way, paths with `..`, names up to 256 bytes, and the edges of
  `--strength`.
- 80 rounds of three runs saving into one folder, with one sent a kill at a random time. No file was
  left cut short. Power cuts and disks that ignore case weren't tried.
- Large inputs: the forty at 256 ratios and strengths (0.5 s), a glazing grid of 2,000 pigments (3 s),
  saving 20,000 (0.7 s), 2,000 colors (21 s), and 24 colors just under the limit on recipes (22 s).
