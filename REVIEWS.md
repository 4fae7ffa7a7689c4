# Reviews

## 2027-01-06, of commit 3b215fd
One bug, which is too small to see but breaks a rule that must hold. No panic, invalid PNG or wrong
recipe turned up.

### Bug: a saved palette can give another color on mixes.png

    tmp/main palettes/forty.csv tmp/full --strength 1.5
    tmp/main palettes/forty.csv tmp/two --strength 1.5 -p "Cadmium Orange" -p "Quinacridone Rose" --save two.csv
    tmp/main tmp/two/two.csv tmp/again --strength 1.5

Look at Cadmium Orange's row and Quinacridone Rose's column, at 30%.

- **Right:** the same color on each mixes.png. By the ticket and rule 11 of NOTES.md, a saved palette
  "gives exactly the colors and recipes that those pigments gave in the original".
- **Seen:** #ff882b in tmp/full, at pixel (1012, 798), and #ff892b in tmp/again, at (370, 426).

tmp/two has #ff892b too, so the rule holds here if "the original" only means the run with the same
`--pigment` options. Both colors are within rule 1's rounding. It's rare: this was the only swatch
on mixes.png that changed, among all 780 pairs of the forty at twelve strengths.

### For the owner to decide
Each of these was seen. They look deliberate or hard to avoid, but could hurt a user.
- **A palette that's piped in can be replaced.** `cat out/all.csv | tmp/main /dev/stdin out -c ramps
  -p 1 --save all.csv` exits with 0, and 39 of its 40 pigments are gone. With `<` in place of the
  pipe, it's refused. Rule 6 names no exception.
- **`--save` replaces any other file of that name without a word,** even one that isn't a palette.
  And a palette saved by `-c ramps --save glazes.png` is lost when a later run paints that chart from
  another palette.
- **A recipe mixed at its printed percentage is a little off** (rule 9). With the forty,
  `-m 92a875` prints #98c481 for `Chromium Oxide at 12%`, but exactly 12% gives #96c37e, which is 1.2
  away. That was the worst of 970 recipes, of which 335 were off by a level or more.
- **A palette that's cut short can pass as whole.** A last row of `Paper,reflectance,0.9,0.9` that's
  cut to `…,0.9,0` gives blue paper. If the whole row is lost, the default paper is used.
- **Old charts stay beside new ones.** Painting a saved palette into its own folder leaves both
  mixes-19-ultramarine.png and mixes-01-ultramarine.png, which may be at different strengths.
- **A linked palette can't be painted into the folder that holds the link.** `tmp/main pal/forty.csv .`
  exits with 2 if pal is a link to a folder elsewhere. The message tells the painter to edit
  package.stet.

### What was tried
- 400 newly drawn palettes, with odd names and extreme values, against test/reference.py and zlib.
  Three charts were also read by eye.
- 1,820 colors against a separate search in Python, on palettes full of ties: repeated pigments,
  water, and strengths from 0 to 1,000,000. Every recipe's line agreed.
- 3,000 palettes with odd quoting, spaces, byte-order marks and names, saved and read back, and 6,000
  more that were damaged or cut short. Each was refused cleanly, or gave the same recipes once saved.
- Links, pipes, folders in the way, paths with `..`, names up to 256 bytes, and the edges of
  `--strength`.
- 80 rounds of three runs saving into one folder, with one sent a kill at a random time. No file was
  left cut short. Power cuts and disks that ignore case weren't tried.
- Large inputs: the forty at 256 ratios and strengths (0.5 s), a glazing grid of 2,000 pigments (3 s),
  saving 20,000 (0.7 s), 2,000 colors (21 s), and 24 colors just under the limit on recipes (22 s).

## 2027-01-06, a second look, of commit 789dd3f
Three small bugs, of which the last is the first review's on another chart. No panic, invalid PNG or
color beyond rule 1's rounding turned up.

### Bug: a missing quote is blamed on a line that's correct

    name,curve,550
    "Blue, deep,absorption,2
    Ink,absorption,1
    Ink,scattering,0
    "Blue, deep",scattering,0

- **Right:** the message names line 2, whose quote isn't closed. By rule 5, a mistake "is reported
  with its line". It does name that line if the file has no later quote.
- **Seen:** `q.csv:5: there's text after a cell's closing quote`, with no word of line 2. In a copy of
  the forty, a stray quote on line 2 was reported on line 80.

The palette is still refused, with exit code 1. A quoted cell may span lines, so line 5 is where the
mistake first shows, but the painter finds nothing to mend there.

### Bug: unfinished files stay after their charts are saved again

    for run in 1 2; do
      timeout -s KILL 0.2 tmp/main palettes/forty.csv tmp/k --ratios 256 --strengths 256 &
    done; wait
    tmp/main palettes/forty.csv tmp/k
    ls -A tmp/k | grep saving

- **Right:** none is listed. README.md lets two runs share a folder, and by NOTES.md a killed run's
  hidden file only stays "until that chart is saved again".
- **Seen:** in each of five tries, three or four stayed, taking 35 to 56 MB. One was
  `.mixes-04-new-gamboge.png.216de95c35477c63-2.saving~`. Further runs didn't remove them, even once
  they were dated 30 days back.

SIGINT and SIGTERM leave them too. The files of a run that was killed alone were always removed.

### Bug: a saved palette can give another color on a pigment's own chart

    tmp/main palettes/forty.csv tmp/full --strength 4.5
    tmp/main palettes/forty.csv tmp/two --strength 4.5 -p "Lemon Yellow" -p "Burnt Umber" --save two.csv
    tmp/main tmp/two/two.csv tmp/again --strength 4.5

Look at pixel (73, 335) of Burnt Umber's chart, which is that pigment unmixed, at 21%.

- **Right:** the same color on each, by rule 11. README.md only makes an exception for mixes.png.
- **Seen:** #7c5136 on tmp/full/mixes-36-burnt-umber.png, and #7c5137 on
  tmp/again/mixes-02-burnt-umber.png. The same wash is #7c5137 on tmp/full/ramps.png.

As in the first review, tmp/two agrees with tmp/again, and both colors are within rounding. Among
the forty at 200 values of `--strength`, no other unmixed swatch differed from its ramp.

### For the owner to decide
Each of these was seen. They look deliberate or hard to avoid, but could hurt a user.
- **A pigment's reflectance becomes the paper.** With no row for the paper, a third row for a pigment,
  `Blue,reflectance,0.6,0.05,0.03`, is accepted, and bare paper is then #0b54b2.
- **Readings between the 10 nm bands count for nothing.** A pigment that's measured every 5 nm, and
  absorbs 3 at 575 nm and 585 nm but nothing elsewhere, is taken for water without a warning.
- **A palette needn't cover the visible range.** One measured at 770, 1000 and 2500 nm is accepted, and
  its pigment is gray.
- **A name can hide a number.** If the first pigment is called `2`, then `-p 2 --save s.csv` saves that
  one, and not the second, without a word.
- **`--save` without its name takes the next option for it.** `-p 1 --save -p2` exits with 0, and saves
  one pigment in a file called `-p2`.
- **A folder that's replaced during a run gets only some of the charts.** When it was renamed, and a
  new one made in its place, 13 of the 44 files went to the old one. All were listed, with exit code 0.
- **Ordinary names get boxes.** The ’ in `Payne’s Gray` and the ß in `Weiß` are each drawn as one. A
  Cyrillic name is all boxes, and its chart is just mixes-02.png.
- **Output to a full disk exits with 101,** which README.md doesn't list. There's a message.

### What was tried
- Every value of `--ratios` and of `--strengths`, in 511 runs, against test/reference.py and zlib.
- 4,000 palettes with one of 15 kinds of mistake planted on a known line, among blank rows, CR LF and
  names of several lines. All were refused, and only the missing quote got another line.
- Up to 317 million swatches, which were the same on one core as on four. zlib read five of the
  largest charts to the end, up to 120,472 by 120,596 pixels.
- Values so small that they slow a processor (24 colors in 3 s), 60,000 wavelengths (1.5 s), and 2,000
  `--pigment` options among 20,000 pigments (3 s).
- Repeated and malformed options, odd paths, dangling links, a closed output, limits on open files
  and on a file's size, and a run that's paused while another finishes.
- Not tried: a processor without AVX-512, a release build, and power cuts.

## 2027-01-07, a third look, of commit 4f26ca2
One small bug, which loses nothing. No panic, invalid PNG, wrong label or color beyond rule 1's
rounding turned up. The code hasn't changed since the bugs above were reported.

### Bug: a folder is refused if it's named by a link that's inside it

    mkdir -p tmp/art/sets && ln -s .. tmp/art/sets/up
    tmp/main palettes/forty.csv tmp/art/sets/up -c ramps

- **Right:** ramps.png is painted in tmp/art, as it is when that folder is named directly or by a
  link from outside it. NOTES.md only refuses a link that has a chart's name, and a link to the
  palette that leads out of the folder. This is neither.
- **Seen:** exit code 3, no chart, and `"tmp/art/sets/up/ramps.png": access is denied`, after a line
  that tells the painter to add the place to `may read` in package.stet.

A shortcut on the desktop to the home folder has this shape. If the palette is a link too, it's
refused with exit code 2, though it stays within the folder. A release build also refuses the folder.

### For the owner to decide
Each of these was seen. They look deliberate or hard to avoid, but could hurt a user. "In paint" is
the distance from the model's color before it's fitted to a screen, worked out in Python.
- **A recipe with a dot can be "off by 0.0" and yet be far off in paint.** Its distance is that of
  the grayed color that stands in for it. With the forty, `-m 00529d` ends with `0.0 Ultramarine +
  Indanthrone Blue + Phthalo Blue, 7:4:9 at 100% (dot)`, which is 15.1 away in paint. The simpler
  recipe above it is 1.1 away. This mostly affects colors with a channel of 00. For 33 of 301 such
  colors, the last recipe was worse in paint than an earlier one, and for 7 by more than 5.
- **A recipe and its square on glazes.png can have the same labels and different colors.**
  `-p "Hansa Yellow" -p ultramarine --strengths 8 -c glazes -m 8d972c` prints #8d972c for
  `Ultramarine at 30% over Hansa Yellow at 100%`. That square, at pixel (324, 372), is #8f982b, which
  is 1.0 away. The recipe's 30% is a rounded 30.5%, so NOTES.md's "a glaze that's there" can't be
  told by its labels. It happens at 15 strengths too, but wasn't seen at 10 or 20.
- **A swatch with no dot can be visibly grayed,** since up to 0.2% of white is let go. Indian Yellow
  over Burnt Umber, both at 100%, is shown as #834100, which is 2.6 away in paint.
- **A pigment that's commented out is still used.** Rows that start with `#Red` make a pigment of
  that name, which turns up in recipes.

### What was tried
- Every pixel of the ramps, glazes and mixes of 225 drawn palettes, labels and dots included, against
  a new painter in Python. They had odd names, dark papers and pigment numbers up to four digits.
  The labels on matches.png were only read by eye.
- A `--no-avx512` build on all of those, and a release build on 200. Their files and recipes were the
  same byte for byte, as were those of the forty with `STET_CORES` at 1, 3 and 64.
- The forty's 800 ramp swatches against Kubelka and Munk's equation, integrated step by step. Also 12
  million bands, many near where the formulas change, of which the worst was off by 0.00000032.
- Every Unicode character but NUL in a pigment's name, in `--pigment` and in `--save`. Only the 128
  private-use ones from U+10FE80 misbehave: `--pigment` can't find such a name, and `--save` writes
  the right file but prints another name. No painter is likely to meet that.
- 3,000 drawn trees of folders and links, with `--save`. The palette was never changed.
- A palette piped in after 130 s, output that's left unread as long, and a run that's paused as long.
- Every chart of 500 pigments (0.6 s), and one color against 1,810, just under the limit (94 s).
- Not tried: ARM, Windows or a Mac, a user other than root, and power cuts.
