#!/bin/sh
# Tests the output and exit codes of the built program, $PROGRAM. It runs in an empty folder.
set -eu

# Runs a command, saves what it prints in the files out and err, and checks its exit code.
expect_exit() {
  expected_code=$1
  shift
  code=0
  "$@" > out 2> err || code=$?
  if [ "$code" != "$expected_code" ]; then
    echo "$*: expected exit code $expected_code, but got $code: $(cat err)"
    exit 1
  fi
}

expect_text() {
  grep -qF -- "$2" "$1" || { echo "expected '$2' in $1, but got: $(cat "$1")"; exit 1; }
}

printf 'name,curve,550\nInk,absorption,2\nInk,scattering,0\n' > ink.csv
expect_exit 0 "$PROGRAM" ink.csv charts/ink
test -s charts/ink/ramps.png

expect_exit 2 "$PROGRAM" missing.csv charts
expect_text err 'no such file or folder'

# The palette is never overwritten, by whatever way a chart's name leads to it.
cp ink.csv original.csv
mkdir soft hard inside outward
cp ink.csv soft/ink.csv
ln -s ink.csv soft/glazes.png
ln ink.csv hard/mixes.png
cp ink.csv inside/ramps.png
ln -s inside shortcut
ln -s inside/ramps.png alias.csv
for operands in 'soft/ink.csv soft' 'ink.csv hard' 'inside/ramps.png shortcut' 'alias.csv inside' \
  'inside/ramps.png soft/../inside'; do
  expect_exit 2 "$PROGRAM" $operands
  expect_text err 'would overwrite the palette'
done

# A link that leaves the folder isn't followed at all.
ln -s ../ink.csv outward/glazes.png
expect_exit 3 "$PROGRAM" ink.csv outward
expect_text err 'access is denied'

# This only leads to the palette once the missing folder is there.
expect_exit 3 "$PROGRAM" inside/ramps.png inside/missing/..

# The same goes for the name that --save gives.
mkdir kept
cp ink.csv kept/ink.csv
ln -s ink.csv kept/soft.csv
ln kept/ink.csv kept/hard.csv
ln -s ../ink.csv kept/outward.csv
for name in ink.csv soft.csv hard.csv; do
  expect_exit 2 "$PROGRAM" kept/ink.csv kept --save $name
  expect_text err "$name would overwrite the palette"
done
expect_exit 3 "$PROGRAM" ink.csv kept --save outward.csv
expect_exit 3 "$PROGRAM" kept/ink.csv kept/missing/.. --save ink.csv
test ! -e kept/ramps.png

for palette in ink.csv soft/ink.csv inside/ramps.png; do cmp $palette original.csv; done

printf 'name,curve,550\nInk,absorption,2\nInk,scattering,-1\n' > bad.csv
expect_exit 1 "$PROGRAM" bad.csv unmade
expect_text err 'bad.csv:3: scattering has to be from 0'
test ! -e unmade

expect_exit 0 "$PROGRAM" --help
expect_text out usage
