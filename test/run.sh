#!/bin/sh
# Tests the output and exit codes of the built program, $PROGRAM. It runs in an empty folder.
set -eu

# Runs a command, saves what it prints in the files out and err, and checks its exit code.
expect_exit() {
  expected_code=$1
  shift
  code=0
  "$@" > out 2> err || code=$?
  if [ "$code" != "$expected_code" ]; then
    echo "$*: expected exit code $expected_code, but got $code: $(cat err)"
    exit 1
  fi
}

expect_text() {
  grep -qF -- "$2" "$1" || { echo "expected '$2' in $1, but got: $(cat "$1")"; exit 1; }
}

printf '0 100 200\n2 102 202\n' > top
printf '4 104 204\n6 106 206\n' > bottom
printf '200 100 0\n202 102 2\n' > other
expect_exit 0 "$PROGRAM" top bottom
expect_text out 'No suspect joins.'

expect_exit 1 "$PROGRAM" top other
expect_text out 'Join 1 at y=2, between top and other'

expect_exit 2 "$PROGRAM" missing
expect_text err 'no such file or folder'

# A link to a picture outside the folder is an unconverted slice too.
mkdir ep
cp top ep/1.txt
ln -s ../bottom ep/2.png
expect_exit 2 "$PROGRAM" ep
expect_text err 'seams: ep/2.png: this looks like a slice'

# A repair doesn't follow a link at its folder's name, even one that leads nowhere.
ln -s nowhere link
expect_exit 2 "$PROGRAM" --repair link/ top bottom
expect_text err 'seams: link: already exists'
test ! -e nowhere

expect_exit 0 "$PROGRAM" --repair=mended top bottom
expect_text out '  002.pgm is bottom, whole'

# A link to a folder is refused too, though that folder can be used by its own name.
mkdir -p made/raw
cp top made/raw/1.txt
cp bottom made/raw/2.txt
ln -s made shortcut
for name in shortcut shortcut/; do
  expect_exit 2 "$PROGRAM" --repair "$name" made/raw
  expect_text err 'seams: shortcut: already exists'
done
test "$(ls -A made)" = raw

# A link that leads out of the repair's folder isn't followed.
ln -s ../top made/linked
expect_exit 2 "$PROGRAM" --repair made made/linked
expect_text err 'seams: made/linked: access is denied'

expect_exit 0 "$PROGRAM" --repair made made/raw
cmp made/001.pgm mended/001.pgm
cmp made/002.pgm mended/002.pgm

expect_exit 2 "$PROGRAM" --repair made other
expect_text err 'seams: made/001.pgm: already exists'
cmp made/001.pgm mended/001.pgm

expect_exit 0 "$PROGRAM" --help
expect_text out usage
expect_text out "FOLDER, which needn't be new"
