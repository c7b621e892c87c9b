#!/bin/sh
# Tests the output and exit codes of the built program, $PROGRAM. It runs in an empty folder.
set -eu

# Runs a command, saves what it prints in the files out and err, and checks its exit code.
expect_exit() {
  expected_code=$1
  shift
  code=0
  "$@" > out 2> err || code=$?
  if [ "$code" != "$expected_code" ]; then
    echo "$*: expected exit code $expected_code, but got $code: $(cat err)"
    exit 1
  fi
}

expect_text() {
  grep -qF -- "$2" "$1" || { echo "expected '$2' in $1, but got: $(cat "$1")"; exit 1; }
}

printf '0 100 200\n2 102 202\n' > top
printf '4 104 204\n6 106 206\n' > bottom
printf '200 100 0\n202 102 2\n' > other
expect_exit 0 "$PROGRAM" top bottom
expect_text out 'No suspect joins.'

expect_exit 1 "$PROGRAM" top other
expect_text out 'Join 1 at y=2, between top and other'

expect_exit 2 "$PROGRAM" missing
expect_text err 'no such file or folder'

# A link to a picture outside the folder is an unconverted slice too.
mkdir ep
cp top ep/1.txt
ln -s ../bottom ep/2.png
expect_exit 2 "$PROGRAM" ep
expect_text err 'seams: ep/2.png: this looks like a slice'

# A repair doesn't follow a link at its folder's name, even one that leads nowhere.
ln -s nowhere link
expect_exit 2 "$PROGRAM" --repair link/ top bottom
expect_text err 'seams: link: already exists'
test ! -e nowhere

expect_exit 0 "$PROGRAM" --repair=mended top bottom
expect_text out '  002.pgm is bottom, whole'

expect_exit 0 "$PROGRAM" --help
expect_text out usage
expect_text out "FOLDER, which needn't be new"
