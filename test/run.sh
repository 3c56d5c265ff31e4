#!/bin/sh
# Tests the output and exit codes of the built program, $PROGRAM. It runs in an empty folder.
set -eu

# Runs the program, saves what it prints in the file out, and checks its exit code. One that stalls
# exits with 124.
expect_exit() {
  expected_code=$1
  shift
  code=0
  timeout 30 "$PROGRAM" "$@" > out 2>&1 || code=$?
  if [ "$code" != "$expected_code" ]; then
    echo "$*: expected exit code $expected_code, but got $code: $(head out)"
    exit 1
  fi
}

expect_text() {
  grep -qF -- "$1" out || { echo "expected '$1', but got: $(head out)"; exit 1; }
}

expect_exit 0 --help
expect_text usage

expect_exit 2 list ... --board 3x3
expect_text 'at least one cell'

expect_exit 1 find xxxx./...xx
expect_text '6x6 board within it has none'
expect_text "doesn't mean that the builder wins"

expect_exit 3 find 8-in-a-row --board 12x18 --effort 1
expect_text Undecided

# The searches use random numbers, but the answer is the same on every run.
expect_exit 0 find 9-in-a-row --board 19x19
mv out first
expect_exit 0 find 9-in-a-row --board 19x19
cmp first out

# These are the largest sizes. A pairing for the largest board runs to gigabytes, so that's smaller.
expect_exit 1 find 8-in-a-row --board 32767x32767
expect_exit 3 find 32767-in-a-row
expect_exit 0 find xxx --board 32767x1
expect_exit 0 find 9-in-a-row --board 1000x1000
expect_text 'Found a pairing for the 1000x1000 board'
expect_exit 0 list 5-in-a-row --board 50x50
expect_text '8,832 winning placements'

# A line that's one cell too long for the board has no placements, so the game is drawn at once.
timeout 30 "$PROGRAM" play 4000-in-a-row --board 3999x3999 < /dev/null > out \
  || { echo "a game with no placements failed, or took too long"; exit 1; }
expect_text "It's a draw"

# Nor does a shape that doesn't fit slow the search for one that does.
expect_exit 0 find xxxxx 1001-in-a-row --board 1000x1000 --effort 100

# A few stones don't stall a large board.
expect_exit 0 find 9-in-a-row --board 3000x3000 --defender 2,2
expect_text 'Found a pairing for this position'
expect_exit 1 find 5-in-a-row --board 3000x3000 --defender 2,2
expect_exit 1 find 9-in-a-row --board 32767x32767 --builder 20000,20000

# A patch is fitted to thousands of the builder's stones, if the effort as a whole allows.
lattice=$(for x in $(seq 0 11 990); do seq -f "$x,%g" 0 11 990; done)
block=$(for _ in $(seq 20); do printf 'xxxxxxxxxxxxxxxxxxxx/'; done)
expect_exit 0 find "$block" --board 1000x1000 --effort 500 --builder "$lattice"

# The effort covers all the openings, however many there are and however long the shape is.
expect_exit 3 openings xxxx./...xx --board 100x100 --effort 100
expect_exit 3 openings 1000-in-a-row --board 1000x1000 --effort 1
expect_exit 0 openings 32767-in-a-row --board 1000x1000
expect_text 'the defender holds'
