#!/bin/sh
# Runs the built program, $PROGRAM, with --fold on two snapshots of 100,000 objects. Each takes a few
# seconds. The time limit is there to catch one that takes minutes.
set -eu
. "$(dirname "$0")/heap.sh"

# Object i has the pointers `left` and `right`, which are the first two expressions of i and n. One
# outside 1 to n is null. Its key changes if the third is true. The variable `all` is an array of
# pointers to as many objects as the fourth says, and the last is how the printed line should end.
check() {
  write_heap 100000 "number(\"key\", step && $3); link(\"left\", $1); link(\"right\", $2)" steps=2 listed="$4"
  timeout 60 "$PROGRAM" in.json --fold --out pictures > out || { echo "$*: exit code $?"; exit 1; }
  test "$(tail -n 1 out)" = "step-002.svg: $5" || { echo "$*: got $(tail -n 1 out)"; exit 1; }
}

expect_small() {
  set -- $(head -n 1 pictures/step-002.svg | cut -d '"' -f 4,6 | tr '"' ' ')
  test "$1" -le 1600 && test "$2" -le 1000 || { echo "the picture is $1 by $2"; exit 1; }
}

check '0' 'i + 1' 'i == 50000' 0 'chain of 100000; 1 change; folded 99998 objects into 2 boxes'
expect_small

check '2 * i' '2 * i + 1' 'i == 700' 0 'tree of 100000; 1 change; folded 99998 objects into 4 boxes'
expect_small

check '0' '0' 'i == 50000' 100000 '1 change; folded 99998 objects into 2 boxes, 99998 items into 2 lines'
expect_small

# A fold has hundreds of arrows, and every change is still highlighted.
check '2 * i' '2 * i + 1' 'i > 99500' 0 'tree of 100000; 500 changes; folded 99499 objects into 2 boxes'
test "$(grep -c 'class="field changed"' pictures/step-002.svg)" = 500
test "$(grep -c '^<g class="arrow' pictures/step-002.svg)" = 503
