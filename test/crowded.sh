#!/bin/sh
# Runs the built program, $PROGRAM, on large structures whose arrows cross much of the picture. Each
# takes a few seconds. The time limit is there to catch one that takes minutes.
set -eu
. "$(dirname "$0")/heap.sh"

# Draws one snapshot of n nodes, whose pointers `a`, `b` and `c` are expressions of i and n. Object
# 0 is their owner, and a pointer outside 0 to n is null.
check() {
  write_heap "$1" "link(\"a\", $2); link(\"b\", $3); link(\"c\", $4)" owner=1
  timeout 60 "$PROGRAM" in.json --out pictures > out || { echo "$*: exit code $?"; exit 1; }
  echo "step-001.svg: $5 of $1; 0 changes" | diff - out
  test "$(grep -c '^<g class="arrow' pictures/step-001.svg)" = "$(grep -o '"ref"' in.json | grep -c .)"
}

check 30000 '2 * i' '2 * i + 1' '(i > 1 ? int(i / 2) : -1)' graph  # a tree with parent pointers
check 20000 'i + 1' '0' '-1' chain                                 # a list whose nodes know their owner
check 30000 'i + 1' 'i * i % 65521 % n + 1' '-1' graph                 # pointers to all over the picture

# A doubly linked list with one wrong `prev` has a picture of about the sound list's size.
check 5000 'i + 1' '(i > 1 ? i - 1 : -1)' '0' chain
sound=$(wc -c < pictures/step-001.svg)
check 5000 'i + 1' '(i == 6 ? 9 : i > 1 ? i - 1 : -1)' '0' graph
test "$(wc -c < pictures/step-001.svg)" -le $((sound * 11 / 10))
