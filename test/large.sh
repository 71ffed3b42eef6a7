#!/bin/sh
# Runs the built program, $PROGRAM, on structures that are far larger than a bug report's.
set -eu
. "$(dirname "$0")/heap.sh"

# Draws one snapshot of 30,000 nodes, whose `left` and `right` are the two expressions of i and n.
# A pointer outside 1 to n is null.
check() {
  write_heap 30000 "link(\"left\", $1); link(\"right\", $2)"
  "$PROGRAM" in.json --out pictures > out
  echo "step-001.svg: $3 of 30000; 0 changes" | diff - out
  test "$(grep -c '^<g class="object' pictures/step-001.svg)" = 30000

  # Each pointer has an arrow, and each box a corner of its own.
  test "$(grep -c '^<g class="arrow' pictures/step-001.svg)" = "$(grep -o '"ref"' in.json | grep -c .)"
  test "$(grep '^<rect class="body"' pictures/step-001.svg | cut -d ' ' -f 3,4 | sort -u | grep -c .)" = 30001
}

check '0' 'i + 1' chain
check '(i + n - 2) % n + 1' 'i % n + 1' ring
check '2 * i' '2 * i + 1' tree
check '(i == 1 ? n : 0)' '(i < n - 1 ? i + 1 : 0)' tree  # It's as deep as it can be.
check 'i + 2' 'i + 1' graph
