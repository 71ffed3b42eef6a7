#!/bin/sh
# Runs the built program, $PROGRAM, on a list of 100,000 nodes, and then frees many of them at once.
# Each takes a few seconds. The time limit is there to catch one that takes minutes.
set -eu

# The second snapshot keeps one node in every $1, and links those. $2 is how many that frees, and $3
# what the printed line says before that count. The rest are options.
check() {
  awk -v gap="$1" '
    function list(stride) {
      printf "{\"variables\":{\"p\":{\"ref\":0}},\"objects\":["
      for (i = 0; i < n; i += stride) {
        printf "%s{\"id\":%d,\"fields\":{\"next\":{\"ref\":%s}}}\n", (i ? "," : ""), i, (i + stride < n ? i + stride : "null")
      }
      printf "]}"
    }
    BEGIN { n = 100000; printf "{\"snapshots\":["; list(1); printf ","; list(gap); print "]}" }' > in.json
  freed=$2
  words=$3
  shift 3
  timeout 60 "$PROGRAM" in.json --out pictures "$@" > out || { echo "$words: exit code $?"; exit 1; }
  test "$(tail -n 1 out)" = "step-002.svg: $words, $freed freed" || { cat out; exit 1; }
  test "$(grep -c '^<g class="object freed"' pictures/step-002.svg)" = "$freed"
  test "$(grep -c '^<g class="arrow' pictures/step-002.svg)" = $((100000 - freed))

  # Every box is still where it stood.
  grep '^<rect class="body"' pictures/step-001.svg | sort > before
  grep '^<rect class="body"' pictures/step-002.svg | sort | cmp - before
}

check 2 50000 'chain of 50000; 50,000 changes'
check 100000 99999 '1 change' --fold
