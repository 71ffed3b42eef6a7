#!/bin/sh
# Runs the built program, $PROGRAM, on lists whose nodes after the first are replaced in every step.
# Each takes a few seconds. The time limit is there to catch one that takes minutes.
set -eu

# There are $1 steps, each of which replaces $2 nodes.
check() {
  awk -v steps="$1" -v n="$2" '
    BEGIN {
      printf "{\"snapshots\":["
      for (step = 0; step < steps; step++) {
        printf "%s{\"variables\":{\"p\":{\"ref\":0}},\"objects\":[", (step ? "," : "")
        for (i = 0; i <= n; i++) {
          printf "%s{\"id\":%d,\"fields\":{\"next\":{\"ref\":%s}}}\n", (i ? "," : ""), (i ? step * n + i : 0), (i < n ? step * n + i + 1 : "null")
        }
        printf "]}"
      }
      print "]}"
    }' > in.json
  rm -rf pictures
  timeout 60 "$PROGRAM" in.json --out pictures > out || { echo "$*: exit code $?"; exit 1; }

  # The variable and the first node have a corner each, and every other node has two.
  test "$(grep -h '^<rect class="body"' pictures/*.svg | cut -d ' ' -f 3,4 | sort -u | grep -c .)" = $((2 + 2 * $2))
}

check 3000 1
check 4 10000
