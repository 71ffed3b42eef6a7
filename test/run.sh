#!/bin/sh
# Tests the output and exit codes of the built program, $PROGRAM. It runs in an empty folder.
set -eu

# Runs a command, saves what it prints in the files out and err, and checks its exit code.
expect_exit() {
  expected_code=$1
  shift
  code=0
  "$@" > out 2> err || code=$?
  if [ "$code" != "$expected_code" ]; then
    echo "$*: expected exit code $expected_code, but got $code: $(cat err)"
    exit 1
  fi
}

expect_text() {
  grep -qF -- "$2" "$1" || { echo "expected '$2' in $1, but got: $(cat "$1")"; exit 1; }
}

examples=$(dirname "$0")/../examples

expect_exit 0 "$PROGRAM" "$examples/reverse.json" --out reverse
diff - out <<END
step-001.svg: chain of 4; 0 changes
step-002.svg: chain of 3; 4 changes
step-003.svg: 2 chains; 4 changes
step-004.svg: 2 chains; 4 changes, 2 unreachable
END
expect_text reverse/step-004.svg '</svg>'

expect_exit 0 "$PROGRAM" --out tree < "$examples/tree.json"
diff - out <<END
step-001.svg: tree of 7; 0 changes
step-002.svg: tree of 8; 2 changes, 1 new
step-003.svg: graph of 7; 2 changes, 1 unreachable
step-004.svg: tree of 6; 2 changes, 1 freed, 1 unreachable, 1 dangling
END

expect_exit 0 "$PROGRAM" "$examples/ring.json" -o ring
diff - out <<END
step-001.svg: ring of 5; 0 changes
step-002.svg: ring of 6; 3 changes, 1 new
step-003.svg: graph of 6; 2 changes
END

expect_exit 0 "$PROGRAM" "$examples/queue.json" --fold --out queue
diff - out <<END
step-001.svg: chain of 16; 0 changes; folded 12 objects into 2 boxes, 15 items into 2 lines
step-002.svg: 2 chains; 2 changes, 2 unreachable; folded 12 objects into 2 boxes, 15 items into 2 lines
END

expect_exit 2 "$PROGRAM" "$examples/queue.json" --fold --keep 'j 99' --out unknown
expect_text err 'j 99'
test ! -e unknown

echo '{"snapshots":[' > broken.json
expect_exit 1 "$PROGRAM" broken.json --out broken
test ! -e broken

expect_exit 2 "$PROGRAM" missing --out pictures
expect_text err 'no such file or folder'

expect_exit 0 "$PROGRAM" --help
expect_text out usage
