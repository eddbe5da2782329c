#!/bin/sh
# Tests the output and exit codes of the built program, $PROGRAM. It runs in an empty folder.
set -eu

# Runs a command, saves what it prints in the files out and err, and checks its exit code.
expect_exit() {
  expected_code=$1
  shift
  code=0
  "$@" > out 2> err || code=$?
  if [ "$code" != "$expected_code" ]; then
    echo "$*: expected exit code $expected_code, but got $code: $(cat err)"
    exit 1
  fi
}

expect_text() {
  grep -qF -- "$2" "$1" || { echo "expected '$2' in $1, but got: $(cat "$1")"; exit 1; }
}

example="$(dirname "$0")/../examples/outfits.json"
expect_exit 0 "$PROGRAM" "$example"
expect_text out 'Bounding boxes'
expect_text out 'trouser back, left'

expect_exit 0 "$PROGRAM" "$example" --format svg --tries 4
python3 -c 'import xml.dom.minidom as xml; assert len(xml.parse("out").getElementsByTagName("polygon")) == 60'

expect_exit 2 "$PROGRAM" missing
expect_text err 'no such file or folder'

if [ -w /dev/full ]; then
  expect_exit 3 sh -c '"$PROGRAM" "$0" --tries 1 > /dev/full' "$example"
  expect_text err 'the output is incomplete'
fi

# The pipe's reader is gone before the program starts.
expect_exit 3 python3 -c '
import os, subprocess, sys
reader, writer = os.pipe()
os.close(reader)
sys.exit(subprocess.call(sys.argv[1:], stdout=writer))' "$PROGRAM" "$example" --tries 1
expect_text err 'the output is incomplete'

# A warning that can't be written changes neither the plan nor the exit code.
cat > cuffs.json <<END
{
  "cloth": {"width_mm": 1500, "direction": "one_way"}, "margin_mm": 0,
  "table": {"length_mm": 6000, "end_mm": 20, "max_plies": 100},
  "pieces": [{
    "name": "cuff", "quantity": 100, "hand": "left_only", "grain": "lengthwise",
    "outline": [[0, 0], [250, 0], [250, 100], [0, 100]]
  }]
}
END
expect_exit 0 "$PROGRAM" cuffs.json
expect_text err 'nest: warning: lay 1'
mv out warned
expect_exit 0 python3 -c '
import os, subprocess, sys
reader, writer = os.pipe()
os.close(reader)
sys.exit(subprocess.call(sys.argv[1:], stderr=writer))' "$PROGRAM" cuffs.json
cmp out warned

expect_exit 0 "$PROGRAM" --help
expect_text out usage
