#!/bin/sh
# Tests the output and exit codes of the built program, $PROGRAM. It runs in an empty folder.
set -eu

# Runs a command, saves what it prints in the files out and err, and checks its exit code.
expect_exit() {
  expected_code=$1
  shift
  code=0
  "$@" > out 2> err || code=$?
  if [ "$code" != "$expected_code" ]; then
    echo "$*: expected exit code $expected_code, but got $code: $(cat err)"
    exit 1
  fi
}

expect_text() {
  grep -qF -- "$2" "$1" || { echo "expected '$2' in $1, but got: $(cat "$1")"; exit 1; }
}

cat > plan.json <<'END'
{
  "events": [{"name": "dance", "at": "20:00", "minutes": 180}],
  "contracts": [{
    "vendor": "band", "events": ["dance"], "base_price": 3000, "included_minutes": 170,
    "overtime": {"block_minutes": 30, "block_price": 200},
    "curfew_fees": [{"after": "23:20", "price": 250}], "hard_curfew": "00:00+1"
  }]
}
END

expect_exit 0 "$PROGRAM" bill plan.json
expect_text out 'Total: 3,200.00'

expect_exit 1 "$PROGRAM" bill - --delay dance=61 < plan.json
expect_text out 'Impossible'

expect_exit 0 "$PROGRAM" slack plan.json
expect_text out 'dance at 20:00: 20 min of free slack'

expect_exit 0 "$PROGRAM" late plan.json --delay dance=5 --now 21:00
expect_text out 'dance: 15 min to spare'

expect_exit 1 "$PROGRAM" late plan.json --length dance=241
expect_text out 'No cuts can make the day possible'

expect_exit 2 "$PROGRAM" bill missing
expect_text err 'no such file or folder'

# A bill that couldn't be written mustn't look like one that was.
expect_exit 3 sh -c '"$PROGRAM" bill plan.json > /dev/full'
expect_text err 'the output is incomplete'

expect_exit 0 "$PROGRAM" --help
expect_text out usage
