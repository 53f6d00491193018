#!/bin/sh
# Tests the output and exit codes of the built program, $PROGRAM. It runs in an empty folder.
set -eu

# Runs a command, saves what it prints in the files out and err, and checks its exit code.
expect_exit() {
  expected_code=$1
  shift
  code=0
  "$@" > out 2> err || code=$?
  if [ "$code" != "$expected_code" ]; then
    echo "$*: expected exit code $expected_code, but got $code: $(cat err)"
    exit 1
  fi
}

expect_text() {
  grep -qF -- "$2" "$1" || { echo "expected '$2' in $1, but got: $(cat "$1")"; exit 1; }
}

cat > policy <<'END'
{"line": {"from": 0, "to": 999}, "line_speed": 100, "margin": 10, "recurrence_days": 30,
 "grades": [{"name": "slow", "speed": 40, "repair_days": 7}],
 "kinds": {"dip": {"tolerance": 2, "bands": {}, "growth": 1}},
 "cluster": {"count": 2, "within": 5}}
END
cat > records <<'END'
{"runs": [{"id": "R1", "time": "2020-01-01T01:00:00+01:00", "measures": ["dip"], "covered": [],
           "findings": [{"kind": "dip", "at": 500, "size": 1}]}]}
END
cat > expected <<'END'
488 to 512 m: 40 km/h
  D1 dip at 500 m is slow, and sets this speed
    repair by 2020-01-08T00:00:00Z (overdue)
    measure 498 to 502 m clean
END
expect_exit 0 "$PROGRAM" restrictions policy records
diff expected out

expect_exit 1 "$PROGRAM" restrictions policy records records
expect_text err 'the same id'

expect_exit 2 "$PROGRAM" restrictions policy missing
expect_text err 'no such file or folder'

# A report that was cut short could be taken for a line with fewer restrictions.
if [ -w /dev/full ]; then
  expect_exit 3 sh -c '"$PROGRAM" restrictions policy records > /dev/full'
  expect_text err 'the output is incomplete'
fi

expect_exit 0 "$PROGRAM" --help
expect_text out usage
