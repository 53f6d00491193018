#!/bin/sh
# Runs a million findings, 25,000 repairs and 100,000 clamps through each report of the built
# program, $PROGRAM.
set -eu

cat > policy <<'END'
{"line": {"from": 0, "to": 2000000}, "line_speed": 100, "margin": 10, "recurrence_days": 30,
 "grades": [{"name": "slow", "speed": 40, "repair_days": 7}],
 "kinds": {"dip": {"tolerance": 4, "bands": {}, "growth": 1}},
 "cluster": {"count": 2, "within": 5}}
END

# There's a fault every 40 m. Every other one is repaired on the 20th, before the last run.
awk 'BEGIN {
  faults = 50000
  printf "{\"runs\": ["
  for (day = 1; day <= 21; day++) {
    printf "%s{\"id\": \"R%d\", \"time\": \"2020-01-%02dT00:00:00Z\",", (day > 1 ? "," : ""), day, day
    printf "\"measures\": [\"dip\"], \"covered\": [{\"from\": 0, \"to\": 2000000}], \"findings\": ["
    for (fault = 0; fault < faults; fault += (day == 21 ? 2 : 1)) {
      at = fault * 40 + (fault + day) % 5
      printf "%s{\"kind\": \"dip\", \"at\": %d, \"size\": 1}\n", (fault ? "," : ""), at
    }
    printf "]}"
  }
  printf "], \"repairs\": ["
  for (fault = 1; fault < faults; fault += 2) {
    printf "%s{\"id\": \"W%d\", \"time\": \"2020-01-20T12:00:00Z\",", (fault > 1 ? "," : ""), fault
    printf "\"kind\": \"dip\", \"stretch\": {\"from\": %d, \"to\": %d}}\n", fault * 40, fault * 40
  }
  print "]}"
}' > records

inputs='policy records'
expect_lines() {
  "$PROGRAM" "$1" $inputs > out 2> warnings || { tail -n 1 warnings; exit 1; }
  count=$(grep -c -- "$2" out)
  [ "$count" = "$3" ] || { echo "$1: expected $3 lines with '$2', but got $count"; exit 1; }
}

expect_lines speeds ' 40$' 25000
expect_lines restrictions '40 km/h' 25000
expect_lines work 'repair by' 25000
expect_lines history 'found at' 1025000

# These faults are too far apart to compete, so weighing their sizes changes nothing.
mv out by_distance
sed 's/"growth": 1/&, "size_per_meter": 0.5/' policy > weighted
"$PROGRAM" history weighted records | cmp - by_distance

# Each restriction is at most 29 m long, and the gaps are about 50 m. So with 30, every restriction is
# passed over, and with 100, the line becomes one stretch.
inputs='policy records --shortest 30'
expect_lines speeds ' 40$' 25000
inputs='policy records --shortest 100'
expect_lines speeds '^ *0  *2000000  *40$' 1

# Every fault is clamped on the 10th and on the 21st, by when half of them have cleared.
sed -e 's/"growth": 1/&, "clamp": {"days": 2, "speeds": {"slow": 60}}/' \
  -e 's/"repair_days": 7/"repair_days": 30/' policy > clamping
awk 'BEGIN {
  printf "{\"clamps\": ["
  for (day = 10; day <= 21; day += 11) {
    for (fault = 0; fault < 50000; fault++) {
      printf "%s{\"id\": \"C%d-%d\",", (day > 10 || fault ? "," : ""), day, fault
      printf "\"time\": \"2020-01-%dT00:00:00Z\", \"kind\": \"dip\", \"at\": %d}\n", day, fault * 40
    }
  }
  print "]}"
}' > clamps

inputs='clamping records clamps --as-of 2020-01-22T00:00:00Z'
expect_lines speeds ' 60$' 25000
expect_lines restrictions 'clamped for 60 km/h' 25000
expect_lines work 'clamped for 60 km/h' 25000
expect_lines history 'clamped until' 75000
expect_lines clamps 'until 2020-01-23T00:00:00Z, then 40 km/h' 25000
[ "$(grep -c 'no dip to clamp' warnings)" = 25000 ] || { echo 'expected 25000 warnings'; exit 1; }

# With more days, the first clamps still hold when half of the faults are repaired.
sed 's/"days": 2,/"days": 20,/' clamping > lasting
inputs='lasting records clamps --as-of 2020-01-20T18:00:00Z'
expect_lines clamps "60 km/h until it's measured" 25000
