#!/bin/sh
# Tests the output and exit codes of the built program, $PROGRAM. It runs in an empty folder.
set -eu

# Runs a command, saves what it prints in the files out and err, and checks its exit code.
expect_exit() {
  expected_code=$1
  shift
  code=0
  "$@" > out 2> err || code=$?
  if [ "$code" != "$expected_code" ]; then
    echo "$*: expected exit code $expected_code, but got $code: $(cat err)"
    exit 1
  fi
}

expect_text() {
  grep -qF -- "$2" "$1" || { echo "expected '$2' in $1, but got: $(cat "$1")"; exit 1; }
}

cat > farm.json <<'END'
{"start": "2027-05-01 06:00", "days": 1,
 "sources": [{"name": "canal", "elevation_m": 2, "inflow_m3h": [10]}],
 "fields": [{"name": "a", "elevation_m": 1, "area_m2": 1000, "depth_mm": 40, "target_mm": 50,
             "overflow_mm": 100, "overflows_to": "drain", "loss_mm_per_day": [0]}],
 "gates": [{"name": "in", "from": "canal", "to": ["a"], "capacity_m3h": 10}],
 "treatments": [{"field": "a", "chemical": "molinate", "applied": "2027-05-01 06:00",
                 "hold_hours": 48}]}
END

expect_exit 0 "$PROGRAM" plan farm.json
expect_text out 'Every field meets its target.'

printf 'gate,open,close,flow_m3h\nin,2027-05-01 06:00,2027-05-01 13:00,\n' > flood.csv
expect_exit 1 "$PROGRAM" check farm.json flood.csv
expect_text out 'BROKEN: a (molinate) overflows 10 m3 into drain'

expect_exit 2 "$PROGRAM" check farm.json missing
expect_text err 'no such file or folder'

expect_exit 0 "$PROGRAM" --help
expect_text out usage
