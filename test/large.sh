#!/bin/sh
# Plans a week for a large cooperative, with shared gates, holds and a dry spell, and checks the
# schedule, first without rain, then with it, and then with notches too. Set FIELDS or DAYS to try
# another size.
set -eu

# Its arguments are the rain on each of the last three days of a week, the freeboard, and any notch.
describe_farm() {
awk -v count="${FIELDS:-100}" -v days="${DAYS:-7}" -v rain="$1" -v freeboard="$2" -v notch="${3:-}" '
function comma(is_first) { return is_first ? "" : "," }
BEGIN {
  printf "{\"start\": \"2027-05-01 06:00\", \"days\": %d,\n", days
  printf "\"freeboard_mm\": %d, \"rain_mm_per_day\": [", freeboard
  for (day = 0; day < days; day++) printf "%s%d", comma(day == 0), day % 7 < 4 ? 0 : rain
  print "],"
  printf "\"sources\": [{\"name\": \"canal\", \"elevation_m\": 900, \"inflow_m3h\": ["
  for (day = 0; day < days; day++) printf "%s%d", comma(day == 0), count * (day % 7 < 4 ? 2 : 0.3)

  # Ten fields make a row of the hillside, and each overflows into the one below it.
  print "]}],\n\"fields\": ["
  for (at = 0; at < count; at++) {
    printf "%s{\"name\": \"f%d\", \"elevation_m\": %d,", comma(at == 0), at, 899 - int(at / 10)
    printf " \"area_m2\": %d, \"depth_mm\": %d,", 800 + at * 371 % 2000, 20 + at * 7 % 40
    printf " \"target_mm\": 50, \"overflow_mm\": 120, \"loss_mm_per_day\": [%d],", 5 + at % 4
    printf " \"overflows_to\": \"%s\"}\n", at + 10 < count ? "f" (at + 10) : "drain"
  }

  # Each pair of fields shares a gate from the row above.
  print "],\n\"gates\": ["
  for (at = 0; at + 1 < count; at += 2) {
    from = at < 10 ? "canal" : "f" (at - 10)
    printf "%s{\"name\": \"g%d\", \"from\": \"%s\",", comma(at == 0), at, from
    printf " \"to\": [\"f%d\", \"f%d\"],", at, at + 1
    if (notch) printf " \"notch_m3h\": %s,", notch
    printf " \"shares\": [%d, 1], \"capacity_m3h\": 400}\n", 1 + 2 * int((count - 1 - at) / 10)
  }

  print "],\n\"treatments\": ["
  for (at = 3; at < count; at += 13) {
    printf "%s{\"field\": \"f%d\", \"chemical\": \"molinate\",", comma(at == 3), at
    printf " \"applied\": \"2027-05-0%d 09:00\", \"hold_hours\": 72}\n", 1 + at % 6
  }
  print "]}"
}'
}

plan_and_check() {
  describe_farm "$@" > farm.json
  "$PROGRAM" plan farm.json --csv > gates.csv
  "$PROGRAM" check farm.json gates.csv > report
  grep -q 'No treated water leaves its field' report
  grep -q '^g0,' gates.csv
}

plan_and_check 0 0
plan_and_check 30 20
grep -q '+ rain' report

plan_and_check 30 20 2
awk -F, 'NR > 1 && $4 % 2 != 0 { print "not on a notch: " $0; exit 1 }' gates.csv
