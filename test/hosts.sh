#!/bin/sh
# Builds the library for C, and runs the C tests. It runs in the package's folder.
set -eu

stet build --lib c steno.stet -o dist/c

compile() {
  cc -O2 -Wall -Wextra -Werror -iquote dist/c "hosts/c/$1.c" dist/c/libsteno.a -pthread -o "dist/$1"
}

compile tests
dist/tests

compile long_hearing
dist/long_hearing

compile long_entry
dist/long_entry

compile transcribe

# expect STATUS STDOUT STDERR DICTIONARY... runs the transcript program on standard input.
expect() {
  wanted="$1|$2|$3"
  shift 3
  status=0
  output=$(dist/transcribe "$@" 2>dist/stderr) || status=$?
  got="$status|$output|$(cat dist/stderr)"
  [ "$got" = "$wanted" ] || { printf 'wanted: %s\n   got: %s\n' "$wanted" "$got" >&2; exit 1; }
}

expect 0 "THE CHAIR: You applied for a Special Use Permit on lot 12B?
MS. OKAFOR: Yes, and for rezoning. The lot was platted on Elm Street.
THE CHAIR: Do the porches fit in the TPHORT setback?" "" examples/zoning.json <examples/hearing.strokes

echo "SET final * PWABG" | expect 0 "Setback" "*: undoing the stroke would change final text" examples/zoning.json
echo "SET oops PWABG" | expect 1 "Setback" "oops: not a stroke" examples/zoning.json
echo "SET HROT oops *" | expect 1 "Set" "oops: not a stroke" examples/zoning.json
echo "WE PHRATD -T HROTS OPB 12 50 KPA EL -PL KPA STRAOET TPH -T 1-9 50S" |
  expect 0 "We platted the lots on 1250 Elm Street in the 1950s" "" examples/zoning.json
expect 0 "" "" examples/zoning.json </dev/null

echo '{"HROT": "parcel", "R-R": "{#Return}"}' >dist/job.json
echo "HROT/R-R" | expect 0 "Parcel R-R" \
  "dist/job.json: left out R-R: its translation has a command that isn't supported" \
  examples/zoning.json dist/job.json

echo '{"HROT": 7}' >dist/bad.json
expect 1 "" 'dist/bad.json: "HROT": must be a string' dist/bad.json </dev/null
