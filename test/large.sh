#!/bin/sh
# Runs a very long record, and the deepest that's allowed, through the built program, $PROGRAM.
set -eu

# Prints a list of parcels. The arguments are its name, a parcel's format, and those of seq.
record() {
  name=$1 format=$2
  shift 2
  printf '{"%s": [\n' "$name"
  seq "$@" | awk -v format="$format" '{ printf "%s" format, (NR > 1 ? ",\n" : ""), $1, $1 }'
  printf '\n]}\n'
}

echo 'match boxes by id -> parcels by code { rename kg -> weight }' > long.map
record boxes '{"id": %d, "kg": 1, "bin": %d}' 1 100000 > long.json
record parcels '{"code": %d, "weight": 2}%.0s' 100000 -1 1 > edited.json
record boxes '{"id": %d, "kg": 2, "bin": %d}' 100000 -1 1 > expected.json
"$PROGRAM" forward -q long.map long.json > carrier.json
"$PROGRAM" backward -q long.map long.json carrier.json > merged.json
cmp long.json merged.json
"$PROGRAM" backward long.map long.json edited.json > merged.json 2> report
cmp expected.json merged.json
grep -q '^100,001 changes' report

repeat() { awk -v text="$1" 'BEGIN { for (i = 0; i < 999; i++) printf "%s", text }'; }

echo "$(repeat 'nest a -> x {') rename b -> y $(repeat '}')" > deep.map
echo "$(repeat '{"a":') {\"b\": 1} $(repeat '}')" > deep.json
"$PROGRAM" forward -q deep.map deep.json > carrier.json
sed s/1/2/ carrier.json > edited.json
"$PROGRAM" backward -q deep.map deep.json edited.json > merged.json
sed s/1/2/ deep.json | cmp - merged.json
