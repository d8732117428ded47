#!/bin/sh
# Runs a very long record, and the deepest that's allowed, through the built program, $PROGRAM.
set -eu

# Prints a list of parcels. The arguments are its name, a parcel's format, and those of seq.
record() {
  name=$1 format=$2
  shift 2
  printf '{"%s": [\n' "$name"
  seq "$@" | awk -v format="$format" '{ printf "%s" format, (NR > 1 ? ",\n" : ""), $1, $1 }'
  printf '\n]}\n'
}

echo 'match boxes by id -> parcels by code { rename kg -> weight }' > long.map
record boxes '{"id": %d, "kg": 1, "bin": %d}' 1 100000 > long.json
record parcels '{"code": %d, "weight": 2}%.0s' 100000 -1 1 > edited.json
record boxes '{"id": %d, "kg": 2, "bin": %d}' 100000 -1 1 > expected.json
"$PROGRAM" forward -q long.map long.json > carrier.json
"$PROGRAM" backward -q long.map long.json carrier.json > merged.json
cmp long.json merged.json
"$PROGRAM" backward long.map long.json edited.json > merged.json 2> report
cmp expected.json merged.json
grep -q '^100,001 changes' report

# Every parcel is rekeyed, so each keeps its place and its bin.
seq 100000 | awk '{ printf "parcels[code=%d] -> parcels[code=%d]\n", $1, 100001 - $1 }' > moves.txt
"$PROGRAM" backward long.map long.json edited.json --moves moves.txt > merged.json 2> report
awk '/"id"/ { $2 = (100001 - $2) ","; $4 = "2," } 1' long.json | cmp - merged.json
grep -q '^200,000 changes' report

# Every parcel moves from a pallet that's removed to one that's added.
echo "match pallets by id -> units by sscc { $(cat long.map) }" > pallets.map
echo "{\"pallets\": [$(sed '1s/{/{"id": "P1", /' long.json)]}" > pallets.json
echo "{\"units\": [$(sed '1s/{/{"sscc": "P2", /' carrier.json)]}" > edited.json
seq 100000 | sed 's/.*/units[sscc="P1"].parcels[code=&] -> units[sscc="P2"].parcels[code=&]/' > moves.txt
"$PROGRAM" backward pallets.map pallets.json edited.json --moves moves.txt --allow-replace > merged.json 2> report
sed s/P1/P2/ pallets.json | tr -d ' \n' > expected.json
tr -d ' \n' < merged.json | cmp - expected.json
grep -q '^100,002 changes' report

# Under else keep, half of the codes are in a long table, and the other half pass through it.
table=$(seq 1 2 100000 | sed 's/.*/& -> -&/')
echo "match boxes by id -> parcels by code { translate from -> origin { $table else keep } }" > keep.map
record boxes '{"id": %d, "from": %d}' 1 100000 > codes.json
"$PROGRAM" forward -q keep.map codes.json > carrier.json
test "$(grep -c '"origin": -[0-9]*[13579]$' carrier.json)" = 50000
test "$(grep -c '"origin": [0-9]*[02468]$' carrier.json)" = 50000
sed '/"origin"/s/$/.5/' carrier.json > edited.json
"$PROGRAM" backward keep.map codes.json edited.json > merged.json 2> report
sed -E 's/([0-9]*[13579])\}/-\1}/; s/([0-9])\}/\1.5}/' codes.json | cmp - merged.json
grep -q '^100,000 changes' report

repeat() { awk -v text="$1" -v n="${2:-999}" 'BEGIN { for (i = 0; i < n; i++) printf "%s", text }'; }

echo "$(repeat 'nest a -> x {') rename b -> y $(repeat '}')" > deep.map
echo "$(repeat '{"a":') {\"b\": 1} $(repeat '}')" > deep.json
"$PROGRAM" forward -q deep.map deep.json > carrier.json
sed s/1/2/ carrier.json > edited.json
"$PROGRAM" backward -q deep.map deep.json edited.json > merged.json
sed s/1/2/ deep.json | cmp - merged.json

# The innermost parcel moves, and all those around it are replaced.
echo "$(repeat 'match a by k -> a by k {' 499) $(repeat '}' 499)" > deep.map
echo "{$(repeat '"a": [{' 499)\"h\": true$(repeat ', "k": 1}]' 499)}" > deep.json
"$PROGRAM" forward -q deep.map deep.json | tr 1 2 > edited.json
echo "$(repeat 'a[k=1].' 498)a[k=1] -> $(repeat 'a[k=2].' 498)a[k=2]" > moves.txt
"$PROGRAM" backward deep.map deep.json edited.json --moves moves.txt --allow-replace > merged.json 2> report
grep -qF '{"h": true, "k": 2}' merged.json
grep -q '^3 changes' report
