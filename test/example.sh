#!/bin/sh
# Runs the README's example through the built program, $PROGRAM.
set -eu
cp "$(dirname "$0")"/../examples/* .

"$PROGRAM" forward -q acme.map order.json > carrier.json
diff - carrier.json <<'END'
{
  "reference": "A-1042",
  "product": "STD",
  "consignee": {
    "name": "Ann Lee",
    "city": "Leeds"
  },
  "parcels": [
    {
      "barcode": "B1",
      "weight": 2.50
    },
    {
      "barcode": "B2",
      "weight": 410
    }
  ]
}
END

"$PROGRAM" backward -q acme.map order.json carrier.json > same.json
cmp order.json same.json

"$PROGRAM" forward acme.map order.json 2>&1 | grep -F ship_to.town > printed
diff - printed <<'END'
ship_to.town -> consignee.city, by nest (line 4) > split (line 6)
ship_to.town has too few parts, so there's no consignee.postcode, by nest (line 4) > split (line 6)
END

"$PROGRAM" backward acme.map order.json corrected.json > printed 2>&1
diff - printed <<'END'
{
  "order_no": "A-1042",
  "speed": "economy",
  "cost_center": 7710,
  "ship_to": { "contact": "Ann Lee", "town": "Leeds, LS1 4AP", "door_code": "4471" },
  "boxes": [
    { "box_id": "B2", "kg": 4.10, "shelf": "C2", "gift": true },
    { "box_id": "B1", "kg": 2.50, "shelf": "A7" }
  ]
}
3 changes for the customer:
  change ship_to.town from "Leeds" to "Leeds, LS1 4AP"
    for consignee.city + consignee.postcode, by nest (line 4) > split (line 6)
  change boxes[box_id="B2"].kg from 410 to 4.10
    for parcels[barcode="B2"].weight, by match (line 8) > rename (line 9)
  reorder boxes by box_id as "B2", "B1"
    for parcels, by match (line 8)
END

"$PROGRAM" backward acme.map order.json relabeled.json --moves moves.txt > printed 2>&1
grep -qF '{ "box_id": "B7", "kg": 2.50, "shelf": "A7" }' printed
grep -qF 'rekey boxes[box_id="B1"] as "B7"' printed

sed s/STD/SEA/ carrier.json > bad.json
code=0
"$PROGRAM" backward acme.map order.json bad.json > printed 2>&1 || code=$?
test "$code" = 1
diff - printed <<'END'
shipmap: product is refused by translate (line 3): "SEA" isn't one of the table's codes ["STD", "EXP"]
END

# The carrier's record doesn't pass for the original.
code=0
"$PROGRAM" backward acme.map carrier.json corrected.json > printed 2>&1 || code=$?
test "$code" = 2
echo 'shipmap: carrier.json: the mapping finds nothing in this record' | diff - printed

# Losing the record, or the report of its changes, has exit code 3.
if [ -w /dev/full ]; then
  code=0
  "$PROGRAM" backward acme.map order.json corrected.json > /dev/full 2> printed || code=$?
  test "$code" = 3
  grep -q '^shipmap: the output is incomplete' printed
  code=0
  "$PROGRAM" backward acme.map order.json corrected.json > printed 2> /dev/full || code=$?
  test "$code" = 3
fi

# So does a reader that leaves early. The record is too long for a pipe to hold.
awk 'BEGIN { printf "{\"order_no\": \""; for (i = 0; i < 1000000; i++) printf "long"; print "\"}" }' > long.json
{
  code=0
  "$PROGRAM" forward acme.map long.json 2> printed || code=$?
  echo "$code" > code
} | true
test "$(cat code)" = 3
grep -q '^shipmap: the output is incomplete' printed
