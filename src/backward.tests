import ./move_syntax
import ./reading { read_document }
import ./reports
import ./shipments
import ./syntax

// Returns the customer's corrected text, or the refusal.
fn merged(mapping: Str, original: Str, edited: Str) -> Text {
  correction = shipments.correct(
    syntax.parse(mapping),
    original,
    read_document(edited).record,
  ) catch Refusal(refusal) {
    return reports.refusal_line(refusal)
  }

  correction.text
}

fn report(mapping: Str, original: Str, edited: Str) -> Text {
  correction = shipments.correct(syntax.parse(mapping), original, read_document(edited).record)
  reports.change_lines(correction.changes).join("\n")
}

test "fields are changed, added and removed, and the rest is left as it was written" {
  mapping = `rename a -> w  nest b -> x { rename c -> y  rename d -> z }  rename e -> v`
  original = `{"e":"\u00e9", "a" : 1, "b": {"c": 2, "hidden": 1.0e0}}`
  edited = `{"x": {"z": [  3]}, "w": 1.0, "v": "é"}`
  expect merged(mapping, original, edited)
    == `{"e":"\u00e9", "a" : 1.0, "b": {"hidden": 1.0e0, "d": [3]}}`
  expect report(mapping, original, edited) == `
    3 changes for the customer:
      change a from 1 to 1.0
        for w, by rename (line 1)
      remove b.c, which was 2
        for x.y, by nest (line 1) > rename (line 1)
      add b.d as [3]
        for x.z, by nest (line 1) > rename (line 1)
    `
}

test "a nest is a record with something in it, or is absent" {
  mapping = `nest a -> x { rename b -> y }  rename c -> z`
  original = `{"a": {"b": 1, "hidden": 2}, "c": 0}`
  expect merged(mapping, original, `{"z": 0}`) == `{"a": {"hidden": 2}, "c": 0}`
  expect merged(mapping, original, `{"x": {}}`)
    == "x is refused by nest (line 1): an empty record is never made, so remove it altogether"
  expect merged(mapping, original, `{"x": null}`)
    == "x is refused by nest (line 1): it has to be a record"
  expect merged(mapping, original, `{"x": {"hidden": 3}}`)
    == "x.hidden is refused by nest (line 1): no piece makes this field"
}

test "a new field doesn't overwrite the customer's data" {
  mine = each(`"mine"`, `["mine"]`, `[{"b": 2}]`, "[]", `""`, "0", "false")
  edited = `{"x": 1, "y": 0}`
  expect merged("rename a.b -> x  rename d -> y", "\{\"a\": {mine}, \"d\": 0}", edited)
    == "x is refused by rename (line 1): the customer's a isn't a record, so it can't hold this"
  expect merged("rename a.b.c -> x  rename d -> y", "\{\"a\": \{\"b\": {mine}}, \"d\": 0}", edited)
    == "x is refused by rename (line 1): the customer's a.b isn't a record, so it can't hold this"
}

test "data on the way to an absent field is left alone" {
  mine = each(`"mine"`, `[{"b": 2}]`, `{}`, "null")
  expect merged("rename a.b -> x  rename c -> y", "\{\"a\": {mine}, \"c\": 0}", `{"y": 1}`)
    == "\{\"a\": {mine}, \"c\": 1}"
}

test "a correction that would be too deep to read is refused" {
  edited = `{"x":` + "[".repeat(1000) + "]".repeat(1000) + "}"
  expect read_document(merged("rename a -> x", `{"a": 0}`, edited)).record.fields.has("a")
  expect merged("rename a.b -> x", `{"a": {"b": 0}}`, edited)
    == "the edit is refused: the customer's record would be unreadable: "
      + "this is nested more than 1000 levels deep"
}

test "a shared code goes back to the original one, or else to the first in the table" {
  mapping = `rename b -> y  translate a -> x { "road" -> "STD", "rail" -> "STD", "air" -> "EXP" }`
  expect merged(mapping, `{"a": "rail"}`, `{"x": "STD", "y": 1}`) == `{"a": "rail", "b": 1}`
  expect merged(mapping, each(`{"a": "air"}`, `{"b": 1}`), `{"x": "STD"}`).contains(`"a": "road"`)
  expect merged(mapping, `{"a": "air", "b": 1}`, `{"y": 1}`) == `{"b": 1}`
  expect merged(mapping, `{"a": "air"}`, `{"x": "road"}`)
    == `x is refused by translate (line 1): "road" isn't one of the table's codes ["STD", "EXP"]`
}

const speed = `
  rename ref -> reference
  translate speed -> product { "ground" -> "STD", "next_day" -> "EXP", "economy" -> "STD", 3 -> "STD" }
  `

test "a code that's chosen for a changed or added field is reported with all the others" {
  (original, edited) = (`{"speed": "next_day", "own": 1}`, `{"product": "STD"}`)
  expect merged(speed, original, edited) == `{"speed": "ground", "own": 1}`
  expect report(speed, original, edited) == `
    1 change for the customer:
      change speed from "next_day" to "ground"
        for product, by translate (line 2)
        chose "ground" for speed, which could also be "economy", 3
    `

  (without, added) = (`{"ref": "A", "own": 1}`, `{"reference": "A", "product": "STD"}`)
  expect merged(speed, without, added) == `{"ref": "A", "own": 1, "speed": "ground"}`
  expect report(speed, without, added) == `
    1 change for the customer:
      add speed as "ground"
        for product, by translate (line 2)
        chose "ground" for speed, which could also be "economy", 3
    `
}

test "no choice is reported if one code fits, or the customer's code stays or is removed" {
  original = `{"ref": "A", "speed": ` + each(`"ground"`, `"economy"`, "3") + "}"
  edited = each(
    `{"reference": "A", "product": "EXP"}`,
    `{"reference": "B", "product": "STD"}`,
    `{"reference": "A"}`,
  )
  expect report(speed, original, edited).lines() is ["1 change for the customer:", _, _]
}

test "a code that's chosen deep inside an added parcel is named in full" {
  mapping = `
    match pallets by id -> units by sscc {
      match boxes by id -> parcels by barcode {
        translate kind -> type { "box" -> "BX", "carton" -> "BX", "tube" -> "TU" }
      }
    }
    `
  original = `{"pallets": [{"id": "P1", "dock": 4}]}`
  edited = `{"units": [{"sscc": "P1"}, {"sscc": "P2", "parcels": `
    + `[{"barcode": "B1", "type": "TU"}, {"barcode": "B2", "type": "BX"}]}]}`
  added = `{"id": "P2", "boxes": [{"id": "B1", "kind": "tube"}, {"id": "B2", "kind": "box"}]}`
  expect merged(mapping, original, edited)
    == `{"pallets": [{"id": "P1", "dock": 4}, ` + added + "]}"
  expect report(mapping, original, edited).replace(added, "ADDED") == `
    1 change for the customer:
      add to pallets the parcel ADDED
        for units, by match (line 1)
        chose "box" for pallets[id="P2"].boxes[id="B2"].kind, which could also be "carton"
    `
}

test "an added parcel's choices follow the mapping's order, and an inner list's" {
  mapping = `
    match a by id -> a by id {
      translate z -> z { 2 -> 0, 1 -> 0 }
      match b by id -> b by id { nest c -> c { translate d -> d { null -> 0, true -> 0 } } }
      translate e -> e { 3 -> 0, 5 -> 0, 4 -> 0 }
    }
    `
  edited = `
    {"a": [{"e": 0, "b": [{"id": 9, "c": {"d": 0}}, {"id": 8, "c": {"d": 0}}], "z": 0, "id": 7}]}
    `
  expect report(mapping, `{"a": []}`, edited).lines()[3..] == [
    "    chose 2 for a[id=7].z, which could also be 1",
    "    chose null for a[id=7].b[id=9].c.d, which could also be true",
    "    chose null for a[id=7].b[id=8].c.d, which could also be true",
    "    chose 3 for a[id=7].e, which could also be 5, 4",
  ]
}

const country = `rename b -> y  translate a -> x { "UK" -> "GB", 1 -> "one", else keep }`

test "under else keep, a code that the table doesn't have goes back as it is, with no choice" {
  code = each(`"IE"`, `"uk"`, `"1"`, "1.0", "true", "null")
  original = `{"h": 0, "b": 1` + each(`, "a": "UK"}`, `, "a": "FR"}`, "}")
  edited = "\{\"y\": 1, \"x\": {code}}"
  expect merged(country, original, edited) == "\{\"h\": 0, \"b\": 1, \"a\": {code}}"
  expect report(country, original, edited).lines()
    is ["1 change for the customer:", _, "    for x, by translate (line 1)"]
}

test "under else keep, a translation goes back by the table, unless the customer's code fits" {
  original = each(`{"h": 0, "b": 1, "a": "FR"}`, `{"h": 0, "b": 1}`)
  expect merged(country, original, `{"x": "GB", "y": 1}`) == `{"h": 0, "b": 1, "a": "UK"}`
  expect report(country, original, `{"x": "GB", "y": 1}`).lines().size == 3
  expect merged(country, `{"a": "G\u0042"}`, `{"x": "GB", "y": 1}`) == `{"a": "G\u0042", "b": 1}`
  expect merged(country, `{"a": "FR", "b": 1}`, `{"y": 1}`) == `{"b": 1}`
}

test "under else keep, a code that wouldn't map forward to itself is refused" {
  refused = "x is refused by translate (line 1): "
  original = each(`{"a": "UK"}`, `{"a": "FR"}`, `{"b": 1}`)
  expect merged(country, original, `{"x": "UK"}`)
    == refused + `"UK" can't go back as it is, since the table would translate it to "GB"`
  expect merged(country, original, `{"x": {}}`) == refused + `{} isn't a code`
}

test "under else keep, a code that's on both sides of the table is a translation" {
  mapping = `translate a -> x { 1 -> 2, 2 -> 1, 3 -> 3, 4 -> 5, 5 -> 6, else keep }`
  (edited, code) = each((1, 2), (2, 1), (3, 3), (5, 4), (6, 5))
  expect merged(mapping, `{"a": 0}`, "\{\"x\": {edited}}") == "\{\"a\": {code}}"
}

const town = `split town on ", " -> city, zip  rename b -> y`

test "edited parts are joined" {
  expect merged(town, `{"town": "Ely"}`, `{"zip": "CB7, UK", "city": "Ely"}`)
    == `{"town": "Ely, CB7, UK"}`
  expect merged(town, `{"town": "Ely, CB7"}`, `{"city": "Ely"}`) == `{"town": "Ely"}`
  expect merged(town, `{"town": "Ely, CB7", "b": 1}`, `{"y": 1}`) == `{"b": 1}`
  expect merged(town, `{"town": null, "b": 1}`, `{"city": "", "y": 1}`) == `{"town": "", "b": 1}`
  expect merged(town, `{"town": null, "b": 0}`, `{"y": 1}`) == `{"town": null, "b": 1}`
}

test "parts that wouldn't come back the same are refused" {
  refused = "city + zip is refused by split (line 1): "
  expect merged(town, `{"b": 1}`, `{"city": "Ely, Cambs", "zip": "CB7"}`)
    == refused + `"Ely, Cambs, CB7" would split differently, as "Ely" + "Cambs, CB7"`
  expect merged(town, `{"b": 1}`, `{"zip": "CB7"}`) == refused + "there can't be zip without city"
  expect merged(town, `{"b": 1}`, `{"city": "Ely", "zip": 7}`) == refused + "zip has to be text"

  // Neither part has the separator in it, but the join has an earlier one.
  expect merged(`split a on "--" -> city, zip`, `{"a": ""}`, `{"city": "a-", "zip": "b"}`)
    == refused + `"a---b" would split differently, as "a" + "-b"`
}

const boxes = `match boxes by id -> parcels by code { rename kg -> weight }`
const two_boxes = `{"boxes": [{"id":1,"kg":5,"bin":"A"}, { "bin": "B", "id": 2, "kg": 5 }]}`

test "reordered parcels keep their own hidden fields, and a new one has none" {
  edited = `{"parcels": [{"code": 3}, {"code": 2, "weight": 6}, {"code": 1, "weight": 5}]}`
  expect merged(boxes, two_boxes, edited)
    == `{"boxes": [{"id": 3}, { "bin": "B", "id": 2, "kg": 6 }, {"id":1,"kg":5,"bin":"A"}]}`
  expect report(boxes, two_boxes, edited) == `
    3 changes for the customer:
      add to boxes the parcel {"id": 3}
        for parcels, by match (line 1)
      change boxes[id=2].kg from 5 to 6
        for parcels[code=2].weight, by match (line 1) > rename (line 1)
      reorder boxes by id as 3, 2, 1
        for parcels, by match (line 1)
    `
}

test "a removed parcel is reported with its hidden fields" {
  expect report(boxes, two_boxes, `{"parcels": [{"code": 2, "weight": 5}]}`) == `
    1 change for the customer:
      remove from boxes the parcel {"id": 1, "kg": 5, "bin": "A"}
        for parcels, by match (line 1)
    `
}

test "a whole list can be emptied, removed or added" {
  expect merged(boxes, two_boxes, `{"parcels": []}`) == `{"boxes": []}`

  mapping = boxes + " rename b -> y"
  expect merged(mapping, two_boxes.replace("]", `], "b": 1`), `{"y": 1}`) == `{"b": 1}`
  expect merged(mapping, `{"boxes": null, "b": 1}`, `{"parcels": [{"code": 1}], "y": 1}`)
    == `{"boxes": [{"id": 1}], "b": 1}`
}

test "parcels that can't be told apart are refused" {
  refused = "parcels is refused by match (line 1): "
  expect merged(boxes, two_boxes, `{"parcels": null}`) == refused + "it isn't a list"
  expect merged(boxes, two_boxes, `{"parcels": [1]}`) == refused + "parcel 1 isn't a record"
  expect merged(boxes, two_boxes, `{"parcels": [{"code": 1}, {"code": null}]}`)
    == refused + "parcel 2 needs text or a number as its code"
  expect merged(boxes, two_boxes, each(`{"parcels": [{}]}`, `{"parcels": [{"code": [1]}]}`))
    == refused + "parcel 1 needs text or a number as its code"
  expect merged(boxes, two_boxes, `{"parcels": [{"code": 1}, {"code": 1}]}`)
    == refused + "two parcels have code 1"
}

test "a parcel can't lose its hidden fields by moving to another list" {
  mapping = `match a by id -> x by id {}  match b by id -> y by id {}`
  edited = each(`{"x": [], "y": [{"id": 1}]}`, `{"y": [{"id": 1}]}`)
  expect merged(mapping, `{"a": [{"id": 1, "hidden": true}]}`, edited)
    .starts_with("y is refused by match (line 1): one parcel is removed and another added")
}

test "a key can't be changed, or a parcel moved, in a list inside a parcel" {
  mapping = `match a by id -> x by id { match b by id -> y by id {} }`
  original = `{"a": [{"id": 1, "b": [{"id": 5, "hidden": true}]}, {"id": 2}]}`
  edited = each(
    `{"x": [{"id": 1, "y": [{"id": 6}]}, {"id": 2}]}`,
    `{"x": [{"id": 1, "y": [{"id": "5"}]}, {"id": 2}]}`,
    `{"x": [{"id": 1}, {"id": 2, "y": [{"id": 5}]}]}`,
    `{"x": [{"id": 2, "y": [{"id": 5}]}]}`,
    `{"x": [{"id": 1, "y": []}, {"id": 2}, {"id": 3, "y": [{"id": 5}]}]}`,
  )
  expect merged(mapping, original, edited).contains("one parcel is removed and another added")
}

test "an edit that leaves out a list needs no flag, and each parcel is reported whole" {
  mapping =
    "rename ref -> reference\nmatch boxes by id -> parcels by barcode \{ rename kg -> weight }"
  original = `{"ref": "A", "boxes": [{"id": "B1", "kg": 2, "shelf": "A7"}], "own": 1}`
  expect merged(mapping, original, `{"reference": "A"}`) == `{"ref": "A", "own": 1}`
  expect report(mapping, original, `{"reference": "A"}`) == `
    2 changes for the customer:
      remove from boxes the parcel {"id": "B1", "kg": 2, "shelf": "A7"}
        for parcels, by match (line 2)
      remove boxes, which was []
        for parcels, by match (line 2)
    `
}

test "swapping two keys is a reorder, and hidden fields follow the keys" {
  original = `{"boxes": [{"id": 1, "kg": 5, "bin": "A"}, {"id": 2, "kg": 6, "bin": "B"}]}`
  expect merged(
    boxes,
    original,
    `{"parcels": [{"code": 2, "weight": 5}, {"code": 1, "weight": 6}]}`,
  ) == `{"boxes": [{"id": 2, "kg": 5, "bin": "B"}, {"id": 1, "kg": 6, "bin": "A"}]}`
}

// Returns the report for pallets `a` with boxes `b`, without its count and its `for` lines.
fn instructions(original: Str, edited: Str, lines: [Text]) -> Text {
  mapping = syntax.parse(
    `match a by k -> a by k { match b by k -> b by k { translate c -> c { 1 -> 0, 2 -> 0 } } }`
  )
  (record, move_lines) = (read_document(edited).record, move_syntax.parse(lines.join("\n")))
  changes = shipments.correct(
    mapping,
    original,
    record,
    allow_replace: false,
    move_lines: move_lines,
  ).changes
  reports.change_lines(changes)[1..]
    .filter(line => not line.starts_with("    for "))
    .map(line => line[2..])
    .join("\n")
}

test "a box that keeps its key and follows its pallet gets no change, even if a line names it" {
  (original, edited) =
    (`{"a": [{"k": 1, "b": [{"k": 5}, {"k": 6}]}]}`, `{"a": [{"k": 2, "b": [{"k": 5}, {"k": 7}]}]}`)
  lines: List<Text> = [
    "a[k=1].b[k=5] -> a[k=2].b[k=5]",
    "a[k=1].b[k=6] -> a[k=2].b[k=7]",
    "a[k=1] -> a[k=2]",
  ]
  expect instructions(original, edited, lines) == `
    rekey a[k=1] as 2
    rekey a[k=1].b[k=6] as 7
    `
}

test "a parcel is removed before another takes its key" {
  expect instructions(`{"a": [{"k": 1}, {"k": 2}]}`, `{"a": [{"k": 2}]}`, ["a[k=1] -> a[k=2]"]) == `
    remove from a the parcel {"k": 2}
    rekey a[k=1] as 2
    `
}

test "a box moves after the list that it enters is added, and before the one that it leaves is removed" {
  original = `{"a": [{"k": 1, "b": [{"k": 5}]}, ` + each(`{"k": 2}`, `{"k": 2, "b": null}`) + "]}"
  edited = `{"a": [{"k": 1}, {"k": 2, "b": [{"k": 5}]}]}`
  expect instructions(original, edited, ["a[k=1].b[k=5] -> a[k=2].b[k=5]"]) == `
    add a[k=2].b as []
    move a[k=1].b[k=5] to a[k=2].b[k=5]
    remove a[k=1].b, which was []
    `
}

test "an added pallet has its new boxes and their choices, and a box that moves in has its own" {
  original = `{"a": [{"k": 1, "b": [{"k": 5}]}]}`
  edited = `{"a": [{"k": 1, "b": []}, {"k": 2, "b": [{"k": 5, "c": 0}, {"k": 6, "c": 0}]}]}`
  expect instructions(original, edited, ["a[k=1].b[k=5] -> a[k=2].b[k=5]"]) == `
    add to a the parcel {"k": 2, "b": [{"k": 6, "c": 1}]}
      chose 1 for a[k=2].b[k=6].c, which could also be 2
    move a[k=1].b[k=5] to a[k=2].b[k=5]
    add a[k=2].b[k=5].c as 1
      chose 1 for a[k=2].b[k=5].c, which could also be 2
    reorder a[k=2].b by k as 5, 6
    `
}
