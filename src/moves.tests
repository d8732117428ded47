import ./move_syntax
import ./reading { read_document }
import ./shipments
import ./syntax

const mapping = `
  nest -> n { match a by id -> x by k { match b by id -> y by k {} } }  match c by id -> z by k {}
  rename d -> w
  `
const original = `
  {"a": [{"id": 1, "b": [{"id": 5}]}, {"id": 2, "b": [{"id": 5}]}], "c": [{"id": 1}], "d": [{"k": 1}]}
  `
const sent = `
  {"n": {"x": [{"k": 1, "y": [{"k": 5}]}, {"k": 2, "y": [{"k": 5}]}]}, "z": [{"k": 1}], "w": [{"k": 1}]}
  `

// Returns how `resolve` refuses these lines.
fn problem(lines: [Text]) -> Text {
  (customer, edited) = (read_document(original).record, read_document(sent).record)
  move_lines = move_syntax.parse(lines.join("\n"))
  _ = resolve(syntax.parse(mapping), customer, edited.fields, move_lines) catch BadMoveLine(e) {
    return "{e.number}: {e.reason}"
  }

  "none"
}

// Returns how a whole correction refuses these lines, when the record comes back as it was sent.
fn unedited_problem(lines: [Text]) -> Text {
  (unedited, move_lines) = (read_document(sent).record, move_syntax.parse(lines.join("\n")))
  _ = shipments.correct(
    syntax.parse(mapping),
    original,
    unedited,
    false,
    move_lines,
  ) catch BadMoveLine(e) {
    return "{e.number}: {e.reason}"
  }

  "none"
}

test "a name has to find a parcel, by the carrier's fields and its exact key" {
  wrong = each(
    "z[k=2]",
    "z[k=1.0]",
    `z[k="1"]`,
    "z[k=null]",
    "z[id=1]",
    "c[k=1]",
    "w[k=1]",
    "x[k=1]",
    "n.x.y[k=5]",
    "n.x[k=3].y[k=5]",
    "z[k=1]" + ".z[k=1]".repeat(5000),
  )
  expect problem(["# A comment", "{wrong} -> z[k=1]"])
    == "2: the name on the left finds no parcel in the record that forward makes"
  expect problem(["z[k=1] -> {wrong}"])
    == "1: the name on the right finds no parcel in the edited record"
}

test "a parcel can't be named twice on one side, however it's spelled" {
  expect problem(["n.x[k=1] -> n.x[k=1]", "", `n."x"[k=1] -> n.x[k=2]`])
    == "3: the parcel on the left is already named on line 1"
  expect problem(["n.x[k=1] -> n.x[k=2]", `n.x[k=2] -> n.x["\u006b"=2]`])
    == "2: the parcel on the right is already named on line 1"
  expect problem(["z[k=1] -> z[k=1]", "z[k=1] -> z[k=1]"]).starts_with("2: ")
}

test "both sides belong to one match, even if another is on the same line of the mapping" {
  expect problem(["n.x[k=1] -> " + each("z[k=1]", "n.x[k=1].y[k=5]")])
    == "1: the two parcels belong to different match pieces"
}

test "the earliest bad line is given" {
  expect problem(["n.x[k=1] -> n.x[k=9]", "n.x[k=1] -> n.x[k=2]", "z[k=9] -> z[k=1]"])
    .starts_with("1: ")
}

test "an unedited record is refused for the first line that would rekey or move a parcel" {
  refused = ": this would rekey or move a parcel, but the record is unedited"
  swap: List<Text> = ["n.x[k=1] -> n.x[k=2]", "n.x[k=2] -> n.x[k=1]"]
  in_place: List<Text> = ["n.x[k=1].y[k=5] -> n.x[k=1].y[k=5]"]
  across: List<Text> = ["n.x[k=1].y[k=5] -> n.x[k=2].y[k=5]"]
  expect problem(swap + across) == "none"
  expect unedited_problem(in_place + ["z[k=1] -> z[k=1]"]) == "none"
  expect unedited_problem(across) == "1{refused}"

  // Once its pallet is rekeyed, the box stays put by following it, and moves by keeping its name.
  expect unedited_problem(across + swap) == "2{refused}"
  expect unedited_problem(in_place + swap) == "1{refused}"
}
