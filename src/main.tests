// These tests run the real main on a simulated machine. So do those in main_*.tests, which each
// take one topic, and share the helpers here.
import server/scenarios { CommandResult, run_command, write_file }

pub fn with_tool(scene: fn()) { scenarios.run(main, autostart: false, scene) }

// The files that these two write are still there for the test's later commands.
pub fn run_forward_on(mapping: Str, customer: Str) -> CommandResult {
  write_file("m.map", mapping)
  write_file("o.json", customer)
  run_command("forward m.map o.json")
}

pub fn run_backward_on(
  mapping: Str,
  customer: Str,
  edited: Str,
  moves: Str? = none,
  flags: Str = "",
) -> CommandResult {
  write_file("m.map", mapping)
  write_file("o.json", customer)
  write_file("e.json", edited)
  command = "backward m.map o.json e.json {flags}"
  some(lines) = moves else return run_command(command)
  write_file("moves.txt", lines)
  run_command("{command} --moves moves.txt")
}

pub fn failed(exit_code: u8, message: Str) -> CommandResult {
  CommandResult { exit_code, stderr: "shipmap: {message}\n" }
}

pub const id_map = "rename id -> ref"
pub const original = `{"id":"A1",  "note":"caf\u00e9"}`

const order_map = `
  rename order_no -> reference
  match boxes by id -> parcels by barcode { rename kg -> weight }
  nest ship_to -> consignee { rename contact -> name }
  `

const order = `{"order_no": "A-1", "boxes": [{"id": "B1", "kg": 5, "shelf": "A7"}, `
  + `{"id": "B2", "kg": 7, "shelf": "C2"}]}`

const b1_and_b2_swapped = `{"reference": "A-1", "parcels": `
  + `[{"barcode": "B2", "weight": 5}, {"barcode": "B1", "weight": 7}]}`

const swap_moves = `
  parcels[barcode="B1"] -> parcels[barcode="B2"]
  parcels[barcode="B2"] -> parcels[barcode="B1"]
  `

// What each direction prints.

test "forward prints the carrier's record, and what each piece did" with scenarios {
  with_tool(() => {
    stdout = "\{\n  \"ref\": \"A1\"\n}\n"
    expect run_forward_on(id_map, original)
      == CommandResult { stdout, stderr: "id -> ref, by rename (line 1)\n" }
    expect run_command("forward -q m.map o.json") == CommandResult { stdout }
  })
}

test "forward's report says which of a split's parts it didn't make" with scenarios {
  with_tool(() => {
    mapping = `
      split address on "," -> street, district, city, postcode
      split who on " " -> first, family
      split phone on " " -> area, number
      `
    expect run_forward_on(mapping, `{"address": "12 High St,", "who": "Ann Lee"}`)
      == CommandResult {
        stdout: `
          {
            "street": "12 High St",
            "district": "",
            "first": "Ann",
            "family": "Lee"
          }

          `,
        stderr: `
          address -> street + district, by split (line 1)
          address has too few parts, so there's no city + postcode, by split (line 1)
          who -> first + family, by split (line 2)
          phone is absent, so there's no area + number, by split (line 3)

          `,
      }
  })
}

test "backward prints the customer's record, and the pieces that handled each change"
    with scenarios {
  with_tool(() => {
    sent = run_forward_on(id_map, original).stdout
    expect run_backward_on(id_map, original, sent)
      == CommandResult { stdout: original, stderr: "No changes.\n" }

    expect run_backward_on(id_map, original, `{"ref": "B2"}`) == CommandResult {
      stdout: `{"id":"B2",  "note":"caf\u00e9"}`,
      stderr: `
        1 change for the customer:
          change id from "A1" to "B2"
            for ref, by rename (line 1)

        `,
    }
  })
}

test "an unedited record comes back byte for byte, however either file is written" with scenarios {
  with_tool(() => {
    mapping = `
      split who on " " -> first, family
      translate speed -> product { "ground" -> "STD", "economy" -> "STD" }
      `
    customer = "\u{feff} \{\"own\" :1.0E+2,\r\n\t"
      + `"who":"Ren\u00e9e Lee", "speed" : "economy"}`
      + "\r\n\r\n"
    edited = `{"product": "STD", "family": "Lee", "first": "Renée"}`
    expect run_backward_on(mapping, customer, edited)
      == CommandResult { stdout: customer, stderr: "No changes.\n" }
  })
}

// Edits that are refused, and files that can't be used.

test "a refusal prints no record, and has exit code 1" with scenarios {
  with_tool(() => {
    expect run_backward_on(id_map, original, `{"ref": "B2", "note": ""}`)
      == failed(1, "note is refused: no piece makes this field")
  })
}

test "parts that would split differently are refused" with scenarios {
  with_tool(() => {
    mapping = `split town on last ", " -> city, postcode`
    edited = `{"city": "Leeds", "postcode": "LS1, 4AP"}`
    reason = `"Leeds, LS1, 4AP" would split differently, as "Leeds, LS1" + "4AP"`
    expect run_backward_on(mapping, `{"town": "Leeds"}`, edited)
      == failed(1, "city + postcode is refused by split (line 1): {reason}")
  })
}

test "a field that would overwrite the customer's data is refused" with scenarios {
  with_tool(() => {
    mapping = "rename ref -> reference\nrename ship_to.zip -> postcode\n"
    customer = `{"ref": "A", "ship_to": "Ann Lee, Leeds"}`
    reason = "the customer's ship_to isn't a record, so it can't hold this"
    expect run_backward_on(mapping, customer, `{"reference": "A", "postcode": "LS1 4AP"}`)
      == failed(1, "postcode is refused by rename (line 2): {reason}")
  })
}

test "an original that doesn't fit the mapping is bad input, and not a refusal" with scenarios {
  with_tool(() => {
    mapping = `translate id -> ref { 1 -> 2 }`
    misfit = failed(2, `o.json: id doesn't fit translate (line 1): "A1" isn't in the table`)
    expect run_forward_on(mapping, original) == misfit
    expect run_backward_on(mapping, original, original) == misfit
  })
}

test "a file that can't be used is named, with exit code 2" with scenarios {
  with_tool(() => {
    write_file("m.map", id_map)
    write_file("o.json", original)
    expect run_command("forward m.map x") == failed(2, "x: no such file or folder")
    write_file("x", `{"id": }`)
    expect run_command("forward m.map x") == failed(2, "x:1:8: expected a JSON value")
    expect run_command("backward m.map x o.json") == failed(2, "x:1:8: expected a JSON value")
    expect run_command("backward m.map o.json x") == failed(2, "x:1:8: expected a JSON value")
    expect run_command("backward m.map o.json") is CommandResult { exit_code: 2, stdout: "", .. }
    write_file("x", "rename")
    expect run_command("forward x o.json") == failed(2, "x:1:7: expected a field's name")
    write_file("x", "rename a -> c\nrename b -> c")
    expect run_command("forward x o.json")
      == failed(2, "x:2: the carrier's c is already made on line 1")
  })
}

// Options.

test "a second --moves has exit code 2" with scenarios {
  with_tool(() => {
    expect run_backward_on(order_map, order, b1_and_b2_swapped, swap_moves).exit_code == 0
    write_file("more.txt", "# Nothing more today.\n")
    first = "--moves" + each(" ", "=") + "moves.txt"
    second = "--moves" + each("=", " ") + each("more.txt", "moves.txt")
    twice = failed(2, "--moves was given twice (see --help)")
    expect run_command("backward m.map o.json e.json {first} {second}") == twice
    expect run_command("backward {first} m.map o.json -q e.json {second}") == twice
  })
}

test "a flag may be repeated" with scenarios {
  with_tool(() => {
    stdout = run_backward_on(order_map, order, b1_and_b2_swapped, swap_moves).stdout
    flags = "--allow-replace --quiet --allow-replace --quiet -qq"
    expect run_command("-q backward m.map o.json e.json --moves moves.txt {flags}")
      == CommandResult { stdout }
  })
}

// Records that are empty, or too deep.

test "an original in which the mapping finds nothing has exit code 2, whatever the edit"
    with scenarios {
  with_tool(() => {
    (mapping, customer) = each(
      (order_map, `{"reference": "A-1", "parcels": [{"barcode": "B1", "weight": 5}]}`),
      (order_map, `{"orderNumber": "A-1", "ship_to": "Ann Lee, Leeds", "boxes": null}`),
      (order_map, `{}`),
      ("", `{"order_no": "A-1"}`),
    )
    misfit = failed(2, "o.json: the mapping finds nothing in this record")
    expect run_forward_on(mapping, customer) == misfit
    expect run_command("forward m.map o.json --quiet") == misfit

    edited = each(`{"reference": "A-1", "parcels": [{"barcode": "B1", "weight": 6}]}`, `{}`)
    expect run_backward_on(mapping, customer, edited) == misfit
  })
}

test "an empty edited record is refused, before any moves are checked" with scenarios {
  with_tool(() => {
    reason = "the edited record is empty, so the result couldn't go forward again"
    refused = failed(1, "the edit is refused: {reason}")
    empty = each(`{}`, " \{ }\n")
    moves = `parcels[barcode="B1"] -> parcels[barcode="B7"]`
    expect run_backward_on(order_map, order, empty, moves) == refused
    expect run_backward_on(order_map, order, empty, flags: each("", "--allow-replace")) == refused
  })
}

test "one field is enough, even an empty list or a null" with scenarios {
  with_tool(() => {
    (customer, field) =
      each((`{"boxes": []}`, `"parcels": []`), (`{"order_no": null}`, `"reference": null`))
    sent = run_forward_on(order_map, customer).stdout
    expect sent == "\{\n  {field}\n}\n"
    expect run_backward_on(order_map, order, sent, flags: "-q")
      == CommandResult { stdout: customer }
  })
}

test "forward prints no record that's too deep to be sent back" with scenarios {
  with_tool(() => {
    (opening, closing) = each(("[", "]"), (`{"a":`, "}"))
    middle = each("1", "[]", `{}`)
    deepest = `{"a":` + opening.repeat(998) + middle + closing.repeat(998) + "}"
    mapping = `nest -> x { rename a -> y }`
    sent = run_forward_on(mapping, deepest).stdout
    expect run_backward_on(mapping, deepest, sent, flags: "-q") == CommandResult { stdout: deepest }

    expect run_forward_on(`nest -> w { nest -> x { rename a -> y } }`, deepest)
      == failed(2, "o.json: the carrier's record would be nested more than 1000 levels deep")
  })
}

test "forward succeeds on the deepest correction that backward prints" with scenarios {
  with_tool(() => {
    deepest = "[".repeat(997) + each("1", "[]", `{}`) + "]".repeat(997)
    mapping = `nest -> w { nest -> x { rename id -> y } }`
    expect run_backward_on(mapping, original, `{"w": {"x": {"y": [` + deepest + "]}}}")
      is CommandResult { exit_code: 2, stdout: "", .. }

    corrected = run_backward_on(mapping, original, `{"w": {"x": {"y": ` + deepest + "}}}").stdout
    expect run_forward_on(mapping, corrected).exit_code == 0
  })
}

test "backward can correct an original that's too deep to go forward" with scenarios {
  with_tool(() => {
    mapping = "rename ref -> reference\nnest -> x \{ rename a -> y }\n"
    deep = "[".repeat(999) + "1" + "]".repeat(999)
    customer = `{"ref": "A", "a": ` + deep + `, "own": 1}`
    expect run_forward_on(mapping, customer)
      == failed(2, "o.json: the carrier's record would be nested more than 1000 levels deep")
    expect run_backward_on(mapping, customer, `{"reference": "A", "x": {"y": 2}}`)
      == CommandResult {
        stdout: `{"ref": "A", "a": 2, "own": 1}`,
        stderr: "1 change for the customer:\n  change a from {deep} to 2\n"
          + "    for x.y, by nest (line 2) > rename (line 2)\n",
      }
  })
}
