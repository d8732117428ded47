// These tests run the real main on a simulated machine.
import json
import server/scenarios { CommandResult, run_command, write_file }

const id_map = "rename id -> ref"
const original = `{"id":"A1",  "note":"caf\u00e9"}`

fn with_tool(scene: fn()) { scenarios.run(main, autostart: false, scene) }

// The files that these two write are still there for the test's later commands.
fn run_forward_on(mapping: Str, customer: Str) -> CommandResult {
  write_file("m.map", mapping)
  write_file("o.json", customer)
  run_command("forward m.map o.json")
}

fn run_backward_on(
  mapping: Str,
  customer: Str,
  edited: Str,
  moves: Str? = none,
  flags: Str = "",
) -> CommandResult {
  write_file("m.map", mapping)
  write_file("o.json", customer)
  write_file("e.json", edited)
  command = "backward m.map o.json e.json {flags}"
  some(lines) = moves else return run_command(command)
  write_file("moves.txt", lines)
  run_command("{command} --moves moves.txt")
}

fn failed(exit_code: u8, message: Str) -> CommandResult {
  CommandResult { exit_code, stderr: "shipmap: {message}\n" }
}

test "forward prints the carrier's record, and what each piece did" with scenarios {
  with_tool(() => {
    stdout = "\{\n  \"ref\": \"A1\"\n}\n"
    expect run_forward_on(id_map, original)
      == CommandResult { stdout, stderr: "id -> ref, by rename (line 1)\n" }
    expect run_command("forward -q m.map o.json") == CommandResult { stdout }
  })
}

test "a file that can't be used is named, with exit code 2" with scenarios {
  with_tool(() => {
    write_file("m.map", id_map)
    write_file("o.json", original)
    expect run_command("forward m.map x") == failed(2, "x: no such file or folder")
    write_file("x", `{"id": }`)
    expect run_command("forward m.map x") == failed(2, "x:1:8: expected a JSON value")
    expect run_command("backward m.map x o.json") == failed(2, "x:1:8: expected a JSON value")
    expect run_command("backward m.map o.json x") == failed(2, "x:1:8: expected a JSON value")
    expect run_command("backward m.map o.json") is CommandResult { exit_code: 2, stdout: "", .. }
    write_file("x", "rename")
    expect run_command("forward x o.json") == failed(2, "x:1:7: expected a field's name")
    write_file("x", "rename a -> c\nrename b -> c")
    expect run_command("forward x o.json")
      == failed(2, "x:2: the carrier's c is already made on line 1")
  })
}

test "backward prints the customer's record, and the pieces that handled each change"
    with scenarios {
  with_tool(() => {
    sent = run_forward_on(id_map, original).stdout
    expect run_backward_on(id_map, original, sent)
      == CommandResult { stdout: original, stderr: "No changes.\n" }

    expect run_backward_on(id_map, original, `{"ref": "B2"}`) == CommandResult {
      stdout: `{"id":"B2",  "note":"caf\u00e9"}`,
      stderr: `
        1 change for the customer:
          change id from "A1" to "B2"
            for ref, by rename (line 1)

        `,
    }
  })
}

test "a chosen code is accepted, and --quiet leaves its line out" with scenarios {
  with_tool(() => {
    mapping = `translate id -> ref { "B" -> 2, "A1" -> 1, "C" -> 2 }`
    stdout = `{"id":"B",  "note":"caf\u00e9"}`
    expect run_backward_on(mapping, original, `{"ref": 2}`, flags: "-q") == CommandResult { stdout }
    expect run_backward_on(mapping, original, `{"ref": 2}`) == CommandResult {
      stdout,
      stderr: `
        1 change for the customer:
          change id from "A1" to "B"
            for ref, by translate (line 1)
            chose "B" for id, which could also be "C"

        `,
    }
  })
}

test "a refusal prints no record, and has exit code 1" with scenarios {
  with_tool(() => {
    expect run_backward_on(id_map, original, `{"ref": "B2", "note": ""}`)
      == failed(1, "note is refused: no piece makes this field")
  })
}

test "an original that doesn't fit the mapping is bad input, and not a refusal" with scenarios {
  with_tool(() => {
    mapping = `translate id -> ref { 1 -> 2 }`
    misfit = failed(2, `o.json: id doesn't fit translate (line 1): "A1" isn't in the table`)
    expect run_forward_on(mapping, original) == misfit
    expect run_backward_on(mapping, original, original) == misfit
  })
}

test "what may be a changed key is refused without --allow-replace" with scenarios {
  with_tool(() => {
    mapping = `match a by id -> x by code {}`
    (customer, edited) = (`{"a": [{"id": 1, "hidden": true}]}`, `{"x": [{"code": 2}]}`)
    message =
      "x is refused by match (line 1): one parcel is removed and another added, so a changed "
        + "key would lose hidden fields. If they're different parcels, pass --allow-replace. "
        + "If they're the same, say so with --moves"
    expect run_backward_on(mapping, customer, edited) == failed(1, message)
    expect run_backward_on(mapping, customer, edited, flags: "--allow-replace -q")
      == CommandResult { stdout: `{"a": [{"id": 2}]}` }
  })
}

test "a value in the report is JSON, even if it has characters that a terminal would act on"
    with scenarios {
  with_tool(() => {
    value = `"é\u007f\u0085\u200f\u2028\u001b[0m\n"`
    expect run_backward_on(id_map, original, "\{\"ref\": {value}}").stderr.lines()[1]
      == "  change id from \"A1\" to {value}"
  })
}

test "forward prints no record that's too deep to be sent back" with scenarios {
  with_tool(() => {
    (opening, closing) = each(("[", "]"), (`{"a":`, "}"))
    middle = each("1", "[]", `{}`)
    deepest = `{"a":` + opening.repeat(998) + middle + closing.repeat(998) + "}"
    mapping = `nest -> x { rename a -> y }`
    sent = run_forward_on(mapping, deepest).stdout
    expect run_backward_on(mapping, deepest, sent, flags: "-q") == CommandResult { stdout: deepest }

    expect run_forward_on(`nest -> w { nest -> x { rename a -> y } }`, deepest)
      == failed(2, "o.json: the carrier's record would be nested more than 1000 levels deep")
  })
}

test "forward succeeds on the deepest correction that backward prints" with scenarios {
  with_tool(() => {
    deepest = "[".repeat(997) + each("1", "[]", `{}`) + "]".repeat(997)
    mapping = `nest -> w { nest -> x { rename id -> y } }`
    expect run_backward_on(mapping, original, `{"w": {"x": {"y": [` + deepest + "]}}}")
      is CommandResult { exit_code: 2, stdout: "", .. }

    corrected = run_backward_on(mapping, original, `{"w": {"x": {"y": ` + deepest + "}}}").stdout
    expect run_forward_on(mapping, corrected).exit_code == 0
  })
}

test "a value in a refusal is JSON too" with scenarios {
  with_tool(() => {
    mapping = `translate id -> ref { "A1" -> "EXP\u200f" }`
    message = `ref is refused by translate (line 1): "EXP" isn't one of the table's codes`
    expect run_backward_on(mapping, original, `{"ref": "EXP"}`)
      == failed(1, message + ` ["EXP\u200f"]`)
  })
}

test "whatever the message, a name or a value in it is JSON that's safe on a terminal" (
  first: u8,
  second: u8,
) with scenarios {
  // These cover the control characters, the line separators and the direction marks.
  odd = "-{Char(first)}{Char.of(0x2000 + u32(second)) else panic("it's a character")}"
  quoted = json.quote(odd)
  cases: List<(Text, Text, Text?)> = [
    (`rename ODD -> x  rename a -> y`, `{"a": 1}`, none),
    (`rename a -> x  rename b -> y`, `{"b": 1}`, `{"x": ODD}`),
    (`rename a -> x  rename b -> y`, `{"b": 1}`, `{ODD: 1}`),
    (`rename a -> x`, `{ODD: 1, ODD: 2}`, none),
    (`rename a -> ODD  rename b -> ODD`, `{}`, none),
    (`translate a -> x {}`, `{"a": ODD}`, none),
    (`translate a -> x {}  rename b -> y`, `{"b": 1}`, `{"x": ODD}`),
    (`translate a -> x { 1 -> 2, ODD -> 2 }  rename b -> y`, `{"b": 1}`, `{"x": 2}`),
    (`match a by id -> x by id {}`, `{"a": []}`, `{"x": [{"id": ODD}, {"id": ODD}]}`),
  ]
  with_tool(
    () => for (mapping, customer, edited) in cases {
      (mapping_text, customer_text) =
        (mapping.replace("ODD", quoted), customer.replace("ODD", quoted))
      message = match edited {
        none => run_forward_on(mapping_text, customer_text).stderr
        some(text) =>
          run_backward_on(mapping_text, customer_text, text.replace("ODD", quoted)).stderr
      }

      expect not message.char_list().any(c => c != '\n' and c.is_unsafe_to_print())
      var input = scan.new(message)
      _ = input.eat_until('"')
      expect reading.read_text(edit input) == odd
    }
  )
}

test "a comment in a mapping ends at a lone CR" with scenarios {
  with_tool(() => {
    mapping = "# Acme\rrename a -> x\rrename b -> y\r"
    expect run_forward_on(mapping, `{"a": 1, "b": 2}`) == CommandResult {
      stdout: "\{\n  \"x\": 1,\n  \"y\": 2\n}\n",
      stderr: "a -> x, by rename (line 2)\nb -> y, by rename (line 3)\n",
    }
  })
}

test "reports, refusals and errors count each of a mapping's mixed line endings once"
    with scenarios {
  with_tool(() => {
    mapping = "rename a -> x # the reference\r\n\rrename c -> z # the weight\rrename b -> y\n"
    (customer, edited) = (`{"a": 1, "b": 2, "own": true}`, `{"x": 1, "y": 5}`)
    expect run_backward_on(mapping, customer, edited) == CommandResult {
      stdout: `{"a": 1, "b": 5, "own": true}`,
      stderr: "1 change for the customer:\n  change b from 2 to 5\n    for y, by rename (line 4)\n",
    }

    expect run_backward_on("rename a -> x\n\r\r\ntranslate b -> y \{ 2 -> 3 }", customer, edited)
      == failed(1, "y is refused by translate (line 4): 5 isn't one of the table's codes [3]")

    expect run_forward_on("# Acme\r\nrename a -> x # the reference\r  bogus\r", customer)
      == failed(2, "m.map:3:3: expected a piece: rename, nest, translate, split or match")
  })
}

const boxes_map = `
  match boxes by id -> parcels by barcode {
    rename kg -> weight
    translate kind -> type { "box" -> "BX", "carton" -> "BX" }
  }
  `

const boxes = `{"boxes": [{"id": "B1", "kg": 2.50, "kind": "carton", "shelf": "A7"}, `
  + `{"id": "B2", "kg": 4, "shelf": "C2"}], "own": 1}`

const b1_is_b7 = `parcels[barcode="B1"] -> parcels[barcode="B7"]`

test "a rekeyed parcel keeps its place and its hidden fields, and gets its other edits"
    with scenarios {
  with_tool(() => {
    edited = `{"parcels": [{"barcode": "B7", "weight": 2.75, "type": "BX"}, `
      + `{"barcode": "B2", "weight": 4}]}`
    expect run_backward_on(boxes_map, boxes, edited, b1_is_b7) == CommandResult {
      stdout: boxes.replace(`"B1", "kg": 2.50`, `"B7", "kg": 2.75`),
      stderr: `
        2 changes for the customer:
          rekey boxes[id="B1"] as "B7"
            for parcels, by match (line 1)
          change boxes[id="B7"].kg from 2.50 to 2.75
            for parcels[barcode="B7"].weight, by match (line 1) > rename (line 2)

        `,
    }
  })
}

test "keys can be swapped, unless the record is unedited" with scenarios {
  with_tool(() => {
    swap = "# The labels were swapped.\rparcels[barcode=\"B1\"] -> parcels[barcode=\"B2\"]\r\n\n"
      + "parcels[barcode=\"B2\"] -> parcels[barcode=\"B1\"]\n"
    edited = `{"parcels": [{"barcode": "B2", "weight": 2.50, "type": "BX"}, `
      + `{"barcode": "B1", "weight": 4}]}`
    expect run_backward_on(boxes_map, boxes, edited, swap) == CommandResult {
      stdout: `{"boxes": [{"id": "B2", "kg": 2.50, "kind": "carton", "shelf": "A7"}, `
        + `{"id": "B1", "kg": 4, "shelf": "C2"}], "own": 1}`,
      stderr: `
        2 changes for the customer:
          rekey boxes[id="B1"] as "B2"
            for parcels, by match (line 1)
          rekey boxes[id="B2"] as "B1"
            for parcels, by match (line 1)

        `,
    }

    sent = run_forward_on(boxes_map, boxes).stdout
    expect run_backward_on(boxes_map, boxes, sent, swap)
      == failed(1, "moves.txt:2: this would rekey or move a parcel, but the record is unedited")
    expect run_backward_on(boxes_map, boxes, sent, b1_is_b7.replace("B7", "B1"))
      == CommandResult { stdout: boxes, stderr: "No changes.\n" }
  })
}

test "a parcel is new if a line has taken the original with its key" with scenarios {
  with_tool(() => {
    edited = `{"parcels": [{"barcode": "B7", "weight": 2.50, "type": "BX"}, `
      + `{"barcode": "B2", "weight": 4}, {"barcode": "B1", "weight": 9}]}`
    expect run_backward_on(boxes_map, boxes, edited, b1_is_b7) == CommandResult {
      stdout: boxes.replace("B1", "B7").replace("]", `, {"id": "B1", "kg": 9}]`),
      stderr: `
        2 changes for the customer:
          rekey boxes[id="B1"] as "B7"
            for parcels, by match (line 1)
          add to boxes the parcel {"id": "B1", "kg": 9}
            for parcels, by match (line 1)

        `,
    }
  })
}

test "a bad line of moves has exit code 1, and a file that can't be used has 2" with scenarios {
  with_tool(() => {
    edited = `{"parcels": [{"barcode": "B7", "weight": 1}, {"barcode": "B8", "weight": 1.50}, `
      + `{"barcode": "B2", "weight": 4}]}`
    twice = "{b1_is_b7}\n{b1_is_b7.replace("B7", "B8")}\n"
    expect run_backward_on(boxes_map, boxes, edited, twice)
      == failed(1, "moves.txt:2: the parcel on the left is already named on line 1")
    expect run_backward_on(boxes_map, boxes, edited.replace("B8", "B7"), b1_is_b7)
      == failed(1, `parcels is refused by match (line 1): two parcels have barcode "B7"`)
    expect run_backward_on(boxes_map, boxes, edited, twice + "parcels[barcode=B2]")
      == failed(2, "moves.txt:3:17: expected a JSON value")
    expect run_command("backward m.map o.json e.json --moves x")
      == failed(2, "x: no such file or folder")
  })
}

const pallets_map = `
  match pallets by id -> units by sscc {
    match boxes by id -> parcels by barcode { rename kg -> weight }
  }
  `

const p1_with_b1 = `{"id": "P1", "dock": 4, "boxes": [{"id": "B1", "kg": 2, "shelf": "A7"}]}`
const b2 = `{"id": "B2", "kg": 3, "shelf": "C2"}`
const b3 = `{"id": "B3", "kg": 4, "shelf": "D1"}`
const p2 = `{"id": "P2", "dock": 5, "boxes": [` + b3 + "]}"
const pallets = `{"pallets": [` + p1_with_b1.replace("]", ", {b2}]") + ", {p2}]}"

test "boxes follow a rekeyed pallet, and one that moves to it joins the end" with scenarios {
  with_tool(() => {
    edited =
      `{"units": [{"sscc": "P1", "parcels": [{"barcode": "B1", "weight": 2}]}, {"sscc": "P9", `
        + `"parcels": [{"barcode": "B2", "weight": 3}, {"barcode": "B3", "weight": 4}]}]}`
    moves = `
      units[sscc="P1"].parcels[barcode="B2"] -> units[sscc="P9"].parcels[barcode="B2"]
      units[sscc="P2"] -> units[sscc="P9"]
      `
    p9 = `{"id": "P9", "dock": 5, "boxes": ` + "[{b2}, {b3}]}"
    expect run_backward_on(pallets_map, pallets, edited, moves) == CommandResult {
      stdout: `{"pallets": ` + "[{p1_with_b1}, {p9}]}",
      stderr: `
        3 changes for the customer:
          rekey pallets[id="P2"] as "P9"
            for units, by match (line 1)
          move pallets[id="P1"].boxes[id="B2"] to pallets[id="P9"].boxes[id="B2"]
            for units[sscc="P9"].parcels, by match (line 1) > match (line 2)
          reorder pallets[id="P9"].boxes by id as "B2", "B3"
            for units[sscc="P9"].parcels, by match (line 1) > match (line 2)

        `,
    }
  })
}

test "a box leaves its pallet before that's removed, and isn't shown in it" with scenarios {
  with_tool(() => {
    edited = `{"units": [{"sscc": "P2", `
      + `"parcels": [{"barcode": "B3", "weight": 4}, {"barcode": "B2", "weight": 3}]}]}`
    moves = `units[sscc="P1"].parcels[barcode="B2"] -> units[sscc="P2"].parcels[barcode="B2"]`
    expect run_backward_on(pallets_map, pallets, edited, moves) == CommandResult {
      stdout: `{"pallets": [` + p2.replace("]", ", {b2}]") + "]}",
      stderr: `
        2 changes for the customer:
          move pallets[id="P1"].boxes[id="B2"] to pallets[id="P2"].boxes[id="B2"]
            for units[sscc="P2"].parcels, by match (line 1) > match (line 2)
          remove from pallets the parcel REMOVED
            for units, by match (line 1)

        `.replace("REMOVED", p1_with_b1),
    }
  })
}

test "a box enters a pallet after that's added, and its edits are changes of their own"
    with scenarios {
  with_tool(() => {
    edited = `{"units": [{"sscc": "P1", "parcels": [{"barcode": "B1", "weight": 2}]}, `
      + `{"sscc": "P2", "parcels": [{"barcode": "B3", "weight": 4}]}, `
      + `{"sscc": "P3", "parcels": [{"barcode": 77, "weight": 8}]}]}`
    moves = `units[sscc="P1"].parcels[barcode="B2"] -> units[sscc="P3"].parcels[barcode=77]`
    p3 = `{"id": "P3", "boxes": [{"id": 77, "kg": 8, "shelf": "C2"}]}`
    expect run_backward_on(pallets_map, pallets, edited, moves) == CommandResult {
      stdout: `{"pallets": ` + "[{p1_with_b1}, {p2}, {p3}]}",
      stderr: `
        3 changes for the customer:
          add to pallets the parcel {"id": "P3", "boxes": []}
            for units, by match (line 1)
          move pallets[id="P1"].boxes[id="B2"] to pallets[id="P3"].boxes[id=77]
            for units[sscc="P3"].parcels, by match (line 1) > match (line 2)
          change pallets[id="P3"].boxes[id=77].kg from 3 to 8
            for units[sscc="P3"].parcels[barcode=77].weight, by match (line 1) > match (line 2) > rename (line 2)

        `,
    }
  })
}

const lenient_map = `
  translate country -> destination { "UK" -> "GB", "EL" -> "GR", else keep }
  translate speed -> product {
    "ground" -> "STD"
    "economy" -> "STD"
    "next_day" -> "EXP"
    else keep  # The desk fixes the rest.
  }
  `

test "under else keep, an unlisted code reaches the carrier as it is" with scenarios {
  with_tool(() => {
    expect run_forward_on(lenient_map, `{"country": "UK", "speed": "Economy", "own": 1}`)
      == CommandResult {
        stdout: "\{\n  \"destination\": \"GB\",\n  \"product\": \"Economy\"\n}\n",
        stderr: `
          country -> destination, by translate (line 1)
          speed -> product, by translate (line 2)

          `,
      }

    mapping = `
      translate a -> w { 1 -> "one", else keep }
      translate b -> x { else keep }
      translate c -> y { "else" -> "E" else keep }
      translate d -> z { else keep }
      `
    expect run_forward_on(mapping, `{"a": 1.0, "b": null, "c": "else"}`) == CommandResult {
      stdout: "\{\n  \"w\": 1.0,\n  \"x\": null,\n  \"y\": \"E\"\n}\n",
      stderr: `
        a -> w, by translate (line 1)
        b -> x, by translate (line 2)
        c -> y, by translate (line 3)
        d is absent, so there's no z, by translate (line 4)

        `,
    }
  })
}

test "a record in place of a code, or an else keep that isn't last, has exit code 2"
    with scenarios {
  with_tool(() => {
    expect run_forward_on(lenient_map, `{"country": {"code": "FR"}, "speed": "ground"}`)
      == failed(2, `o.json: country doesn't fit translate (line 1): {"code": "FR"} isn't a code`)

    mapping = `
      rename ref -> reference
      translate country -> destination { else keep, "UK" -> "GB" }
      `
    expect run_forward_on(mapping, `{"country": "UK"}`)
      == failed(2, "m.map:2:47: expected }, since else keep comes last")
  })
}

test "under else keep, the desk can fix an unlisted code, or give one" with scenarios {
  with_tool(() => {
    expect run_backward_on(
      lenient_map,
      `{"country": "FR", "speed": "Economy", "own": 1}`,
      `{"destination": "FR", "product": "STD"}`,
    )
      == CommandResult {
        stdout: `{"country": "FR", "speed": "ground", "own": 1}`,
        stderr: `
          1 change for the customer:
            change speed from "Economy" to "ground"
              for product, by translate (line 2)
              chose "ground" for speed, which could also be "economy"

          `,
      }

    expect run_backward_on(
      lenient_map,
      `{"country": "UK", "speed": "economy", "own": 1}`,
      `{"destination": "IE", "product": "STD"}`,
    )
      == CommandResult {
        stdout: `{"country": "IE", "speed": "economy", "own": 1}`,
        stderr: `
          1 change for the customer:
            change country from "UK" to "IE"
              for destination, by translate (line 1)

          `,
      }
  })
}

test "under else keep, a list in place of a code is refused" with scenarios {
  with_tool(() => {
    expect run_backward_on(
      lenient_map,
      `{"country": "UK", "speed": "ground"}`,
      `{"destination": ["FR"], "product": "STD"}`,
    ) == failed(1, `destination is refused by translate (line 1): ["FR"] isn't a code`)
  })
}

test "else keep works in rekeyed and added parcels" with scenarios {
  with_tool(() => {
    mapping = `
      match boxes by id -> parcels by barcode {
        translate origin -> made_in { "UK" -> "GB", else keep, }
      }
      `
    customer =
      `{"boxes": [{"id": "B1", "origin": "CN", "shelf": "A7"}, ` + `{"id": "B2", "shelf": "C2"}]}`
    edited = `{"parcels": [{"barcode": "B7", "made_in": "CN"}, `
      + `{"barcode": "B2", "made_in": "DE"}, {"barcode": "B3", "made_in": "VN"}]}`
    expect run_backward_on(mapping, customer, edited, b1_is_b7) == CommandResult {
      stdout: `{"boxes": [{"id": "B7", "origin": "CN", "shelf": "A7"}, `
        + `{"id": "B2", "shelf": "C2", "origin": "DE"}, {"id": "B3", "origin": "VN"}]}`,
      stderr: `
        3 changes for the customer:
          rekey boxes[id="B1"] as "B7"
            for parcels, by match (line 1)
          add boxes[id="B2"].origin as "DE"
            for parcels[barcode="B2"].made_in, by match (line 1) > translate (line 2)
          add to boxes the parcel {"id": "B3", "origin": "VN"}
            for parcels, by match (line 1)

        `,
    }
  })
}

const order_map = `
  rename order_no -> reference
  match boxes by id -> parcels by barcode { rename kg -> weight }
  nest ship_to -> consignee { rename contact -> name }
  `

const order = `{"order_no": "A-1", "boxes": [{"id": "B1", "kg": 5, "shelf": "A7"}, `
  + `{"id": "B2", "kg": 7, "shelf": "C2"}]}`

test "an original in which the mapping finds nothing has exit code 2, whatever the edit"
    with scenarios {
  with_tool(() => {
    (mapping, customer) = each(
      (order_map, `{"reference": "A-1", "parcels": [{"barcode": "B1", "weight": 5}]}`),
      (order_map, `{"orderNumber": "A-1", "ship_to": "Ann Lee, Leeds", "boxes": null}`),
      (order_map, `{}`),
      ("", `{"order_no": "A-1"}`),
    )
    misfit = failed(2, "o.json: the mapping finds nothing in this record")
    expect run_forward_on(mapping, customer) == misfit
    expect run_command("forward m.map o.json --quiet") == misfit

    edited = each(`{"reference": "A-1", "parcels": [{"barcode": "B1", "weight": 6}]}`, `{}`)
    expect run_backward_on(mapping, customer, edited) == misfit
  })
}

test "an empty edited record is refused, before any moves are checked" with scenarios {
  with_tool(() => {
    reason = "the edited record is empty, so the result couldn't go forward again"
    refused = failed(1, "the edit is refused: {reason}")
    empty = each(`{}`, " \{ }\n")
    expect run_backward_on(order_map, order, empty, b1_is_b7) == refused
    expect run_backward_on(order_map, order, empty, flags: each("", "--allow-replace")) == refused
  })
}

test "one field is enough, even an empty list or a null" with scenarios {
  with_tool(() => {
    (customer, field) =
      each((`{"boxes": []}`, `"parcels": []`), (`{"order_no": null}`, `"reference": null`))
    sent = run_forward_on(order_map, customer).stdout
    expect sent == "\{\n  {field}\n}\n"
    expect run_backward_on(order_map, order, sent, flags: "-q")
      == CommandResult { stdout: customer }
  })
}

const b1_and_b2_swapped = `{"reference": "A-1", "parcels": `
  + `[{"barcode": "B2", "weight": 5}, {"barcode": "B1", "weight": 7}]}`

const swap_moves = `
  parcels[barcode="B1"] -> parcels[barcode="B2"]
  parcels[barcode="B2"] -> parcels[barcode="B1"]
  `

test "a second --moves has exit code 2" with scenarios {
  with_tool(() => {
    expect run_backward_on(order_map, order, b1_and_b2_swapped, swap_moves).exit_code == 0
    write_file("more.txt", "# Nothing more today.\n")
    first = "--moves" + each(" ", "=") + "moves.txt"
    second = "--moves" + each("=", " ") + each("more.txt", "moves.txt")
    twice = failed(2, "--moves was given twice (see --help)")
    expect run_command("backward m.map o.json e.json {first} {second}") == twice
    expect run_command("backward {first} m.map o.json -q e.json {second}") == twice
  })
}

test "a flag may be repeated" with scenarios {
  with_tool(() => {
    stdout = run_backward_on(order_map, order, b1_and_b2_swapped, swap_moves).stdout
    flags = "--allow-replace --quiet --allow-replace --quiet -qq"
    expect run_command("-q backward m.map o.json e.json --moves moves.txt {flags}")
      == CommandResult { stdout }
  })
}

test "forward's report says which of a split's parts it didn't make" with scenarios {
  with_tool(() => {
    mapping = `
      split address on "," -> street, district, city, postcode
      split who on " " -> first, family
      split phone on " " -> area, number
      `
    expect run_forward_on(mapping, `{"address": "12 High St,", "who": "Ann Lee"}`)
      == CommandResult {
        stdout: `
          {
            "street": "12 High St",
            "district": "",
            "first": "Ann",
            "family": "Lee"
          }

          `,
        stderr: `
          address -> street + district, by split (line 1)
          address has too few parts, so there's no city + postcode, by split (line 1)
          who -> first + family, by split (line 2)
          phone is absent, so there's no area + number, by split (line 3)

          `,
      }
  })
}

test "a change to an invisible character shows in the report, and the record isn't escaped"
    with scenarios {
  with_tool(() => {
    mapping = `match boxes by id -> parcels by barcode { rename zip -> postcode }`
    customer = `{"boxes": [{"id": "é|1", "zip": "LS1_4AP", "note": "side_door"}]}`
      .replace("|", "\u{200b}")
      .replace("_", "\u{a0}")
    edited = `{"parcels": [{"barcode": "é|1", "postcode": "LS1 4AP"}]}`.replace("|", "\u{200b}")
    expect run_backward_on(mapping, customer, edited) == CommandResult {
      stdout: customer.replace("LS1\u{a0}", "LS1 "),
      stderr: `
        1 change for the customer:
          change boxes[id="é\u200b1"].zip from "LS1\u00a04AP" to "LS1 4AP"
            for parcels[barcode="é\u200b1"].postcode, by match (line 1) > rename (line 1)

        `,
    }
  })
}

const invisible_ranges: List<(u32, u32)> = [
  (0xa0, 0xa0),
  (0xad, 0xad),
  (0x1680, 0x1680),
  (0x180e, 0x180e),
  (0x2000, 0x200d),
  (0x202f, 0x202f),
  (0x205f, 0x206f),
  (0x3000, 0x3000),
  (0xfeff, 0xfeff),
]

// Returns a word with every invisible character in it, and that word as a message has to show it.
// The direction marks among them are tested above, and in an argument, std escapes those its own
// way.
fn invisible_word() -> (Text, Text) {
  var word = "é", shown = "é"
  for (first, last) in invisible_ranges {
    for code in first..=last {
      if code is 0x2066..=0x2069 { continue }
      word.push_char(Char.of(code) else panic("it's a character"))
      shown.add("\\u{code.hex(4)}")
    }
  }

  (word, shown)
}

test "of all characters, just the invisible and the unsafe ones are escaped" {
  for code in u32(0)..=0x10ffff {
    c = Char.of(code) else continue
    is_invisible = invisible_ranges.any(((first, last)) => first <= code <= last)
    is_escaped = reports.printable(["{c}"]) != "{c}\n"
    expect is_escaped == (is_invisible or c.is_unsafe_to_print())
  }
}

test "every kind of message shows the invisible characters in a name, a key or a value"
    with scenarios {
  with_tool(() => {
    (word, shown) = invisible_word()
    mapping = each(
      `match "W" by "W" -> "W" by "W" { split b on " " -> y, "W2" }`,
      `rename a -> x  rename "W" -> y`,
      `rename a -> "W"  rename b -> "W"`,
      `translate "W" -> x {}`,
      `translate a -> "W" { 1 -> "W" }`,
    ).replace("W", word)
    customer = `{"a": 1, "W": [{"W": "W", "b": "W"}]}`.replace("W", word)
    edited = `{"W": [{"W": "W", "y": "W", "W2": "W"}]}`.replace("W", word)
    message =
      each(run_forward_on(mapping, customer), run_backward_on(mapping, customer, edited)).stderr
    expect message.contains(shown) and message.replace(shown, "").is_ascii()
  })
}

test "an error shows the invisible characters in an argument too" with scenarios {
  with_tool(() => {
    (word, shown) = invisible_word()
    write_file("m.map", id_map)
    write_file("empty{word}", `{}`)
    command = each("", "forward --", "forward m.map missing", "forward m.map empty")
    CommandResult { exit_code, stdout, stderr, .. } = run_command(command + word)
    expect exit_code == 2 and stdout == ""
    expect stderr.contains(shown) and stderr.replace(shown, "").is_ascii()
  })
}

test "a name with invisible characters can be copied from a report into a file of moves"
    with scenarios {
  with_tool(() => {
    (word, shown) = invisible_word()
    mapping = `nest -> "W" { match a by id -> "W" by "W" {} }`.replace("W", word)
    customer = `{"a": [{"id": "old\\W", "shelf": 7}]}`.replace("W", word)
    sent = run_forward_on(mapping, customer)
    expect sent.stdout.count(word) == 4

    after_arrow = sent.stderr.lines()[1].cut_text(" -> ").1 else panic("a parcel's key is made")
    name = after_arrow.cut(']').0 + "]"
    expect name.count(shown) == 4
    moves = "{name} -> {name.replace("old", "new")}"
    expect run_backward_on(mapping, customer, sent.stdout.replace("old", "new"), moves).stdout
      == customer.replace("old", "new")
  })
}

test "a # straight after an unquoted name has exit code 2, and any other begins a comment"
    with scenarios {
  with_tool(() => {
    unquoted = "rename order_no -> reference # Ours.\nrename po -> PO#\n"
    advice = "quote the name or put a space before the comment"
    expect run_forward_on(unquoted, `{"order_no": "A-1", "po": 77}`)
      == failed(2, "m.map:2:16: this # touches a field's name, so {advice}")

    quoted =
      "rename po -> \"PO#\"# Quoted.\nmatch boxes by id -> \"box#\" by barcode \{# None yet.\n"
        + "  rename kg -> weight\t# In kilos.\n}# The end.\n"
    expect run_forward_on(quoted, `{"boxes": [], "own": 1}`) == CommandResult {
      stdout: "\{\n  \"box#\": []\n}\n",
      stderr: `
        po is absent, so there's no "PO#", by rename (line 1)
        boxes -> "box#", by match (line 2)

        `,
    }
  })
}

test "an unedited record comes back byte for byte, however either file is written" with scenarios {
  with_tool(() => {
    mapping = `
      split who on " " -> first, family
      translate speed -> product { "ground" -> "STD", "economy" -> "STD" }
      `
    customer = "\u{feff} \{\"own\" :1.0E+2,\r\n\t"
      + `"who":"Ren\u00e9e Lee", "speed" : "economy"}`
      + "\r\n\r\n"
    edited = `{"product": "STD", "family": "Lee", "first": "Renée"}`
    expect run_backward_on(mapping, customer, edited)
      == CommandResult { stdout: customer, stderr: "No changes.\n" }
  })
}

test "parts that would split differently are refused" with scenarios {
  with_tool(() => {
    mapping = `split town on last ", " -> city, postcode`
    edited = `{"city": "Leeds", "postcode": "LS1, 4AP"}`
    reason = `"Leeds, LS1, 4AP" would split differently, as "Leeds, LS1" + "4AP"`
    expect run_backward_on(mapping, `{"town": "Leeds"}`, edited)
      == failed(1, "city + postcode is refused by split (line 1): {reason}")
  })
}

test "a field that would overwrite the customer's data is refused" with scenarios {
  with_tool(() => {
    mapping = "rename ref -> reference\nrename ship_to.zip -> postcode\n"
    customer = `{"ref": "A", "ship_to": "Ann Lee, Leeds"}`
    reason = "the customer's ship_to isn't a record, so it can't hold this"
    expect run_backward_on(mapping, customer, `{"reference": "A", "postcode": "LS1 4AP"}`)
      == failed(1, "postcode is refused by rename (line 2): {reason}")
  })
}

const weights_map = `match boxes by id -> parcels by barcode { rename kg -> weight }`

const two_boxes =
  `{"boxes": [{"id": "B1", "kg": 5, "shelf": "A7"}, {"id": "B2", "kg": 7, "shelf": "C2"}]}`

test "with --allow-replace, a changed key is a removal and an addition" with scenarios {
  with_tool(() => {
    edited = `{"parcels": [{"barcode": "B3", "weight": 5}, {"barcode": "B2", "weight": 7}]}`
    CommandResult { exit_code, stdout, stderr, .. } =
      run_backward_on(weights_map, two_boxes, edited)
    expect exit_code == 1 and stdout == ""
    expect stderr.contains(
      "parcels is refused by match (line 1): one parcel is removed and another"
    )

    expect run_backward_on(weights_map, two_boxes, edited, flags: "--allow-replace")
      == CommandResult {
        stdout: `{"boxes": [{"id": "B3", "kg": 5}, {"id": "B2", "kg": 7, "shelf": "C2"}]}`,
        stderr: `
          3 changes for the customer:
            remove from boxes the parcel {"id": "B1", "kg": 5, "shelf": "A7"}
              for parcels, by match (line 1)
            add to boxes the parcel {"id": "B3", "kg": 5}
              for parcels, by match (line 1)
            reorder boxes by id as "B3", "B2"
              for parcels, by match (line 1)

          `,
      }
  })
}

test "a box can be rekeyed and edited as it moves to a new pallet, which has a new box too"
    with scenarios {
  with_tool(() => {
    mapping = `
      match pallets by id -> units by sscc {
        match boxes by tag.id -> parcels by barcode {
          translate kind -> type { "box" -> "BX", "carton" -> "BX", "tube" -> "TU" }
        }
      }
      `
    customer = `{"pallets": [{"id": "P1", "dock": 4, `
      + `"boxes": [{"tag": {"id": "B1", "ink": "red"}, "kind": "tube"}]}]}`
    edited = `{"units": [{"sscc": "P1", "parcels": []}, {"sscc": "P2", `
      + `"parcels": [{"barcode": "B7", "type": "BX"}, {"barcode": "B2", "type": "BX"}]}]}`
    moves = `units[sscc="P1"].parcels[barcode="B1"] -> units[sscc="P2"].parcels[barcode="B7"]`
    expect run_backward_on(mapping, customer, edited, moves) == CommandResult {
      stdout: `{"pallets": [{"id": "P1", "dock": 4, "boxes": []}, {"id": "P2", "boxes": [`
        + `{"tag": {"id": "B7", "ink": "red"}, "kind": "box"}, `
        + `{"tag": {"id": "B2"}, "kind": "box"}]}]}`,
      stderr: `
        4 changes for the customer:
          add to pallets the parcel {"id": "P2", "boxes": [{"tag": {"id": "B2"}, "kind": "box"}]}
            for units, by match (line 1)
            chose "box" for pallets[id="P2"].boxes[tag.id="B2"].kind, which could also be "carton"
          move pallets[id="P1"].boxes[tag.id="B1"] to pallets[id="P2"].boxes[tag.id="B7"]
            for units[sscc="P2"].parcels, by match (line 1) > match (line 2)
          change pallets[id="P2"].boxes[tag.id="B7"].kind from "tube" to "box"
            for units[sscc="P2"].parcels[barcode="B7"].type, by match (line 1) > match (line 2) > translate (line 3)
            chose "box" for pallets[id="P2"].boxes[tag.id="B7"].kind, which could also be "carton"
          reorder pallets[id="P2"].boxes by tag.id as "B7", "B2"
            for units[sscc="P2"].parcels, by match (line 1) > match (line 2)

        `,
    }
  })
}

test "a bad line of moves is refused before an earlier one that would rekey an unedited record"
    with scenarios {
  with_tool(() => {
    unedited = `{"parcels": [{"barcode": "B1", "weight": 5}, {"barcode": "B2", "weight": 7}]}`
    moves = `
      parcels[barcode="B1"] -> parcels[barcode="B2"]
      parcels[barcode="B9"] -> parcels[barcode="B1"]
      `
    reason = "the name on the left finds no parcel in the record that forward makes"
    expect run_backward_on(weights_map, two_boxes, unedited, moves)
      == failed(1, "moves.txt:2: {reason}")
  })
}

test "backward can correct an original that's too deep to go forward" with scenarios {
  with_tool(() => {
    mapping = "rename ref -> reference\nnest -> x \{ rename a -> y }\n"
    deep = "[".repeat(999) + "1" + "]".repeat(999)
    customer = `{"ref": "A", "a": ` + deep + `, "own": 1}`
    expect run_forward_on(mapping, customer)
      == failed(2, "o.json: the carrier's record would be nested more than 1000 levels deep")
    expect run_backward_on(mapping, customer, `{"reference": "A", "x": {"y": 2}}`)
      == CommandResult {
        stdout: `{"ref": "A", "a": 2, "own": 1}`,
        stderr: "1 change for the customer:\n  change a from {deep} to 2\n"
          + "    for x.y, by nest (line 2) > rename (line 2)\n",
      }
  })
}
