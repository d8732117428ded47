// Tests of the command on parcels that are replaced, rekeyed or moved.
import server/scenarios { CommandResult, run_command }
import ./main { failed, run_backward_on, run_forward_on, with_tool }

const weights_map = `match boxes by id -> parcels by barcode { rename kg -> weight }`

const two_boxes =
  `{"boxes": [{"id": "B1", "kg": 5, "shelf": "A7"}, {"id": "B2", "kg": 7, "shelf": "C2"}]}`

const boxes_map = `
  match boxes by id -> parcels by barcode {
    rename kg -> weight
    translate kind -> type { "box" -> "BX", "carton" -> "BX" }
  }
  `

const boxes = `{"boxes": [{"id": "B1", "kg": 2.50, "kind": "carton", "shelf": "A7"}, `
  + `{"id": "B2", "kg": 4, "shelf": "C2"}], "own": 1}`

const b1_is_b7 = `parcels[barcode="B1"] -> parcels[barcode="B7"]`

const pallets_map = `
  match pallets by id -> units by sscc {
    match boxes by id -> parcels by barcode { rename kg -> weight }
  }
  `

const p1_with_b1 = `{"id": "P1", "dock": 4, "boxes": [{"id": "B1", "kg": 2, "shelf": "A7"}]}`
const b2 = `{"id": "B2", "kg": 3, "shelf": "C2"}`
const b3 = `{"id": "B3", "kg": 4, "shelf": "D1"}`
const p2 = `{"id": "P2", "dock": 5, "boxes": [` + b3 + "]}"
const pallets = `{"pallets": [` + p1_with_b1.replace("]", ", {b2}]") + ", {p2}]}"

// A changed key, with no file of moves.

test "what may be a changed key is refused without --allow-replace" with scenarios {
  with_tool(() => {
    mapping = `match a by id -> x by code {}`
    (customer, edited) = (`{"a": [{"id": 1, "hidden": true}]}`, `{"x": [{"code": 2}]}`)
    message =
      "x is refused by match (line 1): one parcel is removed and another added, so a changed "
        + "key would lose hidden fields. If they're different parcels, pass --allow-replace. "
        + "If they're the same, say so with --moves"
    expect run_backward_on(mapping, customer, edited) == failed(1, message)
    expect run_backward_on(mapping, customer, edited, flags: "--allow-replace -q")
      == CommandResult { stdout: `{"a": [{"id": 2}]}` }
  })
}

test "with --allow-replace, a changed key is a removal and an addition" with scenarios {
  with_tool(() => {
    edited = `{"parcels": [{"barcode": "B3", "weight": 5}, {"barcode": "B2", "weight": 7}]}`
    CommandResult { exit_code, stdout, stderr, .. } =
      run_backward_on(weights_map, two_boxes, edited)
    expect exit_code == 1 and stdout == ""
    expect stderr.contains(
      "parcels is refused by match (line 1): one parcel is removed and another"
    )

    expect run_backward_on(weights_map, two_boxes, edited, flags: "--allow-replace")
      == CommandResult {
        stdout: `{"boxes": [{"id": "B3", "kg": 5}, {"id": "B2", "kg": 7, "shelf": "C2"}]}`,
        stderr: `
          3 changes for the customer:
            remove from boxes the parcel {"id": "B1", "kg": 5, "shelf": "A7"}
              for parcels, by match (line 1)
            add to boxes the parcel {"id": "B3", "kg": 5}
              for parcels, by match (line 1)
            reorder boxes by id as "B3", "B2"
              for parcels, by match (line 1)

          `,
      }
  })
}

// Rekeys.

test "a rekeyed parcel keeps its place and its hidden fields, and gets its other edits"
    with scenarios {
  with_tool(() => {
    edited = `{"parcels": [{"barcode": "B7", "weight": 2.75, "type": "BX"}, `
      + `{"barcode": "B2", "weight": 4}]}`
    expect run_backward_on(boxes_map, boxes, edited, b1_is_b7) == CommandResult {
      stdout: boxes.replace(`"B1", "kg": 2.50`, `"B7", "kg": 2.75`),
      stderr: `
        2 changes for the customer:
          rekey boxes[id="B1"] as "B7"
            for parcels, by match (line 1)
          change boxes[id="B7"].kg from 2.50 to 2.75
            for parcels[barcode="B7"].weight, by match (line 1) > rename (line 2)

        `,
    }
  })
}

test "keys can be swapped, unless the record is unedited" with scenarios {
  with_tool(() => {
    swap = "# The labels were swapped.\rparcels[barcode=\"B1\"] -> parcels[barcode=\"B2\"]\r\n\n"
      + "parcels[barcode=\"B2\"] -> parcels[barcode=\"B1\"]\n"
    edited = `{"parcels": [{"barcode": "B2", "weight": 2.50, "type": "BX"}, `
      + `{"barcode": "B1", "weight": 4}]}`
    expect run_backward_on(boxes_map, boxes, edited, swap) == CommandResult {
      stdout: `{"boxes": [{"id": "B2", "kg": 2.50, "kind": "carton", "shelf": "A7"}, `
        + `{"id": "B1", "kg": 4, "shelf": "C2"}], "own": 1}`,
      stderr: `
        2 changes for the customer:
          rekey boxes[id="B1"] as "B2"
            for parcels, by match (line 1)
          rekey boxes[id="B2"] as "B1"
            for parcels, by match (line 1)

        `,
    }

    sent = run_forward_on(boxes_map, boxes).stdout
    expect run_backward_on(boxes_map, boxes, sent, swap)
      == failed(1, "moves.txt:2: this would rekey or move a parcel, but the record is unedited")
    expect run_backward_on(boxes_map, boxes, sent, b1_is_b7.replace("B7", "B1"))
      == CommandResult { stdout: boxes, stderr: "No changes.\n" }
  })
}

test "a parcel is new if a line has taken the original with its key" with scenarios {
  with_tool(() => {
    edited = `{"parcels": [{"barcode": "B7", "weight": 2.50, "type": "BX"}, `
      + `{"barcode": "B2", "weight": 4}, {"barcode": "B1", "weight": 9}]}`
    expect run_backward_on(boxes_map, boxes, edited, b1_is_b7) == CommandResult {
      stdout: boxes.replace("B1", "B7").replace("]", `, {"id": "B1", "kg": 9}]`),
      stderr: `
        2 changes for the customer:
          rekey boxes[id="B1"] as "B7"
            for parcels, by match (line 1)
          add to boxes the parcel {"id": "B1", "kg": 9}
            for parcels, by match (line 1)

        `,
    }
  })
}

test "else keep works in rekeyed and added parcels" with scenarios {
  with_tool(() => {
    mapping = `
      match boxes by id -> parcels by barcode {
        translate origin -> made_in { "UK" -> "GB", else keep, }
      }
      `
    customer =
      `{"boxes": [{"id": "B1", "origin": "CN", "shelf": "A7"}, ` + `{"id": "B2", "shelf": "C2"}]}`
    edited = `{"parcels": [{"barcode": "B7", "made_in": "CN"}, `
      + `{"barcode": "B2", "made_in": "DE"}, {"barcode": "B3", "made_in": "VN"}]}`
    expect run_backward_on(mapping, customer, edited, b1_is_b7) == CommandResult {
      stdout: `{"boxes": [{"id": "B7", "origin": "CN", "shelf": "A7"}, `
        + `{"id": "B2", "shelf": "C2", "origin": "DE"}, {"id": "B3", "origin": "VN"}]}`,
      stderr: `
        3 changes for the customer:
          rekey boxes[id="B1"] as "B7"
            for parcels, by match (line 1)
          add boxes[id="B2"].origin as "DE"
            for parcels[barcode="B2"].made_in, by match (line 1) > translate (line 2)
          add to boxes the parcel {"id": "B3", "origin": "VN"}
            for parcels, by match (line 1)

        `,
    }
  })
}

// Moves from one pallet to another.

test "boxes follow a rekeyed pallet, and one that moves to it joins the end" with scenarios {
  with_tool(() => {
    edited =
      `{"units": [{"sscc": "P1", "parcels": [{"barcode": "B1", "weight": 2}]}, {"sscc": "P9", `
        + `"parcels": [{"barcode": "B2", "weight": 3}, {"barcode": "B3", "weight": 4}]}]}`
    moves = `
      units[sscc="P1"].parcels[barcode="B2"] -> units[sscc="P9"].parcels[barcode="B2"]
      units[sscc="P2"] -> units[sscc="P9"]
      `
    p9 = `{"id": "P9", "dock": 5, "boxes": ` + "[{b2}, {b3}]}"
    expect run_backward_on(pallets_map, pallets, edited, moves) == CommandResult {
      stdout: `{"pallets": ` + "[{p1_with_b1}, {p9}]}",
      stderr: `
        3 changes for the customer:
          rekey pallets[id="P2"] as "P9"
            for units, by match (line 1)
          move pallets[id="P1"].boxes[id="B2"] to pallets[id="P9"].boxes[id="B2"]
            for units[sscc="P9"].parcels, by match (line 1) > match (line 2)
          reorder pallets[id="P9"].boxes by id as "B2", "B3"
            for units[sscc="P9"].parcels, by match (line 1) > match (line 2)

        `,
    }
  })
}

test "a box leaves its pallet before that's removed, and isn't shown in it" with scenarios {
  with_tool(() => {
    edited = `{"units": [{"sscc": "P2", `
      + `"parcels": [{"barcode": "B3", "weight": 4}, {"barcode": "B2", "weight": 3}]}]}`
    moves = `units[sscc="P1"].parcels[barcode="B2"] -> units[sscc="P2"].parcels[barcode="B2"]`
    expect run_backward_on(pallets_map, pallets, edited, moves) == CommandResult {
      stdout: `{"pallets": [` + p2.replace("]", ", {b2}]") + "]}",
      stderr: `
        2 changes for the customer:
          move pallets[id="P1"].boxes[id="B2"] to pallets[id="P2"].boxes[id="B2"]
            for units[sscc="P2"].parcels, by match (line 1) > match (line 2)
          remove from pallets the parcel REMOVED
            for units, by match (line 1)

        `.replace("REMOVED", p1_with_b1),
    }
  })
}

test "a box enters a pallet after that's added, and its edits are changes of their own"
    with scenarios {
  with_tool(() => {
    edited = `{"units": [{"sscc": "P1", "parcels": [{"barcode": "B1", "weight": 2}]}, `
      + `{"sscc": "P2", "parcels": [{"barcode": "B3", "weight": 4}]}, `
      + `{"sscc": "P3", "parcels": [{"barcode": 77, "weight": 8}]}]}`
    moves = `units[sscc="P1"].parcels[barcode="B2"] -> units[sscc="P3"].parcels[barcode=77]`
    p3 = `{"id": "P3", "boxes": [{"id": 77, "kg": 8, "shelf": "C2"}]}`
    expect run_backward_on(pallets_map, pallets, edited, moves) == CommandResult {
      stdout: `{"pallets": ` + "[{p1_with_b1}, {p2}, {p3}]}",
      stderr: `
        3 changes for the customer:
          add to pallets the parcel {"id": "P3", "boxes": []}
            for units, by match (line 1)
          move pallets[id="P1"].boxes[id="B2"] to pallets[id="P3"].boxes[id=77]
            for units[sscc="P3"].parcels, by match (line 1) > match (line 2)
          change pallets[id="P3"].boxes[id=77].kg from 3 to 8
            for units[sscc="P3"].parcels[barcode=77].weight, by match (line 1) > match (line 2) > rename (line 2)

        `,
    }
  })
}

test "a box can be rekeyed and edited as it moves to a new pallet, which has a new box too"
    with scenarios {
  with_tool(() => {
    mapping = `
      match pallets by id -> units by sscc {
        match boxes by tag.id -> parcels by barcode {
          translate kind -> type { "box" -> "BX", "carton" -> "BX", "tube" -> "TU" }
        }
      }
      `
    customer = `{"pallets": [{"id": "P1", "dock": 4, `
      + `"boxes": [{"tag": {"id": "B1", "ink": "red"}, "kind": "tube"}]}]}`
    edited = `{"units": [{"sscc": "P1", "parcels": []}, {"sscc": "P2", `
      + `"parcels": [{"barcode": "B7", "type": "BX"}, {"barcode": "B2", "type": "BX"}]}]}`
    moves = `units[sscc="P1"].parcels[barcode="B1"] -> units[sscc="P2"].parcels[barcode="B7"]`
    expect run_backward_on(mapping, customer, edited, moves) == CommandResult {
      stdout: `{"pallets": [{"id": "P1", "dock": 4, "boxes": []}, {"id": "P2", "boxes": [`
        + `{"tag": {"id": "B7", "ink": "red"}, "kind": "box"}, `
        + `{"tag": {"id": "B2"}, "kind": "box"}]}]}`,
      stderr: `
        4 changes for the customer:
          add to pallets the parcel {"id": "P2", "boxes": [{"tag": {"id": "B2"}, "kind": "box"}]}
            for units, by match (line 1)
            chose "box" for pallets[id="P2"].boxes[tag.id="B2"].kind, which could also be "carton"
          move pallets[id="P1"].boxes[tag.id="B1"] to pallets[id="P2"].boxes[tag.id="B7"]
            for units[sscc="P2"].parcels, by match (line 1) > match (line 2)
          change pallets[id="P2"].boxes[tag.id="B7"].kind from "tube" to "box"
            for units[sscc="P2"].parcels[barcode="B7"].type, by match (line 1) > match (line 2) > translate (line 3)
            chose "box" for pallets[id="P2"].boxes[tag.id="B7"].kind, which could also be "carton"
          reorder pallets[id="P2"].boxes by tag.id as "B7", "B2"
            for units[sscc="P2"].parcels, by match (line 1) > match (line 2)

        `,
    }
  })
}

// Bad lines in a file of moves.

test "a bad line of moves has exit code 1, and a file that can't be used has 2" with scenarios {
  with_tool(() => {
    edited = `{"parcels": [{"barcode": "B7", "weight": 1}, {"barcode": "B8", "weight": 1.50}, `
      + `{"barcode": "B2", "weight": 4}]}`
    twice = "{b1_is_b7}\n{b1_is_b7.replace("B7", "B8")}\n"
    expect run_backward_on(boxes_map, boxes, edited, twice)
      == failed(1, "moves.txt:2: the parcel on the left is already named on line 1")
    expect run_backward_on(boxes_map, boxes, edited.replace("B8", "B7"), b1_is_b7)
      == failed(1, `parcels is refused by match (line 1): two parcels have barcode "B7"`)
    expect run_backward_on(boxes_map, boxes, edited, twice + "parcels[barcode=B2]")
      == failed(2, "moves.txt:3:17: expected a JSON value")
    expect run_command("backward m.map o.json e.json --moves x")
      == failed(2, "x: no such file or folder")
  })
}

test "a bad line of moves is refused before an earlier one that would rekey an unedited record"
    with scenarios {
  with_tool(() => {
    unedited = `{"parcels": [{"barcode": "B1", "weight": 5}, {"barcode": "B2", "weight": 7}]}`
    moves = `
      parcels[barcode="B1"] -> parcels[barcode="B2"]
      parcels[barcode="B9"] -> parcels[barcode="B1"]
      `
    reason = "the name on the left finds no parcel in the record that forward makes"
    expect run_backward_on(weights_map, two_boxes, unedited, moves)
      == failed(1, "moves.txt:2: {reason}")
  })
}
