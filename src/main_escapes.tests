// Tests of how reports and errors escape the characters that are invisible, or unsafe on a
// terminal.
import json
import scan
import server/scenarios { CommandResult, run_command, write_file }
import ./main { failed, id_map, original, run_backward_on, run_forward_on, with_tool }
import ./reading
import ./reports

const invisible_ranges: List<(u32, u32)> = [
  (0xa0, 0xa0),
  (0xad, 0xad),
  (0x1680, 0x1680),
  (0x180e, 0x180e),
  (0x2000, 0x200d),
  (0x202f, 0x202f),
  (0x205f, 0x206f),
  (0x3000, 0x3000),
  (0xfeff, 0xfeff),
]

// Returns a word with every invisible character in it, and that word as a message has to show it.
// It leaves out the direction marks, since std escapes those its own way in an argument. They're
// tested with the other unsafe characters.
fn invisible_word() -> (Text, Text) {
  var word = "é", shown = "é"
  for (first, last) in invisible_ranges {
    for code in first..=last {
      if code is 0x2066..=0x2069 { continue }
      word.push_char(Char.of(code) else panic("it's a character"))
      shown.add("\\u{code.hex(4)}")
    }
  }

  (word, shown)
}

test "of all characters, just the invisible and the unsafe ones are escaped" {
  for code in u32(0)..=0x10ffff {
    c = Char.of(code) else continue
    is_invisible = invisible_ranges.any(((first, last)) => first <= code <= last)
    is_escaped = reports.printable(["{c}"]) != "{c}\n"
    expect is_escaped == (is_invisible or c.is_unsafe_to_print())
  }
}

// Unsafe characters.

test "a value in the report is JSON, even if it has characters that a terminal would act on"
    with scenarios {
  with_tool(() => {
    value = `"é\u007f\u0085\u200f\u2028\u001b[0m\n"`
    expect run_backward_on(id_map, original, "\{\"ref\": {value}}").stderr.lines()[1]
      == "  change id from \"A1\" to {value}"
  })
}

test "a value in a refusal is JSON too" with scenarios {
  with_tool(() => {
    mapping = `translate id -> ref { "A1" -> "EXP\u200f" }`
    message = `ref is refused by translate (line 1): "EXP" isn't one of the table's codes`
    expect run_backward_on(mapping, original, `{"ref": "EXP"}`)
      == failed(1, message + ` ["EXP\u200f"]`)
  })
}

test "whatever the message, a name or a value in it is JSON that's safe on a terminal" (
  first: u8,
  second: u8,
) with scenarios {
  // These cover the control characters, the line separators and the direction marks.
  odd = "-{Char(first)}{Char.of(0x2000 + u32(second)) else panic("it's a character")}"
  quoted = json.quote(odd)
  cases: List<(Text, Text, Text?)> = [
    (`rename ODD -> x  rename a -> y`, `{"a": 1}`, none),
    (`rename a -> x  rename b -> y`, `{"b": 1}`, `{"x": ODD}`),
    (`rename a -> x  rename b -> y`, `{"b": 1}`, `{ODD: 1}`),
    (`rename a -> x`, `{ODD: 1, ODD: 2}`, none),
    (`rename a -> ODD  rename b -> ODD`, `{}`, none),
    (`translate a -> x {}`, `{"a": ODD}`, none),
    (`translate a -> x {}  rename b -> y`, `{"b": 1}`, `{"x": ODD}`),
    (`translate a -> x { 1 -> 2, ODD -> 2 }  rename b -> y`, `{"b": 1}`, `{"x": 2}`),
    (`match a by id -> x by id {}`, `{"a": []}`, `{"x": [{"id": ODD}, {"id": ODD}]}`),
  ]
  with_tool(
    () => for (mapping, customer, edited) in cases {
      (mapping_text, customer_text) =
        (mapping.replace("ODD", quoted), customer.replace("ODD", quoted))
      message = match edited {
        none => run_forward_on(mapping_text, customer_text).stderr
        some(text) =>
          run_backward_on(mapping_text, customer_text, text.replace("ODD", quoted)).stderr
      }

      expect not message.char_list().any(c => c != '\n' and c.is_unsafe_to_print())
      var input = scan.new(message)
      _ = input.eat_until('"')
      expect reading.read_text(edit input) == odd
    }
  )
}

// Invisible characters.

test "a change to an invisible character shows in the report, and the record isn't escaped"
    with scenarios {
  with_tool(() => {
    mapping = `match boxes by id -> parcels by barcode { rename zip -> postcode }`
    customer = `{"boxes": [{"id": "é|1", "zip": "LS1_4AP", "note": "side_door"}]}`
      .replace("|", "\u{200b}")
      .replace("_", "\u{a0}")
    edited = `{"parcels": [{"barcode": "é|1", "postcode": "LS1 4AP"}]}`.replace("|", "\u{200b}")
    expect run_backward_on(mapping, customer, edited) == CommandResult {
      stdout: customer.replace("LS1\u{a0}", "LS1 "),
      stderr: `
        1 change for the customer:
          change boxes[id="é\u200b1"].zip from "LS1\u00a04AP" to "LS1 4AP"
            for parcels[barcode="é\u200b1"].postcode, by match (line 1) > rename (line 1)

        `,
    }
  })
}

test "every kind of message shows the invisible characters in a name, a key or a value"
    with scenarios {
  with_tool(() => {
    (word, shown) = invisible_word()
    mapping = each(
      `match "W" by "W" -> "W" by "W" { split b on " " -> y, "W2" }`,
      `rename a -> x  rename "W" -> y`,
      `rename a -> "W"  rename b -> "W"`,
      `translate "W" -> x {}`,
      `translate a -> "W" { 1 -> "W" }`,
    ).replace("W", word)
    customer = `{"a": 1, "W": [{"W": "W", "b": "W"}]}`.replace("W", word)
    edited = `{"W": [{"W": "W", "y": "W", "W2": "W"}]}`.replace("W", word)
    message =
      each(run_forward_on(mapping, customer), run_backward_on(mapping, customer, edited)).stderr
    expect message.contains(shown) and message.replace(shown, "").is_ascii()
  })
}

test "an error shows the invisible characters in an argument too" with scenarios {
  with_tool(() => {
    (word, shown) = invisible_word()
    write_file("m.map", id_map)
    write_file("empty{word}", `{}`)
    command = each("", "forward --", "forward m.map missing", "forward m.map empty")
    CommandResult { exit_code, stdout, stderr, .. } = run_command(command + word)
    expect exit_code == 2 and stdout == ""
    expect stderr.contains(shown) and stderr.replace(shown, "").is_ascii()
  })
}

test "a name with invisible characters can be copied from a report into a file of moves"
    with scenarios {
  with_tool(() => {
    (word, shown) = invisible_word()
    mapping = `nest -> "W" { match a by id -> "W" by "W" {} }`.replace("W", word)
    customer = `{"a": [{"id": "old\\W", "shelf": 7}]}`.replace("W", word)
    sent = run_forward_on(mapping, customer)
    expect sent.stdout.count(word) == 4

    after_arrow = sent.stderr.lines()[1].cut_text(" -> ").1 else panic("a parcel's key is made")
    name = after_arrow.cut(']').0 + "]"
    expect name.count(shown) == 4
    moves = "{name} -> {name.replace("old", "new")}"
    expect run_backward_on(mapping, customer, sent.stdout.replace("old", "new"), moves).stdout
      == customer.replace("old", "new")
  })
}
