fn problem(text: Str) -> Text {
  _ = read_document(text) catch e { return "{e.line}:{e.column}: {e.message}" }
  "none"
}

fn hold_same_data(a: Str, b: Str) -> Bool {
  values.are_same_fields(read_document(a).record.fields, read_document(b).record.fields)
}

test "spacing, escapes and the order of fields aren't data" {
  expect hold_same_data(
    `{"a":[1,"é"],"b":{"c":null}}`,
    ` { "b": {"\u0063": null}, "a": [1, "\u00e9"] } `,
  )
}

test "everything else is" {
  texts = [
    "1",
    "1.0",
    `"1"`,
    "null",
    "true",
    "false",
    "[]",
    "[1]",
    "[1,2]",
    "[2,1]",
    `{}`,
    `{"a":1}`,
    `{"b":1}`,
    `{"a":1,"b":1}`,
  ]
  for a in texts {
    for b in texts {
      expect hold_same_data("\{\"x\":{a}}", "\{\"x\":{b}}") == (a == b)
    }
  }
}

test "a mistake is reported where it is" {
  expect problem("") == `1:1: expected a record, which begins with {`
  expect problem("[]") == `1:1: expected a record, which begins with {`
  expect problem(`{} {}`) == "1:4: expected nothing after the record"
  expect problem(`{"a":1,}`) == "1:8: expected text in double quotes"
  expect problem(`{"a":[1,]}`) == "1:9: expected a JSON value"
  expect problem(`{"a":01}`) == "1:6: expected a JSON value"
  expect problem(`{"a" 1}`) == "1:6: expected :"
  expect problem("\{\"a\":1\n\"b\":2}") == "2:1: expected , or }"
  expect problem(`{"a":1,"\u0061":2}`) == `1:8: the field "a" is repeated`
  expect problem(`{"a":"b\`) == "1:6: this text has no closing quote"
  expect problem(`{"a":"\q"}`) == "1:6: this text has a control character or a bad escape"
  expect problem(`{"a":"\ud83d"}`) == "1:6: this text has half of a surrogate pair"
}

fn nested(levels: Size) -> Text { `{"a":` + "[".repeat(levels) + "]".repeat(levels) + "}" }

test "nesting has a limit" {
  expect problem(nested(1000)) == "none"
  expect problem(nested(1001)) == "1:1006: this is nested more than 1000 levels deep"
}

test "a damaged record is accepted just when std's reader accepts it" {
  whole = `{"a": [1, -2.5e+3, true, null], "b": {"c": "d\n\"\u00e9"}, "e": []}`
  for at in 1..whole.size {
    for patch in ["", " ", ",", ":", `"`, `\`, "0", "a", "-", ".", "[", "]", `{`, "}", "\n"] {
      text = whole[..at] + patch + whole[at + 1..]
      expect (problem(text) == "none") == (json.find_error(text, from_request: false) is none)
    }
  }
}
