import ./reading { read_document }
import ./writing { document_text, one_line }

fn after_put(text: Str, path: FieldPath) -> Text {
  var document = read_document(text)
  put(edit document.record, path, :scalar(:bool(true), none))
  document_text(document)
}

fn after_remove(text: Str, path: FieldPath) -> Text {
  var document = read_document(text)
  remove(edit document.record, path)
  document_text(document)
}

test "a path leads through records only" {
  record = read_document(`{"a": {"b": 1}, "c": [2]}`).record
  expect one_line(try find(record, ["a", "b"])) == "1"
  expect find(record, ["a", "b", "c"]) is none and find(record, ["c", "0"]) is none
}

test "putting a field makes the records around it, but never over other data" {
  expect after_put(`{"a":{"b":1,"c":2}}`, ["a", "b"]) == `{"a":{"b":true,"c":2}}`
  expect after_put(`{"x": 1}`, ["a", "b"]) == `{"x": 1, "a": {"b": true}}`
  expect after_put(`{"a": null}`, ["a", "b"]) == `{"a": {"b": true}}`
  expect after_put(`{"a": {"b": "x"}}`, ["a", "b", "c"]) fails Blocked { depth: 2 }
}

test "removing a field keeps the others in order" {
  expect after_remove(`{"a":1,"b":2,"c":3}`, ["a"]) == `{"b":2,"c":3}`
  expect after_remove(`{"a": { "b": 1 }}`, ["a", "b"]) == `{"a": {}}`
  expect after_remove(`{"a": 1}`, ["a", "b"]) == `{"a": 1}`
}

expect overlap(["a"], ["a", "b"]) and overlap(["a", "b"], ["a"]) and overlap(["a"], ["a"])
expect not overlap(["a", "b"], ["a", "c"])
expect path_text(["ship to", "zip", ""]) == `"ship to".zip.""`
