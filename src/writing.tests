import random
import ./reading { read_document }

fn any_gap(edit rng: random.Rng) -> Text { ["", "", " ", "\n  ", "\r\n\t"][rng.below(5)] }

fn any_value(edit rng: random.Rng, depth: Int) -> Text {
  match rng.below(if depth == 0 { 1 } else { 3 }) {
    0 => ["null", "true", "-0", "2.50", "1E+400", `"é"`, `"\u00E9\/"`][rng.below(7)]
    1 => "[{any_contents(edit rng, depth, has_names: false)}]"
    else => "\{{any_contents(edit rng, depth, has_names: true)}}"
  }
}

fn any_contents(edit rng: random.Rng, depth: Int, has_names: Bool) -> Text {
  var parts = List<Text>()
  for name in [`"a"`, `"\u0062"`, `""`].first_items(rng.below(4)) {
    label = if has_names { "{any_gap(edit rng)}{name}{any_gap(edit rng)}:" } else { "" }
    parts.push("{label}{any_gap(edit rng)}{any_value(edit rng, depth - 1)}{any_gap(edit rng)}")
  }

  parts.join(",") + any_gap(edit rng)
}

fn any_document(edit rng: random.Rng) -> Text {
  "{any_gap(edit rng)}\{{any_contents(edit rng, 3, has_names: true)}}{any_gap(edit rng)}"
}

fn with_new_list(text: Str) -> Text {
  var document = read_document(text)
  document.record.fields["new"] = :list([:scalar(:null, none), :scalar(:text("x"), none)], none)
  document_text(document)
}

test "what's read is written back byte for byte" (seed: u64, has_mark: Bool) {
  var rng = random.new(seed)
  text = (if has_mark { reading.byte_order_mark } else { "" }) + any_document(edit rng)
  expect document_text(read_document(text)) == text
}

test "any layout makes room for a new field" (seed: u64) {
  var rng = random.new(seed)
  text = any_document(edit rng)
  var tree = json.parse(with_new_list(text)).tree()
  expect (try tree.remove("new")).json() == `[null,"x"]`
  expect tree == json.parse(text).tree()
}

test "a new field is laid out like its neighbors" {
  expect with_new_list(`{ "a": 1 }`) == `{ "a": 1, "new": [null, "x"] }`
  expect with_new_list("\{\r\n  \"a\": 1\r\n}")
    == "\{\r\n  \"a\": 1,\r\n  \"new\": [\r\n    null,\r\n    \"x\"\r\n  ]\r\n}"
}

test "a record with no layout is indented, and keeps its digits" {
  var document = read_document(`{"a":[2.50,{}],"b":"\u00e9"}`)
  expect one_line(:record(document.record)) == `{"a": [2.50, {}], "b": "é"}`
  document.record.forget_layout()
  expect document_text(document) == "\{\n  \"a\": [\n    2.50,\n    \{}\n  ],\n  \"b\": \"é\"\n}"
}
