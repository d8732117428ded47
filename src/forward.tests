import json { Tree }
import random
import ./reading { read_document }
import ./reports
import ./sample_wording { Wording }
import ./samples { Shape, any_sample, tree }
import ./syntax
import ./writing

fn mapped(mapping: Str, customer: Str) -> Text {
  fields = run(syntax.parse(mapping), read_document(customer).record).carrier
  writing.one_line(:record(Record { fields }))
}

fn report(mapping: Str, customer: Str) -> List<Text> {
  run(syntax.parse(mapping), read_document(customer).record).steps.flat_map(reports.step_lines)
}

test "rename carries any value, and what isn't mentioned stays hidden" {
  expect mapped("rename b -> x rename a.c -> y", `{"a": {"c": [1.10], "d": 2}, "b": null, "e": 3}`)
    == `{"x": null, "y": [1.10]}`
}

test "a nest is left out if it would be empty" {
  mapping = `nest -> x { nest a -> y { rename b -> z } }`
  expect mapped(mapping, `{"a": {"b": 1}}`) == `{"x": {"y": {"z": 1}}}`
  expect mapped(mapping, each(`{}`, `{"a": {}}`, `{"a": null}`, `{"a": "b"}`)) == `{}`
}

test "the report names the pieces that made each field" {
  expect report("nest -> x \{\nrename a -> y\nrename b.c -> z }", `{"a": 1}`) == [
    "a -> x.y, by nest (line 1) > rename (line 2)",
    "b.c is absent, so there's no x.z, by nest (line 1) > rename (line 3)",
  ]
}

test "translate looks a code up" {
  mapping = `translate a -> x { "yes" -> true, 0 -> "zero" }`
  expect mapped(mapping, `{"a": "yes"}`) == `{"x": true}`
  expect mapped(mapping, `{"a": 0}`) == `{"x": "zero"}`
  expect mapped(mapping, `{"a": "0"}`) fails Misfit { reason: `"0" isn't in the table`, .. }
}

test "under else keep, any code that isn't listed is passed on, but a list or a record isn't" {
  mapping = `translate a -> x { "UK" -> "GB", 1 -> "one", else keep }`
  expect mapped(mapping, `{"a": "UK"}`) == `{"x": "GB"}`
  code = each(`"FR"`, `"GB"`, `"uk"`, `""`, `"1"`, "1.0", "-1E+2", "false", "null")
  expect mapped(mapping, "\{\"a\": {code}}") == "\{\"x\": {code}}"
  expect mapped(mapping, `{}`) == `{}`
  expect mapped(mapping, `{"a": []}`) fails Misfit { reason: "[] isn't a code", .. }
  expect mapped(`translate a -> x {}`, `{"a": []}`) fails Misfit {
    reason: "[] isn't in the table",
    ..,
  }
}

test "split makes the parts that are there" {
  mapping = `split a on last " " -> x, y`
  expect mapped(mapping, `{"a": "Mary Ann Evans"}`) == `{"x": "Mary Ann", "y": "Evans"}`
  expect mapped(mapping, `{"a": "Cher"}`) == `{"x": "Cher"}`
  expect mapped(mapping, `{"a": null}`) == `{}`
  expect mapped(mapping, `{"a": 1}`) fails Misfit { reason: "it isn't text", .. }
}

test "match maps each parcel, if their keys tell them apart" {
  mapping = `match a by tag.id -> x by code { rename b -> y }`
  expect mapped(mapping, `{"a": [{"tag": {"id": 1}, "b": 2, "c": 3}, {"tag": {"id": "1"}}]}`)
    == `{"x": [{"code": 1, "y": 2}, {"code": "1"}]}`
  expect mapped(mapping, `{"a": []}`) == `{"x": []}`
  expect mapped(mapping, `{"a": null}`) == `{}`
  expect mapped(mapping, `{"a": [{"tag": {"id": 1}}, {"tag": {"id": 1}}]}`) fails Misfit {
    reason: "two parcels have tag.id 1",
    ..,
  }
}

// The report that's true of `sent`, which is the carrier's record at `outer`.
fn true_report(shapes: [Shape], sent: Tree, outer: Wording) -> List<Text> {
  var lines = List<Text>()
  for shape in shapes {
    here = outer.through(shape)
    (source, pieces) = (here.customer, here.pieces)
    value: Tree = sent.get("x{shape.line}") else tree(`{}`)
    if shape.kind is :nest(inner) {
      lines += true_report(inner, value, here)
      continue
    }

    var made = List<Text>(), missing = List<Text>()
    for name in shape.targets() {
      edit names = if sent.get(name) is none { missing } else { made }
      names.push(outer.carrier_field(name))
    }

    if not made.is_empty() { lines.push("{source} -> {made.join(" + ")}, by {pieces}") }
    if not missing.is_empty() {
      reason = if made.is_empty() { "is absent" } else { "has too few parts" }
      lines.push("{source} {reason}, so there's no {missing.join(" + ")}, by {pieces}")
    }

    if shape.kind is :parcels(key_path, inner) and value is :list(items) {
      for item in items {
        parcel = here.at_parcel(key_path, item.get("code") else panic("a parcel has a key"))
        (id, code) = (parcel.customer_field(key_path), parcel.carrier_field("code"))
        lines.push("{id} -> {code}, by {pieces} > rename (line {shape.line})")
        lines += true_report(inner, item, parcel)
      }
    }
  }

  lines
}

test "under any mapping, the report names a field as made just if the carrier gets it" (seed: u64) {
  var rng = random.new(seed)
  sample = any_sample(edit rng)
  Mapped { carrier, steps } = run(sample.mapping, read_document(sample.original).record)
  lines = true_report(sample.shapes, tree(writing.indented(carrier)), Wording {})
  expect reports.printable(steps.flat_map(reports.step_lines)) == lines.join("\n") + "\n"
}
