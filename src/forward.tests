import ./reading { read_document }
import ./reports
import ./syntax
import ./writing

fn mapped(mapping: Str, customer: Str) -> Text {
  fields = run(syntax.parse(mapping), read_document(customer).record).carrier
  writing.one_line(:record(Record { fields }))
}

fn report(mapping: Str, customer: Str) -> List<Text> {
  run(syntax.parse(mapping), read_document(customer).record).steps.map(reports.step_line)
}

test "rename carries any value, and what isn't mentioned stays hidden" {
  expect mapped("rename b -> x rename a.c -> y", `{"a": {"c": [1.10], "d": 2}, "b": null, "e": 3}`)
    == `{"x": null, "y": [1.10]}`
}

test "a nest is left out if it would be empty" {
  mapping = `nest -> x { nest a -> y { rename b -> z } }`
  expect mapped(mapping, `{"a": {"b": 1}}`) == `{"x": {"y": {"z": 1}}}`
  expect mapped(mapping, each(`{}`, `{"a": {}}`, `{"a": null}`, `{"a": "b"}`)) == `{}`
}

test "the report names the pieces that made each field" {
  expect report("nest -> x \{\nrename a -> y\nrename b.c -> z }", `{"a": 1}`) == [
    "a -> x.y, by nest (line 1) > rename (line 2)",
    "b.c is absent, so there's no x.z, by nest (line 1) > rename (line 3)",
  ]
}

test "translate looks a code up" {
  mapping = `translate a -> x { "yes" -> true, 0 -> "zero" }`
  expect mapped(mapping, `{"a": "yes"}`) == `{"x": true}`
  expect mapped(mapping, `{"a": 0}`) == `{"x": "zero"}`
  expect mapped(mapping, `{"a": "0"}`) fails Misfit { reason: `"0" isn't in the table`, .. }
}

test "under else keep, any code that isn't listed is passed on, but a list or a record isn't" {
  mapping = `translate a -> x { "UK" -> "GB", 1 -> "one", else keep }`
  expect mapped(mapping, `{"a": "UK"}`) == `{"x": "GB"}`
  code = each(`"FR"`, `"GB"`, `"uk"`, `""`, `"1"`, "1.0", "-1E+2", "false", "null")
  expect mapped(mapping, "\{\"a\": {code}}") == "\{\"x\": {code}}"
  expect mapped(mapping, `{}`) == `{}`
  expect mapped(mapping, `{"a": []}`) fails Misfit { reason: "[] isn't a code", .. }
  expect mapped(`translate a -> x {}`, `{"a": []}`) fails Misfit {
    reason: "[] isn't in the table",
    ..,
  }
}

test "split makes the parts that are there" {
  mapping = `split a on last " " -> x, y`
  expect mapped(mapping, `{"a": "Mary Ann Evans"}`) == `{"x": "Mary Ann", "y": "Evans"}`
  expect mapped(mapping, `{"a": "Cher"}`) == `{"x": "Cher"}`
  expect mapped(mapping, `{"a": null}`) == `{}`
  expect mapped(mapping, `{"a": 1}`) fails Misfit { reason: "it isn't text", .. }
}

test "match maps each parcel, if their keys tell them apart" {
  mapping = `match a by tag.id -> x by code { rename b -> y }`
  expect mapped(mapping, `{"a": [{"tag": {"id": 1}, "b": 2, "c": 3}, {"tag": {"id": "1"}}]}`)
    == `{"x": [{"code": 1, "y": 2}, {"code": "1"}]}`
  expect mapped(mapping, `{"a": []}`) == `{"x": []}`
  expect mapped(mapping, `{"a": null}`) == `{}`
  expect mapped(mapping, `{"a": [{"tag": {"id": 1}}, {"tag": {"id": 1}}]}`) fails Misfit {
    reason: "two parcels have tag.id 1",
    ..,
  }
}
