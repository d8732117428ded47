import random
import tasks
import ./reports
import ./sample_moves { Case, any_case }
import ./samples { any_sample, inventory, tree }
import ./syntax

// A model of one mapping, which writes both layouts by hand.
const model_mapping = `
  nest -> consignee { split name on last " " -> given, family }
  translate speed -> product { "road" -> "STD", "rail" -> "STD", "air" -> "EXP" }
  match boxes by id -> parcels by code { rename kg -> weight }
  `

type Small = Int where 0 <= it <= 3
type Speed = road | rail | air
type Family = lee | ray
data Carton { id: Small, kg: Small, bin: Small? }
data Shipment { family: Family, speed: Speed, cartons: List<Carton> }

fn Shipment.without_repeats(self) -> Shipment {
  Shipment { ..self, cartons: Map.of(@cartons, carton => (carton.id, carton)).values() }
}

fn Shipment.carton(self, id: Small) -> Carton? { @cartons.first_where(carton => carton.id == id) }

fn Shipment.product(self) -> Str {
  if @speed == :air { "EXP" } else { "STD" }
}

fn Carton.json(self) -> Text {
  hidden = if @bin is some(bin) { ", \"bin\": {bin}" } else { "" }
  "\{\"id\": {@id}, \"kg\": {@kg}{hidden}}"
}

fn Shipment.customer_json(self) -> Text {
  boxes = @cartons.map(carton => carton.json()).join(", ")
  "\{\"name\":\"jo ann {@family}\", \"fee\": 1.50, \"speed\":\"{@speed}\", \"boxes\": [{boxes}]}\n"
}

fn Shipment.carrier_json(self) -> Text {
  parcels = @cartons.map(carton => "\{\"code\": {carton.id}, \"weight\": {carton.kg}}").join(", ")
  consignee = "\{\"given\": \"jo ann\", \"family\": \"{@family}\"}"
  "\{\"consignee\": {consignee}, \"product\": \"{@product()}\", \"parcels\": [{parcels}]}"
}

fn model_merge(was: Shipment, edited: Shipment) -> Shipment {
  speed = if was.product() == edited.product() {
    was.speed
  } else if edited.speed == :air {
    Speed.air
  } else {
    Speed.road
  }

  cartons = edited.cartons.map(carton => Carton { ..carton, bin: was.carton(carton.id)?.bin })
  Shipment { family: edited.family, speed, cartons }
}

fn model_report(was: Shipment, now: Shipment) -> List<Text> {
  var lines = List<Text>()
  if was.family != now.family {
    lines.push("change name from \"jo ann {was.family}\" to \"jo ann {now.family}\"")
    lines.push("for consignee.given + consignee.family, by nest (line 1) > split (line 1)")
  }

  if was.speed != now.speed {
    lines.push("change speed from \"{was.speed}\" to \"{now.speed}\"")
    lines.push("for product, by translate (line 2)")
    if now.speed == :road {
      lines.push(`chose "road" for speed, which could also be "rail"`)
    }
  }

  by_match = "for parcels, by match (line 3)"
  var order = List<Small>()
  for carton in was.cartons {
    if now.carton(carton.id) is none {
      lines += ["remove from boxes the parcel {carton.json()}", by_match]
    } else {
      order.push(carton.id)
    }
  }

  for carton in now.cartons {
    before = was.carton(carton.id) else {
      lines += ["add to boxes the parcel {carton.json()}", by_match]
      order.push(carton.id)
      continue
    }

    if before.kg != carton.kg {
      lines.push("change boxes[id={carton.id}].kg from {before.kg} to {carton.kg}")
      lines.push("for parcels[code={carton.id}].weight, by match (line 3) > rename (line 3)")
    }
  }

  ids = now.cartons.map(carton => carton.id)
  if order != ids {
    lines += ["reorder boxes by id as {ids.map(id => "{id}").join(", ")}", by_match]
  }

  lines
}

test "both directions and the report match the model" (first: Shipment, second: Shipment) {
  (was, edited) = (first.without_repeats(), second.without_repeats())
  mapping = syntax.parse(model_mapping)
  sent = Record { fields: convert(mapping, was.customer_json()).carrier }
  expect writing.one_line(:record(sent)) == was.carrier_json()

  now = model_merge(was, edited)
  record = read_document(edited.carrier_json()).record
  correction = correct(mapping, was.customer_json(), record, allow_replace: true)
  expect correction.text == now.customer_json()
  expect reports.change_lines(correction.changes)[1..].map(line => copy line.trim())
    == model_report(was, now)
}

// A model of one table. There are few codes, so that one is often on both sides of it.
table Code   | json: Str {
  one        | "1"
  one_point  | "1.0"
  quoted_one | `"1"`
  yes        | "true"
  blank      | "null"
}

data Table { pairs: Map<Code, Code>, has_else_keep: Bool }

fn Table.mapping(self) -> Mapping {
  pairs = @pairs.map((code, translation) => "{code.json} -> {translation.json}").join(", ")
  ending = if @has_else_keep { "else keep" } else { "" }
  syntax.parse("rename id -> id  translate a -> x \{ {pairs} {ending} }")
}

fn Table.sent(self, code: Code) -> Code? {
  if @has_else_keep and not @pairs.has(code) { code } else { @pairs.get(code) }
}

// The codes that the customer is offered. They get the first, and with none the edit is refused.
fn Table.offered(self, was: Code?, edited: Code) -> List<Code> {
  if was is some(own) and @sent(own) == edited { return [own] }
  listed = @pairs.keys().filter(code => @pairs.get(code) == edited)
  if listed.is_empty() and @sent(edited) == edited { [edited] } else { listed }
}

fn record_with(name: Str, code: Code?) -> Text {
  if code is some(it) { "\{\"id\": 0, \"{name}\": {it.json}}" } else { `{"id": 0}` }
}

test "under any table, both directions and the choices match the model" (codes: Table) {
  mapping = codes.mapping()
  was = each([none] + Code.all.map(code => some(code)))
  original = record_with("a", was)
  sent: Code? = if was is some(own) { codes.sent(own) } else { none }
  if was is not none and sent is none {
    expect convert(mapping, original) fails forward.Misfit { .. }
    return
  }

  expect writing.one_line(:record(Record { fields: convert(mapping, original).carrier }))
    == record_with("x", sent)

  for code in Code.all {
    edited = read_document(record_with("x", code)).record
    offered = codes.offered(was, code)
    if offered.is_empty() {
      expect correct(mapping, original, edited) fails Refusal { .. }
      continue
    }

    correction = correct(mapping, original, edited)
    expect tree(correction.text) == tree(record_with("a", offered[0]))
    others = offered[1..].map(other => other.json).join(", ")
    line = "    chose {offered[0].json} for a, which could also be {others}"
    expect reports.change_lines(correction.changes).filter(it => it.contains("chose"))
      == if others.is_empty() { [] } else { [line] }
  }
}

// This calls the merge itself, since `correct` doesn't need it for an unedited record.
test "under any mapping, a piece whose fields aren't edited changes nothing" (seed: u64) {
  var rng = random.new(seed)
  sample = any_sample(edit rng)
  sent = read_document(writing.indented(convert(sample.mapping, sample.original).carrier)).record
  draft = merge(sample.mapping, read_document(sample.original), sent, Moves.empty())
  expect writing.document_text(draft.corrected) == sample.original and draft.changes.is_empty()
}

test "under any mapping, a record that forward can make is accepted as an edit" (seed: u64) {
  var rng = random.new(seed)
  sample = any_sample(edit rng, has_obstacles: false)
  edited = sample.carrier_record(samples.any_shipment(edit rng, sample.shapes, has_obstacles: true))
  correction = correct(sample.mapping, sample.original, edited, allow_replace: true)
  expect are_same_fields(convert(sample.mapping, correction.text).carrier, edited.fields)
  expect correction.changes.is_empty() == (correction.text == sample.original)
}

test "under any mapping, an original or an edit is turned away just if it has no mapped field" (
  seed: u64,
) {
  var rng = random.new(seed)
  sample = any_sample(edit rng, has_obstacles: false)
  was = samples.any_record(edit rng, sample.shapes, has_obstacles: false)
  wish = samples.any_record(edit rng, sample.shapes, has_obstacles: true)
  edited = sample.carrier_record(wish)
  if not samples.has_mapped_field(sample.shapes, was) {
    expect convert(sample.mapping, was.json()) fails Misfit { .. }
    expect correct(sample.mapping, was.json(), edited, allow_replace: true) fails Misfit { .. }
  } else if not samples.has_mapped_field(sample.shapes, wish) {
    expect correct(sample.mapping, was.json(), edited, allow_replace: true) fails Refusal { .. }
  } else {
    text = correct(sample.mapping, was.json(), edited, allow_replace: true).text
    expect are_same_fields(convert(sample.mapping, text).carrier, edited.fields)
  }
}

// Each hidden field has to be in the text just as the original wrote it.
fn check_hidden_spelling(text: Str, fields: [samples.Unmapped]) {
  for field in fields {
    name = field.path.last() else panic("a field has a name")
    if name.starts_with("h") { expect text.contains(samples.hidden_field_text(name)) }
  }
}

// The edit has to be accepted with --allow-replace. Without it, it's refused or comes out the same.
fn check_allow_replace(case: Case, is_needed: Bool) {
  allowed = case.correct(allow_replace: true)
  if is_needed {
    outcome = case.correct(allow_replace: false).text catch Refusal(e) { e.reason }
    expect outcome.starts_with("one parcel is removed and another added")
  } else {
    expect case.correct(allow_replace: false) == allowed
  }
}

test "under any mapping, the printed text has each parcel's own hidden fields, as they were written" (
  seed: u64,
) {
  var rng = random.new(seed)
  sample = any_sample(edit rng)
  wish = sample.any_wish(edit rng)
  edited = sample.carrier_record(wish)
  text = correct(sample.mapping, sample.original, edited, allow_replace: true).text

  (was, now) = (inventory(tree(sample.original)), inventory(tree(text)))
  expect now.parcels == inventory(wish).parcels
  expect now.unmapped
    == was.unmapped.filter(field => field.owner.is_empty() or now.parcels.has(field.owner))
  check_hidden_spelling(text, now.unmapped)
}

test "under any mapping, just an edit that both removes and adds parcels needs to be allowed" (
  seed: u64,
) {
  for (may_add, may_remove) in [(false, false), (true, false), (false, true), (true, true)] {
    var rng = random.new(seed)
    sample = any_sample(edit rng)
    wish = sample.any_wish(edit rng, samples.Freedom { may_add, may_remove })
    (was, now) = (inventory(tree(sample.original)).parcels, inventory(wish).parcels)
    case = Case { sample, wish, lines: Map() }
    check_allow_replace(case, is_needed: not was.has_all(now) and not now.has_all(was))
  }
}

test "under any moves, each parcel has just the hidden fields of its own original, as they were written" (
  seed: u64,
) {
  var rng = random.new(seed)
  case = any_case(edit rng)
  (text, sources) = (case.correct().text, case.model())
  (was, now) = (inventory(tree(case.sample.original)), inventory(tree(text)))
  expect now.parcels == inventory(case.wish).parcels
  expect Set.of(sources.values()).size == sources.size

  var kept = was.unmapped.filter(field => field.owner.is_empty())
  for owner, source in sources {
    for field in was.unmapped {
      if field.owner == source { kept.push(samples.Unmapped { ..field, owner }) }
    }
  }

  expect now.unmapped == kept.sorted_by(field => (field.owner[..], field.path[..]))
  check_hidden_spelling(text, now.unmapped)
}

test "under any moves, a rekeyed or moved parcel counts as neither removed nor added" (seed: u64) {
  var rng = random.new(seed)
  case = any_case(edit rng)
  (was, now) = (inventory(tree(case.sample.original)).parcels, inventory(case.wish).parcels)
  kept = case.model().size
  check_allow_replace(case, is_needed: kept != was.size and kept != now.size)
}

test "the order of the moves never matters" (seed: u64) {
  var rng = random.new(seed)
  case = any_case(edit rng)
  var lines = case.lines.into_list()
  rng.shuffle(edit lines)
  expect Case { ..case, lines: Map.of_pairs(lines) }.correct() == case.correct()
}

// Maps a record forward, and carries back an edit of each "old" to "new", in 32 MB of memory.
fn corrected_in_little_memory(mapping_text: Str, original: Str) -> Text {
  tasks.isolated(limits: tasks.Limits { memory: 32 << 20 }, () => {
    mapping = syntax.parse(mapping_text)
    sent = writing.indented(convert(mapping, original).carrier)
    correct(mapping, original, read_document(sent.replace("old", "new")).record).text
  })
}

fn many_items() -> Text {
  List.filled_by(2000, id => "\{\"id\": {id}, \"state\": \"old\"}").join(", ")
}

test "a parcel's key isn't stored again for each item in it" {
  mapping = `match boxes by id -> x by id { match items by id -> y by id { rename state -> z } }`
  original = `{"boxes": [{"id": "` + "k".repeat(50_000) + `", "items": [` + many_items() + "]}]}"
  expect corrected_in_little_memory(mapping, original) == original.replace("old", "new")
}

test "no name, key or value that's written once takes memory for each item" {
  long = each("LIST", "LABEL", "KEY", "WAY", "ITEMS", "HIDDEN", "NEST", "TARGET", "CODE")
  mapping = `
    nest -> NEST {
      match LIST by LABEL -> TARGET by CODE {
        match WAY.ITEMS by id -> y by id { rename state -> z }
      }
    }
    `
  record =
    `{"LIST": [{"LABEL": "KEY", "note": "HIDDEN", "WAY": {"ITEMS": [` + many_items() + "]}}]}"
  original = record.replace(long, "k".repeat(50_000))
  expect corrected_in_little_memory(mapping.replace(long, "k".repeat(50_000)), original)
    == original.replace("old", "new")
}

test "the codes that share a translation aren't stored again for each choice" {
  others = List.filled_by(5000, code => "{code} -> \"new\"").join(", ")
  mapping = `match items by id -> y by id { translate state -> z { "old" -> "old", "new" -> "new", `
    + others
    + "} }"
  original = `{"items": [` + many_items() + "]}"
  expect corrected_in_little_memory(mapping, original) == original.replace("old", "new")
}
