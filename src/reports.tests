// A customer who has only their original and the report, and does just what it says. They first
// tag each parcel with its name in the original, and take the tag off if it's rekeyed or moved.
import json { Tree }
import random
import scan { Scanner }
import ./reading
import ./sample_moves { any_case, parcels_in }
import ./sample_wording { Wording }
import ./samples { Sample, Shape, any_sample, get, tree }
import ./shipments { Correction }

const tag = "original name"

type Hop = field(Text) | parcel(key_path: List<Text>, key: Tree)

type Task =
  | swap(was: Tree?, now: Tree?)
  | append(Tree)
  | drop(Tree)
  | sort(key_path: List<Text>, keys: List<Tree>)

data Instruction { hops: List<Hop>, task: Task }

// The report can't be read, or doesn't suit the record.
data Confusion { reason: Text }

fn read_instruction(line: Str) -> Instruction {
  var input = scan.new(line)
  verb = ["add to", "remove from", "add", "remove", "change", "reorder"].first_where(
    verb => line.starts_with("  {verb} ")
  ) else fail Confusion { reason: line }
  _ = input.eat("  {verb} ")
  hops = read_hops(edit input)
  task = match verb {
    "add to" if input.eat(" the parcel ") => Task.append(tree(input.rest))
    "remove from" if input.eat(" the parcel ") => Task.drop(tree(input.rest))
    "add" if input.eat(" as ") => Task.swap(none, tree(input.rest))
    "remove" if input.eat(", which was ") => Task.swap(tree(input.rest), none)
    "change" if input.eat(" from ") => {
      was = read_value_before(edit input, " to ")
      Task.swap(was, tree(input.rest))
    }
    "reorder" if input.eat(" by ") => {
      key_path = read_path(edit input)
      input.expect_token("as")
      Task.sort(key_path, items(tree("[{input.rest}]")))
    }
    else => fail Confusion { reason: line }
  }

  Instruction { hops, task }
}

fn read_hops(edit input: Scanner) -> List<Hop> {
  var hops = read_path(edit input).map(name => Hop.field(name))
  while input.eat("[") {
    key_path = read_path(edit input)
    input.expect_token("=")
    hops.push(:parcel(key_path, read_value_before(edit input, "].")))
    hops += read_path(edit input).map(name => Hop.field(name))
  }

  hops
}

fn read_path(edit input: Scanner) -> List<Text> {
  var names = List<Text>()
  while names.is_empty() or input.eat(".") {
    names.push(
      if input.peek_byte() == '"' {
        reading.read_text(edit input)
      } else {
        input.eat_while(field_paths.name_bytes)
      }
    )
  }

  names
}

fn read_value_before(edit input: Scanner, end: Str) -> Tree {
  var text = ""
  loop {
    text.add(input.eat_until_text(end))
    if not input.eat(end) { fail Confusion { reason: "no value in {text}" } }
    if Tree.read_json(text) is some(value) { return value }
    text.add(end)
  }
}

fn items(list: Tree?) -> List<Tree> {
  some(:list(parcels)) = list else fail Confusion { reason: "there's no such list" }
  parcels
}

fn position(parcels: [Tree], key_path: [Text], key: Tree) -> Int {
  // As NOTES.md says, a key that's shared for a while means the parcel that got it last.
  parcels.find_where(parcel => get(parcel, key_path) == key and parcel.get(tag) is none)
    else parcels.find_where(parcel => get(parcel, key_path) == key)
    else fail Confusion { reason: "no parcel has the key {key.json()}" }
}

// Returns what the value becomes. As NOTES.md says, a record that's missing or null is created.
fn followed(value: Tree?, hops: [Hop], task: Task) -> Tree? {
  match hops.first() {
    none => done(value, task)
    some(:field(name)) => {
      var record: Tree = if value is some(found) and found != :null { found } else { tree(`{}`) }
      if record is not :object(_) { fail Confusion { reason: "{record.json()} has no {name}" } }
      match followed(copy record.get(name), hops[1..], task) {
        some(now) => _ = record.put(name, now)
        none => _ = record.remove(name)
      }

      record
    }
    some(:parcel(key_path, key)) => {
      var parcels = items(value)
      at = position(parcels, key_path, key)
      parcels[at] = try followed(parcels[at], hops[1..], task)
      Tree.list(parcels)
    }
  }
}

// A task has to be true of the value, and to change it.
fn done(value: Tree?, task: Task) -> Tree? {
  now: Tree? = match task {
    :swap(was, now) if was == value => now
    // To match, null is absent.
    :swap(none, some(:list([]))) if value == Tree.null => Tree.list([])
    :swap(_, _) => fail Confusion { reason: "the field holds something else" }
    :append(parcel) => Tree.list(items(value) + [parcel])
    :drop(parcel) =>
      Tree.list(items(value).filter(item => item.get(tag) is none or untagged(item) != parcel))
    :sort(key_path, keys) => {
      parcels = items(value)
      if keys.size != parcels.size { fail Confusion { reason: "the order leaves parcels out" } }
      Tree.list(keys.map(key => parcels[position(parcels, key_path, key)]))
    }
  }

  if now == value { fail Confusion { reason: "this changes nothing" } }
  now
}

fn untagged(value: Tree) -> Tree {
  match value {
    :list(parcels) => :list(parcels.map(untagged))
    :object(fields) => {
      var record = tree(`{}`)
      for index, name in fields.names {
        if name != tag { _ = record.put(name, untagged(fields.values[index])) }
      }

      record
    }
    else => value
  }
}

// Splits a parcel's name into the way to its list, and its key.
fn list_and_key(name: Str) -> (List<Hop>, Tree) {
  with_field = "{name}.field"
  var input = scan.new(with_field)
  hops = read_hops(edit input)
  :parcel(_, key) = hops[hops.size - 2] else fail Confusion { reason: "{name} isn't a parcel" }
  (copy hops[..hops.size - 2], key)
}

// Follows a rekey or a move, and returns the way to the list that the parcel ends up in.
fn relocate(edit record: Tree, shapes: [Shape], line: Str) -> List<Hop> {
  for parcel in parcels_in(shapes, record) {
    route = parcel.address.route.map(step => step[..])
    var item = record.edit_at(route, found => copy found) else panic("a route leads to its parcel")
    some(:text(name)) = item.remove(tag) else continue
    (list, old_key) = list_and_key(parcel.address.wording.customer)
    key_path = parcel.key_path.map(step => step[..])
    if line.strip_prefix("  rekey {name} as ") is some(key) and tree(key) != old_key {
      _ = item.put_at(key_path, tree(key))
      _ = record.put_at(route, item)
      return list
    }

    (target, key) = list_and_key(line.strip_prefix("  move {name} to ") else continue)
    _ = item.put_at(key_path, key)
    _ = record.remove_at(route)
    var in_same_list = copy record
    _ = in_same_list.push_at(route[..route.size - 1], item)
    record = followed(record, target, :append(item)) else panic("a record stays a record")
    if record == in_same_list { fail Confusion { reason: "this doesn't change lists" } }
    return target
  }

  fail Confusion { reason: line }
}

// The pieces from the top of the mapping down to the one that maps the field with this name.
fn pieces_for(shapes: [Shape], name: Str) -> List<Shape> {
  for shape in shapes {
    if shape.source.last() == name { return [shape] }
    if shape.kind is :nest(inner) | :parcels(_, inner) {
      rest = pieces_for(inner, name)
      if not rest.is_empty() { return [shape] + rest }
    }
  }

  []
}

// The line that has to follow an instruction.
fn credit(shapes: [Shape], hops: [Hop]) -> Text {
  some(:field(name)) = hops.last() else panic("a place ends in a field")
  var keys: List<Tree> =
    hops.filter_map(hop => if hop is :parcel(_, key) { copy key } else { none })
  var here = Wording {}
  for shape in pieces_for(shapes, name) {
    here = here.through(shape)
    if shape.kind is :parcels(key_path, _) and not keys.is_empty() {
      here = here.at_parcel(key_path, keys.remove(0))
    }
  }

  "    for {here.carrier}, by {here.pieces}"
}

// The lines for the codes that were chosen in going from one record to the other. In the samples'
// table, 1 and 2 share a translation, so that's each 1 that wasn't there before.
fn guesses(shapes: [Shape], outer: Wording, was: Tree?, now: Tree) -> List<Text> {
  var lines = List<Text>()
  for shape in shapes {
    before: Tree? = if was is some(record) { get(record, shape.source) } else { none }
    after = get(now, shape.source) else continue
    field = outer.through(shape)
    match shape.kind {
      :translate(_) if after == tree("1") and before != after => {
        lines.push("    chose 1 for {field.customer}, which could also be 2")
      }
      :nest(inner) => lines += guesses(inner, field, before, after)
      :parcels(key_path, inner) if after is :list(parcels) => for parcel in parcels {
        key = get(parcel, key_path) else panic("a parcel has a key")
        originals: List<Tree> = if before is some(:list(all)) { all } else { [] }
        original: Tree? = originals.first_where(
          item => get(item, key_path) == key and item.get(tag) == parcel.get(tag)
        )
        lines += guesses(inner, field.at_parcel(key_path, key), original, parcel)
      }
      else => {}
    }
  }

  lines
}

// An entry is an instruction, and the lines that are indented under it.
fn entries_in(lines: [Str]) -> List<List<Text>> {
  var entries = List<List<Text>>()
  for line in lines {
    if not line.starts_with("    ") { entries.push([]) }
    entries[entries.size - 1].push(line)
  }

  entries
}

fn check_report(sample: Sample, correction: Correction) {
  text = printable(change_lines(correction.changes))
  lines = text.trim_suffix("\n").lines()
  entries = entries_in(lines[1..])
  count = entries.size
  expect lines[0].starts_with(if count == 0 { "No changes." } else { "{count} change" })

  var record = tree(sample.original)
  for parcel in parcels_in(sample.shapes, record) {
    route = parcel.address.route + [tag]
    expect record.put_at(route.map(step => step[..]), :text(parcel.address.wording.customer))
  }

  for entry in entries {
    if entry[0].starts_with("  rekey ") or entry[0].starts_with("  move ") {
      list = relocate(edit record, sample.shapes, entry[0])
      expect entry[1..] == [credit(sample.shapes, list)]
      continue
    }

    Instruction { hops, task } = read_instruction(entry[0])
    next = followed(record, hops, task) else panic("a record stays a record")
    expect entry[1] == credit(sample.shapes, hops)
    expect entry[2..] == guesses(sample.shapes, Wording {}, record, next)
    record = next
  }

  expect untagged(record).json() == tree(correction.text).json()
}

test "under any mapping, following the report gives the printed record, and it names the right pieces and choices" (
  seed: u64,
) {
  var rng = random.new(seed)
  sample = any_sample(edit rng)
  edited = sample.carrier_record(sample.any_wish(edit rng))
  correction = shipments.correct(sample.mapping, sample.original, edited, allow_replace: true)
  check_report(sample, correction)
}

test "under any moves too, following the report gives the printed record" (seed: u64) {
  var rng = random.new(seed)
  case = any_case(edit rng)
  check_report(case.sample, case.correct())
}
