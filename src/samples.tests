// Random mappings, records that fit them, and fair edits. Records are std's JSON trees, so that
// the tests don't see them through the program's own reader.
//
// A field's name tells its role. "list…" holds parcels, "m…" is mapped by some other piece, "h…" is
// hidden, and those in `ways` may lie on the way to a mapped field.
import json { Tree }
import random { Rng }
import ./forward
import ./mappings { Mapping }
import ./reading { read_document }
import ./syntax
import ./values { Record }

const ways: List<Text> = ["p", "q.r"]
const keys: List<Text> = ["1", "1.0", `"1"`, `"b]. \u007f"`]

// The outline of a piece. Each is on a line of its own, whose number is in its names.
pub data Shape { line: Int, source: List<Text>, kind: Kind }

pub type Kind =
  | rename
  | translate(keeps_unlisted: Bool)
  | split(is_from_end: Bool)
  | nest(List<Shape>)
  | parcels(key_path: List<Text>, List<Shape>)

pub fn Shape.targets(self) -> List<Text> {
  letters: List<Text> = if @kind is :split(_) { ["x", "y", "z"] } else { ["x"] }
  letters.map(letter => "{letter}{@line}")
}

// What a report calls the piece.
pub fn Shape.title(self) -> Text {
  keyword = match @kind {
    :rename => "rename"
    :translate(_) => "translate"
    :split(_) => "split"
    :nest(_) => "nest"
    :parcels(_, _) => "match"
  }

  "{keyword} (line {@line})"
}

pub data Sample { shapes: List<Shape>, mapping: Mapping, original: Text }

// An obstacle is data that isn't a record, on the way to a mapped field.
pub fn any_sample(edit rng: Rng, has_obstacles: Bool = true) -> Sample {
  var last_line = 0
  shapes = any_shapes(edit rng, edit last_line, depth: 3)
  original = spelled(edit rng, any_shipment(edit rng, shapes, has_obstacles))
  Sample { shapes, mapping: syntax.parse(mapping_text(shapes)), original }
}

// The carrier's record for one of the customer's. Unless it's empty, it can be carried back.
pub fn Sample.carrier_record(self, customer: Tree) -> Record {
  Record { fields: forward.run(@mapping, read_document(customer.json()).record).carrier }
}

pub fn tree(text: Str) -> Tree { Tree.read_json(text) else panic("{text} isn't JSON") }

fn one_of(edit rng: Rng, choices: [Text]) -> Text { choices[rng.below(choices.size)] }

fn any_shapes(edit rng: Rng, edit last_line: Int, depth: Int) -> List<Shape> {
  List.filled_by(1 + rng.below(3), _ => {
    last_line += 1
    line = last_line
    way = List.filled_by(max(rng.below(4) - 1, 0), _ => one_of(edit rng, ways))
    source = way + [one_of(edit rng, ["m{line}", "m to {line}"])]
    match rng.below(if depth == 0 { 3 } else { 6 }) {
      0 => Shape { line, source, kind: :rename }
      1 => Shape { line, source, kind: :translate(rng.below(2) == 0) }
      2 => Shape { line, source, kind: :split(rng.below(2) == 0) }
      3 => Shape { line, source: way, kind: :nest(any_shapes(edit rng, edit last_line, depth - 1)) }
      else => {
        key_path: List<Text> = if rng.below(3) == 0 { ["tag", "id"] } else { ["id"] }
        kind = Kind.parcels(key_path, any_shapes(edit rng, edit last_line, depth - 1))
        Shape { line, source: way + ["list{line}"], kind }
      }
    }
  })
}

fn mapping_text(shapes: [Shape]) -> Text {
  shapes
    .map(shape => {
      (source, n) = (shape.source.map(name => json.quote(name)).join("."), shape.line)
      match shape.kind {
        :rename => "rename {source} -> x{n}"
        :translate(keeps_unlisted) => {
          ending = if keeps_unlisted { "else keep" } else { "" }
          "translate {source} -> x{n} \{ 1 -> true, 2 -> true, null -> 0 {ending} }"
        }
        :split(is_from_end) =>
          "split {source} on {if is_from_end { "last" } else { "" }} \"--\" -> x{n}, y{n}, z{n}"
        :nest(inner) => "nest {source} -> x{n} \{\n{mapping_text(inner)} }"
        :parcels(key_path, inner) =>
          "match {source} by {key_path.join(".")} -> x{n} by code \{\n{mapping_text(inner)} }"
      }
    })
    .join("\n")
}

// What an edit may do. One field in `rarity` is drawn again.
pub data Freedom {
  rarity: Int = 3,
  may_add: Bool = true,
  may_remove: Bool = true,
  has_obstacles: Bool = false,  // in the parcels that it adds
}

pub fn any_record(edit rng: Rng, shapes: [Shape], has_obstacles: Bool) -> Tree {
  var record = any_unmapped(edit rng, has_obstacles, depth: 2)
  vary(edit rng, edit record, shapes, [], Freedom { rarity: 1, has_obstacles })
  record
}

// A record that fits the mapping, which has to find something in it.
pub fn any_shipment(edit rng: Rng, shapes: [Shape], has_obstacles: Bool) -> Tree {
  loop {
    record = any_record(edit rng, shapes, has_obstacles)
    if has_mapped_field(shapes, record) { return record }
  }
}

pub fn has_mapped_field(shapes: [Shape], record: Tree) -> Bool {
  shapes.any(
    shape => get(record, shape.source) is some(value) and match shape.kind {
      :rename | :translate(_) => true
      :split(_) | :parcels(_, _) => value != :null
      :nest(inner) => has_mapped_field(inner, value)
    }
  )
}

// The original as the desk would like it to be. Nothing is put behind an obstacle.
pub fn Sample.any_wish(self, edit rng: Rng, freedom: Freedom = Freedom {}) -> Tree {
  loop {
    var record = tree(@original)
    vary(edit rng, edit record, @shapes, [], freedom)
    if has_mapped_field(@shapes, record) { return record }
  }
}

fn any_unmapped(edit rng: Rng, has_obstacles: Bool, depth: Int) -> Tree {
  var record = tree(`{}`)
  if rng.below(4) > 0 { _ = record.put("h{rng.below(1_000_000)}", :null) }  // `spelled` fills it.
  if depth == 0 { return record }

  for way in ways {
    _ = record.put(way, match rng.below(8) {
      0 => Tree.null
      1 if has_obstacles => tree(one_of(edit rng, [`"mine"`, `["mine"]`, "[]", "0", "false"]))
      2 | 3 | 4 => any_unmapped(edit rng, has_obstacles, depth - 1)
      else => continue
    })
  }

  record
}

fn vary(edit rng: Rng, edit record: Tree, shapes: [Shape], base: [Text], freedom: Freedom) {
  for shape in shapes {
    path = base + shape.source
    choices: List<Text> = match shape.kind {
      :rename => [
        "1",
        "1.0",
        `"é"`,
        `"a to \"b\"\n\u200f"`,
        `[{"b":1,"c":2}]`,
        `[{"c":2,"b":1}]`,
        `{}`,
      ]
      :translate(false) => ["1", "2"]
      :translate(true) => ["1", "2", "1.0", `"é"`, "true", "0"]  // The last two are translations.
      :split(_) => [`""`, `"b"`, `"b---é"`, `"b--é--d--e"`, `"-------"`]
      :nest(inner) => {
        vary(edit rng, edit record, inner, path, freedom)
        continue
      }
      :parcels(key_path, inner) => {
        set(edit record, path, varied_list(edit rng, get(record, path), key_path, inner, freedom))
        continue
      }
    }

    if rng.below(freedom.rarity) == 0 {
      value: Tree? = if rng.below(4) == 0 {
        null_or_absent(edit rng)
      } else {
        tree(one_of(edit rng, choices))
      }

      set(edit record, path, value)
    }
  }
}

fn null_or_absent(edit rng: Rng) -> Tree? {
  if rng.below(2) == 0 { Tree.null } else { none }
}

fn varied_list(
  edit rng: Rng,
  was: Tree?,
  key_path: [Text],
  shapes: [Shape],
  freedom: Freedom,
) -> Tree? {
  originals: List<Tree> = if was is some(:list(items)) { items } else { [] }
  var parcels = List<Tree>()
  for original in originals {
    if freedom.may_remove and rng.below(2 * freedom.rarity) == 0 { continue }
    var parcel = copy original
    vary(edit rng, edit parcel, shapes, [], freedom)
    parcels.push(parcel)
  }

  for key in keys.map(tree) {
    is_free = originals.all(original => get(original, key_path) != key)
    if is_free and freedom.may_add and rng.below(2 * freedom.rarity) == 0 {
      var parcel = any_record(edit rng, shapes, freedom.has_obstacles)
      set(edit parcel, key_path, key)
      parcels.push(parcel)
    }
  }

  if rng.below(freedom.rarity) == 0 { rng.shuffle(edit parcels) }
  if parcels.is_empty() and rng.below(2) == 0 { return null_or_absent(edit rng) }
  :list(parcels)
}

pub fn get(record: Tree, path: [Text]) -> Tree? {
  if path.is_empty() { record } else { get(try record.get(path[0]), path[1..]) }
}

// Sets or removes a field, unless there's an obstacle.
fn set(edit record: Tree, path: [Text], value: Tree?) {
  if path.size == 1 {
    if value is some(now) { _ = record.put(path[0], now) } else { _ = record.remove(path[0]) }
    return
  }

  var parent = copy record.get(path[0]) else Tree.null
  if parent == :null {
    if value is none { return }
    parent = tree(`{}`)
  }

  set(edit parent, path[1..], value)
  _ = record.put(path[0], parent)
}

// How the hidden field with this name is written, which isn't how the program would write it.
pub fn hidden_field_text(name: Str) -> Text {
  n = name[1..].to_int() else panic("a hidden field's name has a number")
  values: List<Text> = ["{n}.0E+0", "\"\\/{n}\"", "[ {n},\n\{\"id\" :1} ]", `{ }`, "null"]
  "\"\\u0068{n}\" :{values[n % values.size]}"
}

// Writes a record with random spacing, escapes and order of fields.
fn spelled(edit rng: Rng, value: Tree) -> Text {
  comma = one_of(edit rng, [",", " ,", ",\n  "])
  match value {
    :list(items) => "[{items.map(item => spelled(edit rng, item)).join(comma)}]"
    :object(fields) => {
      var texts = List<Text>()
      for index, name in fields.names {
        texts.push(
          if name.starts_with("h") {
            hidden_field_text(name)
          } else {
            "{json.quote(name)}: {spelled(edit rng, fields.values[index])}"
          }
        )
      }

      rng.shuffle(edit texts)
      "\{{texts.join(comma)}}"
    }
    else => value.json().replace("é", one_of(edit rng, ["é", `\u00e9`]))
  }
}

// What a record holds apart from its mapped fields. A parcel's label has the keys that lead to it.
pub data Inventory { parcels: Set<Text> = Set(), unmapped: List<Unmapped> = [] }

// The owner is the label of the parcel that the field is in, or is empty.
pub data Unmapped { owner: Text, path: List<Text>, json: Text }

pub fn inventory(record: Tree) -> Inventory {
  var found = Inventory {}
  found.visit(record, "", [])
  found.unmapped.sort_by(field => (field.owner[..], field.path[..]))
  found
}

fn Inventory.visit(edit self, record: Tree, owner: Str, base: [Text]) {
  :object(fields) = record else panic("only records have fields")
  for index, name in fields.names {
    (path, value) = (base + [name], fields.values[index])
    if name.starts_with("list") and value is :list(parcels) {
      for parcel in parcels {
        key = parcel.get("id") else get(parcel, ["tag", "id"]) else panic("a parcel has a key")
        label = "{owner}/{name}[{key.json()}]"
        @parcels.add(label)
        @visit(parcel, label, [])
      }
    } else if ways.has(name) and value is :object(_) {
      @visit(value, owner, path)
    } else if name.starts_with("h") or (ways.has(name) and value != :null) {
      @unmapped.push(Unmapped { owner, path, json: value.json() })
    }
  }
}
