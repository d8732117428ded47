// Runs a mapping backward, merging the carrier's edited record into the customer's.
import json
import ./field_paths { name_text }
import ./mappings { Codes, Conversion, Mapping, Piece }
import ./places { Place }
import ./splitting { Split }
import ./values { Fields, Record, Value }
import ./writing { one_line, scalar_text }

// The edit at this place can't be carried back.
pub data Refusal { place: Place, reason: Text }

// Something for the customer to change.
pub data Change { place: Place, action: Action }

pub type Action = add(Value) | remove(Value) | replace(was: Value, now: Value)

pub data Merged { customer: Record, changes: List<Change> }

pub fn run(mapping: Mapping, take customer: Record, edited: Fields) -> Merged {
  var changes = List<Change>()
  merge_block(mapping.pieces, edit customer, edited, Place {}, edit changes)
  Merged { customer, changes }
}

fn merge_block(
  pieces: [Piece],
  edit customer: Record,
  edited: Fields,
  place: Place,
  edit changes: List<Change>,
) {
  for name, _ in edited {
    if not pieces.any(piece => piece.makes(name)) {
      fail Refusal { place: place.at_carrier_field(name), reason: "no piece makes this field" }
    }
  }

  for piece in pieces {
    merge_piece(piece, edit customer, edited, place, edit changes)
  }
}

fn merge_piece(
  piece: Piece,
  edit customer: Record,
  edited: Fields,
  outer: Place,
  edit changes: List<Change>,
) {
  place = outer.through(piece)
  match piece.rule {
    :nest(target, pieces) => {
      merge_block(pieces, edit customer, nested_fields(edited, target, place), place, edit changes)
    }
    :link(source, conversion) => {
      was = field_paths.find(customer, source)
      now = convert_back(conversion, was, edited, place, edit changes)
      some(value) = now else return field_paths.remove(edit customer, source)
      field_paths.put(edit customer, source, value) catch blocked {
        parent = outer.customer_field(source[..blocked.depth])
        fail Refusal {
          place,
          reason: "the customer's {parent} isn't a record, so it can't hold this",
        }
      }
    }
  }
}

fn nested_fields(edited: Fields, target: Str, place: Place) -> Fields {
  value = edited.get(target) else return Map()
  :record(record) = value else fail Refusal { place, reason: "it has to be a record" }
  if record.fields.is_empty() {
    fail Refusal { place, reason: "an empty record is never made, so remove it altogether" }
  }

  record.fields
}

// Returns what the customer's field has to hold, or none if it has to be absent.
fn convert_back(
  conversion: Conversion,
  was: Value?,
  edited: Fields,
  place: Place,
  edit changes: List<Change>,
) -> Value? {
  now: Value? = match conversion {
    :rename(target) => edited.get(target)
    :translate(target, codes) => translate_back(codes, was, edited.get(target), place)
    :split(split) => join_parts(split, edited, place)
  }

  if now is none and conversion.counts_as_absent(was) { return was }
  action = difference(was, now) else return was  // That keeps the customer's own spelling.
  changes.push(Change { place, action })
  now
}

// Several of the customer's codes may share a translation. The original one stays if it can, and
// otherwise the first in the table is chosen.
fn translate_back(codes: Codes, was: Value?, edited: Value?, place: Place) -> Value? {
  value = try edited
  if value is :scalar(wanted, _) {
    if was is some(:scalar(code, _)) and codes.get(code) == wanted { return was }

    for code, translated in codes {
      if translated == wanted { return :scalar(code, none) }
    }
  }

  choices = Set.of(codes.values()).map(code => scalar_text(code)).join(", ")
  fail Refusal { place, reason: "{one_line(value)} isn't one of the table's codes [{choices}]" }
}

fn join_parts(split: Split, edited: Fields, place: Place) -> Value? {
  parts = edited_parts(split, edited, place)
  if parts.is_empty() { return none }

  text = parts.join(split.separator)
  again = split.cut(text)
  if again != parts {
    listing = again.map(part => json.quote(part)).join(" + ")
    fail Refusal { place, reason: "{json.quote(text)} would split differently, as {listing}" }
  }

  :scalar(:text(text), none)
}

fn edited_parts(split: Split, edited: Fields, place: Place) -> List<Text> {
  var parts = List<Text>()
  for index, target in split.targets {
    value = edited.get(target) else continue
    :scalar(:text(part), _) = value
      else fail Refusal { place, reason: "{name_text(target)} has to be text" }
    if parts.size < index {
      missing = name_text(split.targets[parts.size])
      fail Refusal { place, reason: "there can't be {name_text(target)} without {missing}" }
    }

    parts.push(part)
  }

  parts
}

fn difference(was: Value?, now: Value?) -> Action? {
  match (was, now) {
    (none, none) => none
    (none, some(added)) => :add(added)
    (some(removed), none) => :remove(removed)
    (some(a), some(b)) => if values.is_same(a, b) { none } else { :replace(a, b) }
  }
}
