// Runs a mapping backward, merging the carrier's edited record into the customer's.
import json
import ./field_paths { FieldPath, name_text }
import ./forward { Misfit }
import ./hidden {
  field_keeps_hidden, have_same_hidden, keeps_hidden, keeps_the_way, keeps_hidden_inside, items_of,
  original_of, parcels_keep_hidden,
}
import ./mappings { Conversion, Mapping, Matching, Piece, is_reversible, is_reversible_inside }
import ./meaning { converts_to, has_parts, lists_match, maps_to, parcels_match, shows }
import ./moves { Moves }
import ./names { NameCursor }
import ./parcels { Parcels, key_in }
import ./places { Place }
import ./replacement { Event, has_no, list_has_no, parcel_has_no }
import ./splitting { Split }
import ./translating { Codes, Synonyms }
import ./values { Fields, Record, Scalar, Value }
import ./writing { one_line, scalar_text }

part backward_codes, backward_lists, backward_proofs

// The edit at this place can't be carried back.
pub data Refusal { place: Place, reason: Text }

// Something for the customer to change.
pub data Change {
  place: Place,
  action: Action,
  choices: List<Choice>,
  waits_for_moves: Bool,   // It may not be true of the record until parcels have left.
  fills_new_parcel: Bool,  // It's folded into that parcel's addition.
} where not fills_new_parcel or action is :add(_) | :add_parcel(_)

// Any of these codes would do at this place, and the first was chosen.
pub data Choice { place: Place, codes: Synonyms } where codes.value.size > 1

pub type Action =
  | add(Value)
  | remove(Value)
  | replace(was: Value, now: Value)
  | add_parcel(Record)
  | remove_parcel(Record)
  | rekey(original: Place, key: Scalar)
  | move(original: Place, corrected: Place)
  | reorder(key_path: FieldPath, keys: List<Scalar>)

pub data Merged { customer: Record, changes: List<Change> }

// Where the merge has got to. Only the nearest parcel counts as the one that it's in, so inside a
// box that has moved to a new pallet, `is_in_new_parcel` is false.
data Spot { place: Place, is_in_new_parcel: Bool }

fn Spot.through(self, piece: Piece) -> Spot {
  Spot { place: @place.through(piece), is_in_new_parcel: @is_in_new_parcel }
}

fn Spot.at_parcel(self, matching: Matching, key: Scalar, is_new: Bool) -> Spot {
  Spot { place: @place.at_parcel(matching, key), is_in_new_parcel: is_new }
}

fn Spot.change(
  self,
  take action: Action,
  take choices: List<Choice> = [],
  waits_for_moves: Bool = false,
) -> Change {
  // Any other change inside a new parcel is on account of a box that moves into it.
  fills_new_parcel = @is_in_new_parcel and action is :add(_) | :add_parcel(_)
  Change { place: @place, action, choices, waits_for_moves, fills_new_parcel }
}

pub spec fn has_removal(changes: [Change]) -> Bool {
  any change in changes { change.action is :remove_parcel(_) }
}

pub spec fn has_addition(changes: [Change]) -> Bool {
  any change in changes { change.action is :add_parcel(_) }
}

pub fn run(mapping: Mapping, take customer: Record, edited: Fields, moves: Moves) -> Merged {
  // No hidden field is lost or changed, and reordered, rekeyed or moved parcels keep their own.
  claim if succeeds {
    keeps_hidden(mapping.pieces, moves, old customer, result.customer)
  }

  claim if succeeds { maps_to(mapping.pieces, result.customer, edited) }

  // A parcel's removal is reported just if one is gone, and an addition just if one is new.
  claim if succeeds {
    has_removal(result.changes)
        != has_no(:loss, mapping.pieces, moves, old customer, result.customer)
      and has_addition(result.changes)
        != has_no(:gain, mapping.pieces, moves, old customer, result.customer)
  }

  var changes = List<Change>()
  top = Spot { place: Place.top(), is_in_new_parcel: false }
  merge_block(mapping.pieces, edit customer, edited, moves, top, edit changes)
  if changes.any(change => change.action is :move(_, _)) { order_around_moves(edit changes) }
  Merged { customer, changes }
}

// Going from the outside in, a pallet has been added, rekeyed or moved before a box enters it. And
// a box isn't named for its edits until any other that had its key has left.
fn order_around_moves(edit changes: List<Change>) {
  claim notes_parcels(old changes, changes, true, true)

  changes.sort_by(change => (change.waits_for_moves, change.place.depth()))
}

// An accepted correction, mapped forward again, gives exactly the corrected record.
pub proof fn correction_maps_forward(
  mapping: Mapping,
  customer: Record,
  edited: Fields,
  moves: Moves,
) {
  claim if run(mapping, customer, edited, moves) returns merged {
    values.alike_fields(forward.run(mapping, merged.customer).carrier, edited)
  }
}

fn merge_block(
  pieces: [Piece],
  edit customer: Record,
  edited: Fields,
  moves: Moves,
  spot: Spot,
  edit changes: List<Change>,
) {
  proved require is_reversible(pieces)
  claim if succeeds { maps_to(pieces, customer, edited) }
  claim if succeeds { keeps_hidden(pieces, moves, old customer, customer) }
  claim if succeeds {
    notes_block(old changes, changes, pieces, moves, old customer, customer)
  }

  for name, _ in edited {
    if not pieces.any(piece => piece.makes(name)) {
      fail Refusal { place: spot.place.at_carrier_field(name), reason: "no piece makes this field" }
    }
  }

  for index, piece in pieces {
    invariant every i in 0..index { shows(pieces[i], customer, edited) }
    invariant have_same_hidden(pieces[..index], old customer, customer)
    invariant keeps_the_way(pieces[..index], old customer, customer)
    invariant every i in 0..index {
      keeps_hidden_inside(pieces[i], moves, old customer, customer)
    }

    invariant notes_block(old changes, changes, pieces[..index], moves, old customer, customer)

    spec before = customer
    merge_piece(piece, edit customer, edited, moves, spot, edit changes)

    // The pieces share none of the customer's data, so this one hasn't undone the earlier ones.
    prove every i in 0..index { shows(pieces[i], customer, edited) } by {
      meaning.shows_the_same(pieces[i], before, customer, edited)
    }

    prove every i in 0..index {
      keeps_hidden_inside(pieces[i], moves, old customer, customer)
    } by {
      hidden.still_keeps_hidden_inside(
        pieces[i],
        moves,
        old customer,
        before,
        old customer,
        customer,
      )
    }

    proof hidden.still_keeps_hidden_inside(piece, moves, before, customer, old customer, customer)

    proof compare_earlier(pieces[..index], moves, old customer, before, customer)
    proof replacement.lists_compare_the_same(piece, moves, before, customer, old customer, customer)
  }
}

fn merge_piece(
  piece: Piece,
  edit customer: Record,
  edited: Fields,
  outer_moves: Moves,
  outer: Spot,
  edit changes: List<Change>,
) {
  proved require is_reversible_inside(piece)
  claim if succeeds { shows(piece, customer, edited) }
  claim if succeeds { have_same_hidden([piece], old customer, customer) }
  claim if succeeds { keeps_the_way([piece], old customer, customer) }
  claim if succeeds {
    keeps_hidden_inside(piece, outer_moves, old customer, customer)
  }

  claim if succeeds {
    notes_block(old changes, changes, [piece], outer_moves, old customer, customer)
  }

  spot = outer.through(piece)
  moves = outer_moves.through(piece)
  match piece.rule {
    :nest(target, pieces) => {
      inner = nested_fields(edited, target, spot.place)
      merge_block(pieces, edit customer, inner, moves, spot, edit changes)
    }
    :link(source, conversion) => {
      was = field_paths.find(customer, source)
      now = convert_back(conversion, was, edited, moves, spot, edit changes)
      some(value) = now else return field_paths.remove(edit customer, source)
      field_paths.put(edit customer, source, value) catch blocked {
        parent = outer.place.customer_field(source[..blocked.depth])
        fail Refusal {
          place: spot.place,
          reason: "the customer's {parent} isn't a record, so it can't hold this",
        }
      }
    }
  }
}

fn nested_fields(edited: Fields, target: Str, place: Place) -> Fields {
  value = edited.get(target) else return Map()
  :record(record) = value else fail Refusal { place, reason: "it has to be a record" }
  if record.fields.is_empty() {
    fail Refusal { place, reason: "an empty record is never made, so remove it altogether" }
  }

  record.fields
}

// Returns what the customer's field has to hold, or none if it has to be absent.
fn convert_back(
  conversion: Conversion,
  was: Value?,
  edited: Fields,
  moves: Moves,
  spot: Spot,
  edit changes: List<Change>,
) -> Value? {
  proved require if conversion is :parcels(matching) { is_reversible(matching.pieces) }
  claim if succeeds { converts_to(conversion, result, edited) }
  claim if succeeds { field_keeps_hidden(conversion, moves, was, result) }
  claim if succeeds {
    if conversion is :parcels(list) {
      notes_list(old changes, changes, list, moves, was, result)
    } else {
      notes_parcels(old changes, changes, true, true)
    }
  }

  // Only a code is ever chosen. `translate_back` claims when.
  claim if succeeds and conversion is :rename(_) | :key(_) | :split(_) {
    every change in changes[(old changes).size..] { change.choices.is_empty() }
  }

  match conversion {
    :rename(target) => change_field(was, edited.get(target), spot, edit changes)
    :key(target) => key_back(was, edited.get(target))
    :translate(target, codes) => translate_back(codes, was, edited.get(target), spot, edit changes)
    :split(split) => {
      now = join_parts(split, edited, spot.place)
      if now is none and conversion.counts_as_absent(was) { return was }
      change_field(was, now, spot, edit changes)
    }
    :parcels(matching) =>
      merge_list(matching, was, edited.get(matching.target), moves, spot, edit changes)
  }
}

// Notes the change and returns `now`, unless it's the same data as `was`, whose spelling then
// stays.
fn change_field(
  was: Value?,
  take now: Value?,
  spot: Spot,
  edit changes: List<Change>,
  take choices: List<Choice> = [],
) -> Value? {
  if now is some(value) {
    proof values.alike_itself(value)
  }

  action = difference(was, now) else return was
  changes.push(spot.change(action, choices))
  now
}

// A new key is no change of its own, since its parcel's addition, rekey or move tells of it.
fn key_back(was: Value?, now: Value?) -> Value? {
  if now is some(value) {
    proof values.alike_itself(value)
  }

  if difference(was, now) is none { was } else { now }
}

fn join_parts(split: Split, edited: Fields, place: Place) -> Value? {
  parts = edited_parts(split, edited, place)
  if parts.is_empty() { return none }

  text = parts.join(split.separator)
  again = split.cut(text)
  if again != parts {
    listing = again.map(part => json.quote(part)).join(" + ")
    fail Refusal { place, reason: "{json.quote(text)} would split differently, as {listing}" }
  }

  :scalar(:text(text), none)
}

fn edited_parts(split: Split, edited: Fields, place: Place) -> List<Text> {
  claim if succeeds { has_parts(split, result, edited) }

  var parts = List<Text>()
  for index, target in split.targets {
    value = edited.get(target) else continue
    :scalar(:text(part), _) = value
      else fail Refusal { place, reason: "{name_text(target)} has to be text" }
    if parts.size < index {
      missing = name_text(split.targets[parts.size])
      fail Refusal { place, reason: "there can't be {name_text(target)} without {missing}" }
    }

    parts.push(part)
  }

  parts
}

fn difference(was: Value?, now: Value?) -> Action? {
  match (was, now) {
    (none, none) => none
    (none, some(added)) => :add(added)
    (some(removed), none) => :remove(removed)
    (some(a), some(b)) => if values.is_same(a, b) { none } else { :replace(a, b) }
  }
}
