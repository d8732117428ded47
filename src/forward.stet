// Runs a mapping forward, from the customer's record to the carrier's.
import ./field_paths
import ./mappings { Conversion, Mapping, Matching, Piece }
import ./meaning { converts_to, lists_match, maps_to, parcels_match, shows }
import ./parcels
import ./places { Place }
import ./splitting { Split }
import ./translating { Codes }
import ./values { Fields, Record, Scalar, Value, alike, alike_fields }
import ./writing { one_line }

// The customer's record doesn't suit the piece at this place, or at the top, the whole mapping.
pub data Misfit { place: Place, reason: Text }

// What one piece did. It made the first `made_count` of the carrier's fields at its place. That's
// none if the customer's field is absent, and only some if a split found too few parts.
pub data Step { place: Place, made_count: Size }

pub data Mapped { carrier: Fields, steps: List<Step> }

pub fn run(mapping: Mapping, customer: Record) -> Mapped {
  claim every wanted: Fields {
    if maps_to(mapping.pieces, customer, wanted) {
      succeeds and alike_fields(result.carrier, wanted)
    }
  }

  var steps = List<Step>()
  carrier = map_block(mapping.pieces, customer, Place.top(), edit steps)
  Mapped { carrier, steps }
}

fn map_block(pieces: [Piece], customer: Record, place: Place, edit steps: List<Step>) -> Fields {
  claim every wanted: Fields {
    if maps_to(pieces, customer, wanted) { succeeds and alike_fields(result, wanted) }
  }

  var carrier: Fields = Map()
  for index, piece in pieces {
    invariant every wanted: Fields {
      if maps_to(pieces, customer, wanted) { is_share(carrier, pieces[..index], wanted) }
    }

    add_all(edit carrier, map_piece(piece, customer, place.through(piece), edit steps))
  }

  carrier
}

// Whether `share` is just the part of `whole` that these pieces make.
spec fn is_share(share: Fields, pieces: [Piece], whole: Fields) -> Bool {
  (every name, a in share { whole.get(name) is some(b) and alike(a, b) })
    and every name, _ in whole {
      every piece in pieces {
        if piece.makes(name) { share.has(name) }
      }
    }
}

fn add_all(edit fields: Fields, more: Fields) {
  claim every name: Text {
    identical(fields.get(name), more.get(name) else (old fields).get(name))
  }

  for name, value in more { fields[name] = value }
}

fn map_piece(piece: Piece, customer: Record, place: Place, edit steps: List<Step>) -> Fields {
  claim every wanted: Fields {
    if shows(piece, customer, wanted) { succeeds and is_share(result, [piece], wanted) }
  }

  // A listed code is translated. Any other passes unchanged under `else keep`, and otherwise fails.
  claim if piece.rule is :link(source, :translate(target, codes))
      and field_paths.value_at(customer, source) is some(:scalar(code, _)) {
    if codes.keeps_unlisted or codes.translations.has(code) {
      succeeds
        and result.get(target) is some(:scalar(sent, _))
        and sent == (codes.translations.get(code) else code)
    } else {
      fails
    }
  }

  var made: Fields = Map()
  match piece.rule {
    :nest(target, pieces) => {
      fields = map_block(pieces, customer, place, edit steps)
      if not fields.is_empty() { made[target] = :record(Record { fields }) }
    }
    :link(source, conversion) => {
      step_index = steps.size  // A match's step comes before those of its parcels.
      steps.push(Step { place, made_count: 0 })
      found = field_paths.find(customer, source)
      if not conversion.counts_as_absent(found) and found is some(value) {
        match conversion {
          :rename(target) | :key(target) => made[target] = value
          :translate(target, codes) => made[target] = :scalar(translate(codes, value, place), none)
          :split(split) => made = split_parts(split, value, place)
          :parcels(list) => made[list.target] = map_parcels(list, value, place, edit steps)
        }

        steps[step_index].made_count = made.size
      }
    }
  }

  made
}

fn translate(codes: Codes, value: Value, place: Place) -> Scalar {
  if value is :scalar(code, _) and codes.get(code) is some(translated) { return translated }
  problem = if codes.keeps_unlisted { "isn't a code" } else { "isn't in the table" }
  fail Misfit { place, reason: "{one_line(value)} {problem}" }
}

fn split_parts(split: Split, value: Value, place: Place) -> Fields {
  :scalar(:text(text), _) = value else fail Misfit { place, reason: "it isn't text" }
  var fields: Fields = Map()
  parts = split.cut(text)
  for index, part in parts {
    invariant every i in 0..index { fields.has(split.targets[i]) }
    invariant every name, held in fields {
      any i in 0..index {
        name == split.targets[i] and identical(held, :scalar(:text(parts[i]), none))
      }
    }

    fields[split.targets[index]] = :scalar(:text(part), none)
  }

  fields
}

fn map_parcels(matching: Matching, list: Value, place: Place, edit steps: List<Step>) -> Value {
  claim every wanted: Value {
    if lists_match(matching, list, wanted) { succeeds and alike(result, wanted) }
  }

  originals = parcels.by_key_or_fail(list, matching.customer_key) catch e {
    fail Misfit { place, reason: e.reason }
  }

  var items = List<Value>()
  for index in 0..originals.size {
    invariant items.size == index
    invariant every wanted: Value {
      if lists_match(matching, list, wanted) and wanted is :list(all, _) {
        every i in 0..index { alike(items[i], all[i]) }
      }
    }

    key = originals.key_at(index)
    parcel = originals.value_at(index)
    fields = map_block(matching.pieces, parcel, place.at_parcel(matching, key), edit steps)
    items.push(:record(Record { fields }))
  }

  :list(items, none)
}
