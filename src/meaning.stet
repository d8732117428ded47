// What a mapping means, for proofs. Backward makes a record that `maps_to` the edited one, and
// forward finds whatever a record `maps_to`. Together those are the round trip.
import ./field_paths { value_at }
import ./mappings { Conversion, Matching, Piece, are_independent, has_source, ignores }
import ./parcels { are_keyed, key_in }
import ./splitting { Split, parts_of }
import ./values { Fields, Record, Value, alike }

pub spec fn maps_to(pieces: [Piece], customer: Record, carrier: Fields) -> Bool {
  (every name, _ in carrier {
    any piece in pieces { piece.makes(name) }
  }) and every piece in pieces { shows(piece, customer, carrier) }
}

// Whether the carrier's fields that this piece makes are right.
pub spec fn shows(piece: Piece, customer: Record, carrier: Fields) -> Bool {
  match piece.rule {
    :nest(target, pieces) => match carrier.get(target) {
      none => maps_to(pieces, customer, Map())
      some(:record(inner)) =>
        not inner.fields.is_empty() and maps_to(pieces, customer, inner.fields)
      else => false
    }
    :link(source, conversion) => converts_to(conversion, value_at(customer, source), carrier)
  }
}

pub spec fn converts_to(conversion: Conversion, value: Value?, carrier: Fields) -> Bool {
  match conversion {
    :rename(target) | :key(target) => match (value, carrier.get(target)) {
      (none, none) => true
      (some(a), some(b)) => alike(a, b)
      else => false
    }
    :translate(target, codes) => match (value, carrier.get(target)) {
      (none, none) => true
      (some(:scalar(a, _)), some(:scalar(b, _))) => codes.get(a) == b
      else => false
    }
    :split(split) => match value {
      none | some(:scalar(:null, _)) => has_parts(split, [], carrier)
      some(:scalar(:text(text), _)) => has_parts(split, parts_of(split, text), carrier)
      else => false
    }
    :parcels(matching) => lists_match(matching, value, carrier.get(matching.target))
  }
}

pub spec fn has_parts(split: Split, parts: [[u8]], carrier: Fields) -> Bool {
  every index, target in split.targets {
    if index < parts.size {
      carrier.get(target) is some(:scalar(:text(part), _)) and part == parts[index]
    } else {
      not carrier.has(target)
    }
  }
}

pub spec fn lists_match(matching: Matching, customer: Value?, carrier: Value?) -> Bool {
  match (customer, carrier) {
    (none | some(:scalar(:null, _)), none) => true
    (some(:list(a, _)), some(:list(b, _))) => are_keyed(a, matching.customer_key)
      and a.size == b.size
      and every i in 0..a.size { parcels_match(matching, a[i], b[i]) }
    else => false
  }
}

pub spec fn parcels_match(matching: Matching, customer: Value, carrier: Value) -> Bool {
  customer is :record(a) and carrier is :record(b) and maps_to(matching.pieces, a, b.fields)
}

// Whether two of the customer's records are the same wherever the piece looks.
pub spec fn look_the_same(piece: Piece, a: Record, b: Record) -> Bool {
  every source: List<Text> {
    if has_source(piece, source) { identical(value_at(a, source), value_at(b, source)) }
  }
}

pub proof fn shows_the_same(piece: Piece, a: Record, b: Record, carrier: Fields) {
  require look_the_same(piece, a, b), shows(piece, a, carrier)
  claim shows(piece, b, carrier)

  if piece.rule is :nest(target, pieces) {
    fields: Fields = if carrier.get(target) is some(:record(inner)) { inner.fields } else { Map() }
    prove every inner in pieces { shows(inner, b, fields) } by {
      shows_the_same(inner, a, b, fields)
    }
  }
}

pub proof fn keys_match(matching: Matching, customer: Value, carrier: Value) {
  require parcels_match(matching, customer, carrier)
  claim key_in(customer, matching.customer_key) == key_in(carrier, [matching.carrier_key])
}
