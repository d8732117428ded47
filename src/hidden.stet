// What it means to keep the customer's hidden fields, for proofs. A field is hidden if no piece
// maps it, a field inside it or one around it.
import ./field_paths { survives, value_at }
import ./mappings { Matching, Piece, ignores, is_outside }
import ./meaning { look_the_same }
import ./parcels { key_in }
import ./values { Record, Value }

// Every hidden field is just as it was, and so is any data on the way to a mapped field. That goes
// for both the record and its parcels at any depth.
pub spec fn keeps_hidden(pieces: [Piece], was: Record, now: Record) -> Bool {
  have_same_hidden(pieces, was, now)
    and keeps_the_way(pieces, was, now)
    and every piece in pieces { lists_keep_hidden(piece, was, now) }
}

pub spec fn have_same_hidden(pieces: [Piece], a: Record, b: Record) -> Bool {
  every path: List<Text> {
    if pieces.all(piece => ignores(piece, path)) { identical(value_at(a, path), value_at(b, path)) }
  }
}

// Under `rename a.b -> x`, the customer's `a` is neither hidden nor mapped, but it's still theirs.
pub spec fn keeps_the_way(pieces: [Piece], was: Record, now: Record) -> Bool {
  every path: List<Text> {
    if pieces.all(piece => is_outside(piece, path)) {
      survives(value_at(was, path), value_at(now, path))
    }
  }
}

pub spec fn lists_keep_hidden(piece: Piece, was: Record, now: Record) -> Bool {
  match piece.rule {
    :nest(_, pieces) => every inner in pieces { lists_keep_hidden(inner, was, now) }
    :link(source, :parcels(matching)) => {
      parcels_keep_hidden(matching, value_at(was, source), value_at(now, source))
    }
    :link(_, :rename(_) | :translate(_, _) | :split(_)) => true
  }
}

// Each parcel has the hidden fields of the original with its key, wherever that was in the list.
pub spec fn parcels_keep_hidden(matching: Matching, was: Value?, now: Value?) -> Bool {
  some(:list(items, _)) = now else return true
  every item in items {
    item is :record(parcel)
      and keeps_hidden(matching.pieces, original_of(item, was, matching.customer_key), parcel)
  }
}

// A new parcel's original is an empty record, so it has no hidden fields.
pub spec fn original_of(parcel: Value, list: Value?, key_path: [Text]) -> Record {
  some(:list(items, _)) = list else return Record {}
  found = items.first_where(item => key_in(item, key_path) == key_in(parcel, key_path))
  if found is some(:record(original)) { original } else { Record {} }
}

pub proof fn lists_still_keep_hidden(piece: Piece, a: Record, b: Record, was: Record, now: Record) {
  require lists_keep_hidden(piece, a, b), look_the_same(piece, a, was), look_the_same(piece, b, now)
  claim lists_keep_hidden(piece, was, now)

  if piece.rule is :nest(_, pieces) {
    prove every inner in pieces { lists_keep_hidden(inner, was, now) } by {
      lists_still_keep_hidden(inner, a, b, was, now)
    }
  }
}
