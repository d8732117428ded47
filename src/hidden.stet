// What it means to keep the customer's hidden fields, for proofs. A field is hidden if no piece
// maps it, a field inside it or one around it.
import ./field_paths { survives, value_at }
import ./mappings { Conversion, Matching, Piece, ignores, is_outside }
import ./meaning { look_the_same }
import ./moves { Moves }
import ./parcels { key_in }
import ./translating { Codes }
import ./values { Record, Scalar, Value, alike }

// Every hidden field is just as it was, and so is any data on the way to a mapped field. That goes
// for both the record and its parcels at any depth.
pub spec fn keeps_hidden(pieces: [Piece], moves: Moves, was: Record, now: Record) -> Bool {
  have_same_hidden(pieces, was, now)
    and keeps_the_way(pieces, was, now)
    and every piece in pieces { keeps_hidden_inside(piece, moves, was, now) }
}

pub spec fn have_same_hidden(pieces: [Piece], a: Record, b: Record) -> Bool {
  every path: List<Text> {
    if pieces.all(piece => ignores(piece, path)) { identical(value_at(a, path), value_at(b, path)) }
  }
}

// Under `rename a.b -> x`, the customer's `a` is neither hidden nor mapped, but it's still theirs.
pub spec fn keeps_the_way(pieces: [Piece], was: Record, now: Record) -> Bool {
  every path: List<Text> {
    if pieces.all(piece => is_outside(piece, path)) {
      survives(value_at(was, path), value_at(now, path))
    }
  }
}

pub spec fn keeps_hidden_inside(piece: Piece, outer: Moves, was: Record, now: Record) -> Bool {
  moves = outer.through(piece)
  match piece.rule {
    :nest(_, pieces) => every inner in pieces { keeps_hidden_inside(inner, moves, was, now) }
    :link(source, conversion) => {
      field_keeps_hidden(conversion, moves, value_at(was, source), value_at(now, source))
    }
  }
}

// A mapped field can hide something too: how it's spelled, which of several codes it has, or that
// it's null and not absent. It never changes in a way that the carrier couldn't see.
pub spec fn field_keeps_hidden(
  conversion: Conversion,
  moves: Moves,
  was: Value?,
  now: Value?,
) -> Bool {
  match conversion {
    :rename(_) | :key(_) => identical(was, now) or not hold_same_data(was, now)
    :translate(_, codes) => identical(was, now) or not share_translation(codes, was, now)
    :split(_) => identical(was, now) or not (hold_same_data(was, now) or are_blank(was, now))
    :parcels(matching) => (identical(was, now) or not are_blank(was, now))
      and parcels_keep_hidden(matching, moves, was, now)
  }
}

spec fn hold_same_data(a: Value?, b: Value?) -> Bool {
  a is some(x) and b is some(y) and alike(x, y)
}

spec fn are_blank(a: Value?, b: Value?) -> Bool {
  a is none | some(:scalar(:null, _)) and b is none | some(:scalar(:null, _))
}

spec fn share_translation(codes: Codes, a: Value?, b: Value?) -> Bool {
  a is some(:scalar(x, _)) and b is some(:scalar(y, _)) and codes.get(x) == codes.get(y)
}

// Each parcel has the hidden fields of its original, wherever that was. A new parcel has none.
pub spec fn parcels_keep_hidden(
  matching: Matching,
  moves: Moves,
  was: Value?,
  now: Value?,
) -> Bool {
  every item in items_of(now) {
    item is :record(parcel)
      and key_in(item, matching.customer_key) is some(key)
      and keeps_hidden(
        matching.pieces,
        moves.at_parcel(key),
        original_of(key, moves, items_of(was), matching.customer_key) else Record {},
        parcel,
      )
  }
}

pub spec fn items_of(list: Value?) -> [Value] {
  if list is some(:list(items, _)) { items } else { [] }
}

// A parcel's original is the one that a move names. Failing that, it's the one with the same key in
// its parent's original, unless a move has taken that.
pub spec fn original_of(key: Scalar, moves: Moves, items: [Value], key_path: [Text]) -> Record? {
  if moves.named_origin(key) is some(origin) { return origin.parcel }
  found = items.first_where(item => key_in(item, key_path) == key)
  if found is some(:record(original)) and not moves.takes(key) { original } else { none }
}

pub proof fn still_keeps_hidden_inside(
  piece: Piece,
  outer: Moves,
  a: Record,
  b: Record,
  was: Record,
  now: Record,
) {
  require keeps_hidden_inside(piece, outer, a, b),
    look_the_same(piece, a, was),
    look_the_same(piece, b, now)
  claim keeps_hidden_inside(piece, outer, was, now)

  if piece.rule is :nest(_, pieces) {
    prove every inner in pieces { keeps_hidden_inside(inner, outer.through(piece), was, now) } by {
      still_keeps_hidden_inside(inner, outer.through(piece), a, b, was, now)
    }
  }
}
