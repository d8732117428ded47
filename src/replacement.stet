// What it means to replace a parcel, for proofs. It's said of the customer's records before and
// after, and not of the changes that are reported.
import ./field_paths { value_at }
import ./hidden { items_of, original_of }
import ./mappings { Matching, Piece }
import ./meaning { look_the_same }
import ./moves { Moves }
import ./parcels { key_in }
import ./values { Record, Value }

// An original that no parcel comes from is a loss, and a parcel that has no original is a gain.
pub type Event = loss | gain

// One parcel is gone and another is new, which is just how a changed key looks without a move.
pub spec fn replaces_parcel(pieces: [Piece], moves: Moves, was: Record, now: Record) -> Bool {
  not has_no(:loss, pieces, moves, was, now) and not has_no(:gain, pieces, moves, was, now)
}

// This covers every list, at any depth.
pub spec fn has_no(event: Event, pieces: [Piece], moves: Moves, was: Record, now: Record) -> Bool {
  every piece in pieces { piece_has_no(event, piece, moves, was, now) }
}

pub spec fn piece_has_no(
  event: Event,
  piece: Piece,
  outer: Moves,
  was: Record,
  now: Record,
) -> Bool {
  moves = outer.through(piece)
  match piece.rule {
    :nest(_, pieces) => has_no(event, pieces, moves, was, now)
    :link(source, :parcels(matching)) => {
      list_has_no(
        event,
        matching,
        moves,
        items_of(value_at(was, source)),
        items_of(value_at(now, source)),
      )
    }
    :link(_, :rename(_) | :key(_) | :translate(_, _) | :split(_)) => true
  }
}

pub spec fn list_has_no(
  event: Event,
  matching: Matching,
  moves: Moves,
  was: [Value],
  now: [Value],
) -> Bool {
  (event == :gain or every original in was { is_kept(matching, moves, original, now) })
    and every item in now { parcel_has_no(event, matching, moves, was, item) }
}

// A move takes the original, or else its key is still in the list and no move has given it away.
pub spec fn is_kept(matching: Matching, moves: Moves, original: Value, now: [Value]) -> Bool {
  key = key_in(original, matching.customer_key) else return false
  moves.takes(key)
    or (moves.named_origin(key) is none
      and any item in now { key_in(item, matching.customer_key) == key })
}

pub spec fn parcel_has_no(
  event: Event,
  matching: Matching,
  moves: Moves,
  was: [Value],
  item: Value,
) -> Bool {
  :record(parcel) = item else return false
  key = key_in(item, matching.customer_key) else return false
  original = original_of(key, moves, was, matching.customer_key)
  (event == :loss or original is not none)
    and has_no(event, matching.pieces, moves.at_parcel(key), original else Record {}, parcel)
}

pub proof fn lists_compare_the_same(
  piece: Piece,
  outer: Moves,
  a: Record,
  b: Record,
  was: Record,
  now: Record,
) {
  require look_the_same(piece, a, was), look_the_same(piece, b, now)
  claim compare_the_same(piece, outer, a, b, was, now)

  if piece.rule is :nest(_, pieces) {
    prove every inner in pieces {
      compare_the_same(inner, outer.through(piece), a, b, was, now)
    } by {
      lists_compare_the_same(inner, outer.through(piece), a, b, was, now)
    }
  }
}

pub spec fn compare_the_same(
  piece: Piece,
  moves: Moves,
  a: Record,
  b: Record,
  was: Record,
  now: Record,
) -> Bool {
  piece_has_no(:loss, piece, moves, a, b) == piece_has_no(:loss, piece, moves, was, now)
    and piece_has_no(:gain, piece, moves, a, b) == piece_has_no(:gain, piece, moves, was, now)
}
