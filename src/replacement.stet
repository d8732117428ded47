// What it means to replace a parcel, for proofs. It's said of the customer's records before and
// after, and not of the changes that are reported.
import ./field_paths { value_at }
import ./mappings { Matching, Piece }
import ./meaning { look_the_same }
import ./parcels { key_in }
import ./values { Record, Value }

// One parcel is gone and another is new, which is just how a changed key looks.
pub spec fn replaces_parcel(pieces: [Piece], was: Record, now: Record) -> Bool {
  not has_parcels_of(pieces, now, was) and not has_parcels_of(pieces, was, now)
}

// Each of the other record's parcels, at any depth, has one with its key in the same list here.
pub spec fn has_parcels_of(pieces: [Piece], record: Record, other: Record) -> Bool {
  every piece in pieces { lists_have_parcels_of(piece, record, other) }
}

pub spec fn lists_have_parcels_of(piece: Piece, record: Record, other: Record) -> Bool {
  match piece.rule {
    :nest(_, pieces) => has_parcels_of(pieces, record, other)
    :link(source, :parcels(matching)) => {
      list_has_parcels_of(
        matching,
        items_of(value_at(record, source)),
        items_of(value_at(other, source)),
      )
    }
    :link(_, :rename(_) | :translate(_, _) | :split(_)) => true
  }
}

pub spec fn items_of(list: Value?) -> [Value] {
  if list is some(:list(items, _)) { items } else { [] }
}

pub spec fn list_has_parcels_of(matching: Matching, items: [Value], others: [Value]) -> Bool {
  every other in others { list_has_parcel(matching, items, other) }
}

pub spec fn list_has_parcel(matching: Matching, items: [Value], other: Value) -> Bool {
  key = key_in(other, matching.customer_key)
  items.first_where(item => key_in(item, matching.customer_key) == key) is some(:record(parcel))
    and other is :record(wanted)
    and has_parcels_of(matching.pieces, parcel, wanted)
}

pub proof fn lists_compare_the_same(piece: Piece, a: Record, b: Record, was: Record, now: Record) {
  require look_the_same(piece, a, was), look_the_same(piece, b, now)
  claim lists_have_parcels_of(piece, a, b) == lists_have_parcels_of(piece, was, now)
  claim lists_have_parcels_of(piece, b, a) == lists_have_parcels_of(piece, now, was)

  if piece.rule is :nest(_, pieces) {
    prove every inner in pieces {
      lists_have_parcels_of(inner, a, b) == lists_have_parcels_of(inner, was, now)
        and lists_have_parcels_of(inner, b, a) == lists_have_parcels_of(inner, now, was)
    } by {
      lists_compare_the_same(inner, a, b, was, now)
    }
  }
}
