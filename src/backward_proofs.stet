// The terms and lemmas for proving that a merge reports when parcels come and go, and when a code
// is chosen.
part of backward

// If the customer's field has got a new code, these are all that have its translation.
spec fn candidates(codes: Codes, was: Value?, now: Value?) -> [Scalar] {
  some(:scalar(code, _)) = now else return []
  if was is some(:scalar(own, _)) and own == code { return [] }
  translation = codes.get(code) else return []
  translating.codes_for(codes.translations, codes.translations.size, translation)
}

// If there were several codes, the field's change names them all, beginning with the one that the
// field holds now. Otherwise it has no choice.
spec fn notes_choice(changes: [Change], place: Place, codes: [Scalar], now: Value?) -> Bool {
  if codes.size <= 1 {
    return every change in changes { change.choices.is_empty() }
  }

  changes is [change]
    and change.choices is [choice]
    and identical(choice.place, place)
    and choice.codes.value == codes
    and now is some(:scalar(code, _))
    and code == codes[0]
}

// From `was` to `now`, the changes have gained a removal just if a parcel is gone, and an addition
// just if one is new.
spec fn notes_parcels(was: [Change], now: [Change], none_gone: Bool, none_new: Bool) -> Bool {
  has_removal(now) == (has_removal(was) or not none_gone)
    and has_addition(now) == (has_addition(was) or not none_new)
}

spec fn notes_block(
  was: [Change],
  now: [Change],
  pieces: [Piece],
  moves: Moves,
  original: Record,
  merged: Record,
) -> Bool {
  none_gone = has_no(:loss, pieces, moves, original, merged)
  notes_parcels(was, now, none_gone, has_no(:gain, pieces, moves, original, merged))
}

spec fn notes_list(
  was: [Change],
  now: [Change],
  matching: Matching,
  moves: Moves,
  original: Value?,
  merged: Value?,
) -> Bool {
  notes_parcels(
    was,
    now,
    list_has_no(:loss, matching, moves, items_of(original), items_of(merged)),
    list_has_no(:gain, matching, moves, items_of(original), items_of(merged)),
  )
}

// This is `parcel_has_no`, for originals that are looked up by key.
spec fn merged_has_no(
  event: Event,
  matching: Matching,
  moves: Moves,
  originals: Parcels,
  key: Scalar,
  item: Value,
) -> Bool {
  :record(parcel) = item else return false
  original = moves.merge_base(originals, key)
  (event == :loss or original is not none)
    and has_no(event, matching.pieces, moves.at_parcel(key), original else Record {}, parcel)
}

spec fn notes_items(
  was: [Change],
  now: [Change],
  matching: Matching,
  moves: Moves,
  originals: Parcels,
  keys: Parcels,
  items: [Value],
) -> Bool {
  items.size <= keys.size
    and notes_parcels(
      was,
      now,
      every i, item in items {
        merged_has_no(:loss, matching, moves, originals, keys.key_at(i), item)
      },
      every i, item in items {
        merged_has_no(:gain, matching, moves, originals, keys.key_at(i), item)
      },
    )
}

proof fn finds_original(
  key: Scalar,
  moves: Moves,
  was: [Value],
  originals: Parcels,
  key_path: [Text],
) {
  require parcels.are_parcels_of(originals, was, key_path)
  claim identical(original_of(key, moves, was, key_path), moves.merge_base(originals, key))
}

// What holds of each merged parcel and its original holds of the two lists.
proof fn compare_lists(
  event: Event,
  matching: Matching,
  moves: Moves,
  was: [Value],
  originals: Parcels,
  now: [Value],
  wanted: Parcels,
) {
  require parcels.are_parcels_of(originals, was, matching.customer_key), now.size == wanted.size
  require every i, item in now { key_in(item, matching.customer_key) == wanted.key_at(i) }
  claim list_has_no(event, matching, moves, was, now)
    == ((event == :gain or every key, _ in originals { moves.keeps(wanted, key) })
      and every i, item in now {
        merged_has_no(event, matching, moves, originals, wanted.key_at(i), item)
      })

  prove every i, item in now {
    parcel_has_no(event, matching, moves, was, item)
      == merged_has_no(event, matching, moves, originals, wanted.key_at(i), item)
  }

  prove every j, original in was {
    replacement.is_kept(matching, moves, original, now) == moves.keeps(wanted, originals.key_at(j))
  }
}

// A piece doesn't add or remove the parcels of those that were merged before it.
proof fn compare_earlier(
  pieces: [Piece],
  moves: Moves,
  original: Record,
  before: Record,
  after: Record,
) {
  require every piece in pieces { meaning.look_the_same(piece, before, after) }
  claim has_no(:loss, pieces, moves, original, before)
    == has_no(:loss, pieces, moves, original, after)
  claim has_no(:gain, pieces, moves, original, before)
    == has_no(:gain, pieces, moves, original, after)

  prove every piece in pieces {
    replacement.compare_the_same(piece, moves, original, before, original, after)
  } by {
    replacement.lists_compare_the_same(piece, moves, original, before, original, after)
  }
}
