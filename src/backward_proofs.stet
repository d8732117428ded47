// The terms and lemmas for proving that a merge reports when parcels come and go, and when a code
// is chosen.
part of backward

// If the customer's field has got a new code, these are all that have its translation.
spec fn candidates(conversion: Conversion, was: Value?, now: Value?) -> [Scalar] {
  :translate(_, codes) = conversion else return []
  some(:scalar(code, _)) = now else return []
  if was is some(:scalar(own, _)) and own == code { return [] }
  translation = codes.get(code) else return []
  translating.codes_for(codes.translations, codes.translations.size, translation)
}

// If there were several codes, the field's change names them all, beginning with the one that the
// field holds now. Otherwise it has no choice.
spec fn notes_choice(changes: [Change], place: Place, codes: [Scalar], now: Value?) -> Bool {
  if codes.size <= 1 {
    return every change in changes { change.choices.is_empty() }
  }

  changes is [change]
    and change.choices is [choice]
    and identical(choice.place, place)
    and choice.codes.value == codes
    and now is some(:scalar(code, _))
    and code == codes[0]
}

// From `was` to `now`, the changes have gained a removal just if a parcel is gone, and an addition
// just if one is new.
spec fn notes_parcels(was: [Change], now: [Change], none_gone: Bool, none_new: Bool) -> Bool {
  has_removal(now) == (has_removal(was) or not none_gone)
    and has_addition(now) == (has_addition(was) or not none_new)
}

spec fn notes_block(
  was: [Change],
  now: [Change],
  pieces: [Piece],
  original: Record,
  merged: Record,
) -> Bool {
  none_gone = has_parcels_of(pieces, merged, original)
  notes_parcels(was, now, none_gone, has_parcels_of(pieces, original, merged))
}

spec fn notes_list(
  was: [Change],
  now: [Change],
  matching: Matching,
  original: Value?,
  merged: Value?,
) -> Bool {
  none_gone = list_has_parcels_of(matching, items_of(merged), items_of(original))
  notes_parcels(
    was,
    now,
    none_gone,
    list_has_parcels_of(matching, items_of(original), items_of(merged)),
  )
}

// The merged parcel has all the parcels that its original had inside it.
spec fn loses_none(matching: Matching, originals: Parcels, key: Scalar, item: Value) -> Bool {
  some(original) = originals.get(key) else return true
  item is :record(parcel) and has_parcels_of(matching.pieces, parcel, original)
}

// The merged parcel isn't new, and nor is any inside it.
spec fn gains_none(matching: Matching, originals: Parcels, key: Scalar, item: Value) -> Bool {
  some(original) = originals.get(key) else return false
  item is :record(parcel) and has_parcels_of(matching.pieces, original, parcel)
}

spec fn notes_items(
  was: [Change],
  now: [Change],
  matching: Matching,
  originals: Parcels,
  keys: Parcels,
  items: [Value],
) -> Bool {
  items.size <= keys.size
    and notes_parcels(
      was,
      now,
      every i, item in items { loses_none(matching, originals, keys.key_at(i), item) },
      every i, item in items { gains_none(matching, originals, keys.key_at(i), item) },
    )
}

// What holds of each merged parcel and its original holds of the two lists.
proof fn compare_lists(
  matching: Matching,
  was: [Value],
  originals: Parcels,
  now: [Value],
  wanted: Parcels,
) {
  require parcels.are_listed(originals, was, matching.customer_key), now.size == wanted.size
  require every i, item in now { key_in(item, matching.customer_key) == wanted.key_at(i) }
  claim list_has_parcels_of(matching, was, now)
    == every i, item in now { gains_none(matching, originals, wanted.key_at(i), item) }
  claim list_has_parcels_of(matching, now, was)
    == ((every key, _ in originals { wanted.has(key) })
      and every i, item in now { loses_none(matching, originals, wanted.key_at(i), item) })

  prove every i, item in now {
    list_has_parcel(matching, was, item) == gains_none(matching, originals, wanted.key_at(i), item)
  }

  prove every j, original in was {
    if not wanted.has(originals.key_at(j)) { not list_has_parcel(matching, now, original) }
  }

  prove every j, original in was {
    every i, item in now {
      if originals.key_at(j) == wanted.key_at(i) {
        list_has_parcel(matching, now, original)
          == loses_none(matching, originals, wanted.key_at(i), item)
      }
    }
  }
}

// A piece doesn't add or remove the parcels of those that were merged before it.
proof fn compare_earlier(pieces: [Piece], original: Record, before: Record, after: Record) {
  require every piece in pieces { meaning.look_the_same(piece, before, after) }
  claim has_parcels_of(pieces, original, before) == has_parcels_of(pieces, original, after)
  claim has_parcels_of(pieces, before, original) == has_parcels_of(pieces, after, original)

  prove every piece in pieces {
    lists_have_parcels_of(piece, original, before) == lists_have_parcels_of(piece, original, after)
      and lists_have_parcels_of(piece, before, original)
        == lists_have_parcels_of(piece, after, original)
  } by {
    replacement.lists_compare_the_same(piece, original, before, original, after)
  }
}
