// Runs a match backward, merging each edited parcel into the original that has its key.
part of backward

// A list that's absent has no parcels, so that each one that comes or goes with it is reported.
fn merge_list(
  matching: Matching,
  was: Value?,
  edited: Value?,
  place: Place,
  edit changes: List<Change>,
) -> Value? {
  proved require is_reversible(matching.pieces)
  claim if succeeds { lists_match(matching, result, edited) }
  claim if succeeds { parcels_keep_hidden(matching, was, result) }
  claim if succeeds { notes_list(old changes, changes, matching, was, result) }

  original: Value? = if was is some(:scalar(:null, _)) { none } else { was }
  if original is none and edited is none { return was }

  empty = Value.list([], none)
  originals = parcels.by_key(original else empty, matching.customer_key) catch e {
    fail Misfit { place, reason: e.reason }
  }

  wanted = parcels.by_key(edited else empty, [matching.carrier_key]) catch e {
    fail Refusal { place, reason: e.reason }
  }

  if original is none { changes.push(Change { place, action: :add(empty) }) }
  note_removals(originals, wanted, place, edit changes)
  items = merge_parcels(matching, originals, wanted, place, edit changes)

  // Each merged parcel has its edited key, so it was merged into the original with its own key.
  prove every i, item in items { key_in(item, matching.customer_key) == wanted.key_at(i) } by {
    meaning.keys_match(matching, item, :record(wanted.value_at(i)))
  }

  prove every i, item in items {
    identical(
      hidden.original_of(item, was, matching.customer_key),
      originals.get(wanted.key_at(i)) else Record {},
    )
  }

  proof compare_lists(matching, items_of(was), originals, items, wanted)

  if is_reordered(originals, wanted) {
    changes.push(Change { place, action: :reorder(matching.customer_key, wanted.keys()) })
  }

  if edited is none {
    changes.push(Change { place, action: :remove(empty) })
    return none
  }

  :list(items, if was is some(:list(_, layout)) { layout } else { none })
}

spec fn is_merged(
  matching: Matching,
  originals: Parcels,
  key: Scalar,
  edited: Record,
  item: Value,
) -> Bool {
  parcels_match(matching, item, :record(edited))
    and item is :record(parcel)
    and keeps_hidden(matching.pieces, originals.get(key) else Record {}, parcel)
}

fn merge_parcels(
  matching: Matching,
  originals: Parcels,
  wanted: Parcels,
  place: Place,
  edit changes: List<Change>,
) -> List<Value> {
  proved require is_reversible(matching.pieces)
  claim if succeeds {
    result.size == wanted.size and every i, item in result {
      is_merged(matching, originals, wanted.key_at(i), wanted.value_at(i), item)
    }
  }

  claim if succeeds {
    notes_items(old changes, changes, matching, originals, wanted, result)
  }

  var items = List<Value>()
  for index in 0..wanted.size {
    // Each parcel so far shows its edit, and has its own original's hidden fields.
    invariant items.size == index and every i, item in items {
      is_merged(matching, originals, wanted.key_at(i), wanted.value_at(i), item)
    }

    // The changes so far tell of the parcels that have come and gone among these, at any depth.
    invariant notes_items(old changes, changes, matching, originals, wanted, items)

    key = wanted.key_at(index)
    edited = wanted.value_at(index)
    var parcel = copy originals.get(key) else Record {}, parcel_changes = List<Change>()
    at_parcel = place.at_parcel(matching, key)
    merge_block(matching.pieces, edit parcel, edited.fields, at_parcel, edit parcel_changes)
    if originals.has(key) {
      changes.append(parcel_changes)
    } else {
      // A new parcel is a single change, so that has all the choices that were made inside it.
      choices = parcel_changes.flat_map(change => change.choices)
      changes.push(Change { place, action: :add_parcel(parcel), choices })
    }

    items.push(:record(parcel))
  }

  items
}

fn note_removals(originals: Parcels, wanted: Parcels, place: Place, edit changes: List<Change>) {
  claim notes_parcels(old changes, changes, every key, _ in originals { wanted.has(key) }, true)

  for key, parcel in originals {
    if not wanted.has(key) {
      changes.push(Change { place, action: :remove_parcel(parcel) })
    }
  }
}

// Whether the customer has to move parcels, after removing some and adding others at the end.
fn is_reordered(originals: Parcels, wanted: Parcels) -> Bool {
  kept = originals.keys().filter(key => wanted.has(key))
  added = wanted.keys().filter(key => not originals.has(key))
  kept + added != wanted.keys()
}
