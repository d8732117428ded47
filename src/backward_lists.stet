// Runs a match backward, merging each edited parcel into the original that it comes from.
part of backward

// A list that's absent has no parcels, so that each one that comes or goes with it is reported.
fn merge_list(
  matching: Matching,
  was: Value?,
  edited: Value?,
  moves: Moves,
  spot: Spot,
  edit changes: List<Change>,
) -> Value? {
  proved require is_reversible(matching.pieces)
  claim if succeeds { lists_match(matching, result, edited) }
  claim if succeeds { parcels_keep_hidden(matching, moves, was, result) }
  claim if succeeds {
    notes_list(old changes, changes, matching, moves, was, result)
  }

  original: Value? = if was is some(:scalar(:null, _)) { none } else { was }
  if original is none and edited is none { return was }

  empty = Value.list([], none)
  originals = parcels.by_key_or_fail(original else empty, matching.customer_key) catch e {
    fail Misfit { place: spot.place, reason: e.reason }
  }

  wanted = parcels.by_key_or_fail(edited else empty, [matching.carrier_key]) catch e {
    fail Refusal { place: spot.place, reason: e.reason }
  }

  if original is none { changes.push(spot.change(:add(empty))) }
  note_removals(matching, originals, wanted, moves, spot, edit changes)
  note_rekeys(wanted, moves, spot, edit changes)
  items = merge_parcels(matching, originals, wanted, moves, spot, edit changes)

  // Each merged parcel has its edited key, so it was merged into the original that goes with that
  // key.
  prove every i, item in items { key_in(item, matching.customer_key) == wanted.key_at(i) } by {
    meaning.keys_match(matching, item, :record(wanted.value_at(i)))
  }

  prove every i in 0..items.size {
    identical(
      original_of(wanted.key_at(i), moves, items_of(was), matching.customer_key),
      moves.merge_base(originals, wanted.key_at(i)),
    )
  } by {
    finds_original(wanted.key_at(i), moves, items_of(was), originals, matching.customer_key)
  }

  // So what's been noted for each parcel adds up to the whole list's losses.
  proof compare_lists(:loss, matching, moves, items_of(was), originals, items, wanted)

  // The same goes for its gains.
  proof compare_lists(:gain, matching, moves, items_of(was), originals, items, wanted)

  if is_reordered(originals, wanted, moves, spot) {
    action = Action.reorder(matching.customer_key, wanted.keys())
    changes.push(spot.change(action, waits_for_moves: true))
  }

  if edited is none {
    changes.push(spot.change(:remove(empty), waits_for_moves: true))
    return none
  }

  :list(items, if was is some(:list(_, layout)) { layout } else { none })
}

spec fn is_merged(
  matching: Matching,
  moves: Moves,
  originals: Parcels,
  key: Scalar,
  edited: Record,
  item: Value,
) -> Bool {
  parcels_match(matching, item, :record(edited))
    and item is :record(parcel)
    and keeps_hidden(
      matching.pieces,
      moves.at_parcel(key),
      moves.merge_base(originals, key) else Record {},
      parcel,
    )
}

fn merge_parcels(
  matching: Matching,
  originals: Parcels,
  wanted: Parcels,
  moves: Moves,
  spot: Spot,
  edit changes: List<Change>,
) -> List<Value> {
  proved require is_reversible(matching.pieces)
  claim if succeeds {
    result.size == wanted.size and every i, item in result {
      is_merged(matching, moves, originals, wanted.key_at(i), wanted.value_at(i), item)
    }
  }

  claim if succeeds {
    notes_items(old changes, changes, matching, moves, originals, wanted, result)
  }

  var items = List<Value>()
  for index in 0..wanted.size {
    // Each parcel so far shows its edit, and has its own original's hidden fields.
    invariant items.size == index and every i, item in items {
      is_merged(matching, moves, originals, wanted.key_at(i), wanted.value_at(i), item)
    }

    // The changes so far tell of the parcels that have come and gone among these, at any depth.
    invariant notes_items(old changes, changes, matching, moves, originals, wanted, items)

    (key, edited) = (wanted.key_at(index), wanted.value_at(index))
    items.push(:record(merge_parcel(matching, originals, key, edited, moves, spot, edit changes)))
  }

  items
}

fn merge_parcel(
  matching: Matching,
  originals: Parcels,
  key: Scalar,
  edited: Record,
  moves: Moves,
  spot: Spot,
  edit changes: List<Change>,
) -> Record {
  proved require is_reversible(matching.pieces)
  claim if succeeds {
    is_merged(matching, moves, originals, key, edited, :record(result))
  }

  claim if succeeds {
    notes_parcels(
      old changes,
      changes,
      merged_has_no(:loss, matching, moves, originals, key, :record(result)),
      merged_has_no(:gain, matching, moves, originals, key, :record(result)),
    )
  }

  original = moves.merge_base(originals, key)
  inside = moves.at_parcel(key)
  at_parcel = spot.at_parcel(matching, key, is_new: original is none)
  var parcel = copy original else Record {}, inner_changes = List<Change>()
  merge_block(matching.pieces, edit parcel, edited.fields, inside, at_parcel, edit inner_changes)
  if original is none {
    note_addition(matching, parcel, inner_changes, inside.right, spot, edit changes)
  } else {
    note_move(key, at_parcel.place, moves, spot, edit changes)
    changes.append(inner_changes)
  }

  parcel
}

// The changes that fill a new parcel become a single one, which has all their choices. The rest are
// about the boxes that move into it, which `arriving` names.
fn note_addition(
  matching: Matching,
  parcel: Record,
  take inner_changes: List<Change>,
  arriving: NameCursor,
  spot: Spot,
  edit changes: List<Change>,
) {
  claim has_addition(changes)
  claim has_removal(changes) == (has_removal(old changes) or has_removal(old inner_changes))

  var choices = List<Choice>()
  for change in inner_changes {
    if change.fills_new_parcel { choices += change.choices }
  }

  // Only the outermost new parcel is shown, and trimming it at every level would be slow.
  shown: Record = if spot.is_in_new_parcel {
    parcel
  } else {
    without_named(matching.pieces, parcel, arriving)
  }

  changes.push(spot.change(:add_parcel(shown), choices))
  inner_changes.retain(change => not change.fills_new_parcel)
  changes.append(inner_changes)
}

fn note_move(
  key: Scalar,
  destination: Place,
  moves: Moves,
  spot: Spot,
  edit changes: List<Change>,
) {
  claim notes_parcels(old changes, changes, true, true)

  if moves.named_origin(key) is some(origin) and moves.changes_list(key) {
    changes.push(spot.change(:move(origin.place, destination)))
  }
}

// An added or removed parcel is shown without those that move in or out, at any depth.
fn without_named(pieces: [Piece], take record: Record, outer: NameCursor) -> Record {
  for piece in pieces {
    cursor = outer.through(piece)
    if cursor.is_nowhere() { continue }
    if piece.rule is :nest(_, inner) {
      record = without_named(inner, record, cursor)
    } else if piece.rule is :link(source, :parcels(matching)) {
      var items = List<Value>()
      list = field_paths.find(record, source)
      for (key, parcel) in parcels.skipping_unkeyed(list, matching.customer_key) {
        inside = cursor.at_parcel(key)
        if inside.position() is none {
          items.push(:record(without_named(matching.pieces, parcel, inside)))
        }
      }

      field_paths.put(edit record, source, :list(items, none)) catch _ {
        panic("every name has found its parcel, so its list is there")
      }
    }
  }

  record
}

fn note_removals(
  matching: Matching,
  originals: Parcels,
  wanted: Parcels,
  moves: Moves,
  spot: Spot,
  edit changes: List<Change>,
) {
  claim notes_parcels(
    old changes,
    changes,
    every key, _ in originals { moves.keeps(wanted, key) },
    true,
  )

  for key, parcel in originals {
    if not moves.keeps(wanted, key) {
      leaving = moves.left.at_parcel(key)
      action = Action.remove_parcel(without_named(matching.pieces, parcel, leaving))
      changes.push(spot.change(action, waits_for_moves: not leaving.is_nowhere()))
    }
  }
}

// These all come before the parcels' edits, so that a swap is finished before its keys are used.
fn note_rekeys(wanted: Parcels, moves: Moves, spot: Spot, edit changes: List<Change>) {
  claim notes_parcels(old changes, changes, true, true)

  for key, _ in wanted {
    if moves.named_origin(key) is some(origin)
        and origin.key != key
        and not moves.changes_list(key) {
      changes.push(spot.change(:rekey(origin.place, key)))
    }
  }
}

// Whether the customer has to reorder the list, after some parcels leave and others join the end.
fn is_reordered(originals: Parcels, wanted: Parcels, moves: Moves, spot: Spot) -> Bool {
  // A new pallet already has all its new boxes when the first one moves in.
  if spot.is_in_new_parcel {
    return not wanted.map((key, _) => moves.changes_list(key)).is_sorted()
  }

  positions = wanted.map((key, _) => old_position(originals, key, moves) else originals.size)
  not positions.is_sorted()
}

// Where the edited parcel with this key was in this list, unless it's new or comes from another.
fn old_position(originals: Parcels, key: Scalar, moves: Moves) -> Int? {
  if moves.merge_base(originals, key) is none or moves.changes_list(key) { return none }
  originals.position(moves.named_origin(key)?.key else key)
}
