// Both directions of a mapping, on the text of a customer's file.
import ./backward { Change, Merged, Refusal }
import ./forward { Mapped, Misfit }
import ./hidden { keeps_hidden }
import ./mappings { Mapping }
import ./moves { BadMoveLine, Moves, Resolved, resolve }
import ./names { MoveLine }
import ./places { Place }
import ./reading { Document, read_document }
import ./replacement { replaces_parcel }
import ./values { Record, alike_fields, are_same_fields }
import ./writing

pub data Correction { text: Text, changes: List<Change> }

// Makes the carrier's record, as forward prints it.
pub fn convert(mapping: Mapping, original: Str) -> Mapped {
  // The carrier never gets an empty record, and gets the one that `correct` compares an edit with.
  claim if succeeds { not result.carrier.is_empty() }
  claim if succeeds {
    identical(result, map_record(mapping, read_document(original).record))
  }

  // Any such record is sent, unless it's too deep to come back.
  claim if read_document(original) returns document
      and map_record(mapping, document.record) returns made
      and reading.is_readable(made.carrier) returns true {
    succeeds
  }

  mapped = map_record(mapping, read_document(original).record)

  // A nest adds a level, and backward has to be able to read whatever forward prints. This check
  // isn't in `map_record`, since backward can still correct such an original with a shallower edit.
  if not reading.is_readable(mapped.carrier) {
    reason = "the carrier's record would be nested more than {reading.max_nesting} levels deep"
    fail Misfit { place: Place.top(), reason }
  }

  mapped
}

// Both directions begin with this, so both turn away an original in which the mapping finds
// nothing.
fn map_record(mapping: Mapping, customer: Record) -> Mapped {
  // One field of any kind is enough.
  claim if succeeds { not result.carrier.is_empty() }
  claim if forward.run(mapping, customer) returns made and not made.carrier.is_empty() {
    succeeds and identical(result, made)
  }

  mapped = forward.run(mapping, customer)
  if mapped.carrier.is_empty() {
    fail Misfit { place: Place.top(), reason: "the mapping finds nothing in this record" }
  }

  mapped
}

pub fn correct(
  mapping: Mapping,
  original: Str,
  edited: Record,
  allow_replace: Bool = false,
  move_lines: [MoveLine] = [],
) -> Correction {
  // The mapping finds something in the original, or `map_record` would fail.
  claim if succeeds { map_record(mapping, read_document(original).record) succeeds }

  // It finds something in the corrected text too, and that's just the edited record.
  claim if succeeds {
    read_document(result.text) returns now
      and map_record(mapping, now.record) returns sent
      and alike_fields(sent.carrier, edited.fields)
  }

  // Sending back an unedited record gives the original, byte for byte, unless a move is refused.
  claim if read_document(original) returns was
      and map_record(mapping, was.record) returns sent
      and alike_fields(sent.carrier, edited.fields) {
    if succeeds {
      result.text == original and result.changes.is_empty()
    } else {
      not move_lines.is_empty()
    }
  }

  // Unless the text is the original, it holds just the data of a record that has kept every hidden
  // field. That record hasn't both lost a parcel and gained one, unless that's allowed.
  claim if succeeds and result.text != original {
    was = read_document(original).record
    moves = resolve(mapping, was, edited.fields, move_lines).moves
    any merged: Record {
      alike_fields(read_document(result.text).record.fields, merged.fields)
        and keeps_hidden(mapping.pieces, moves, was, merged)
        and (allow_replace or not replaces_parcel(mapping.pieces, moves, was, merged))
    }
  }

  document = read_document(original)
  is_unedited = are_same_fields(map_record(mapping, document.record).carrier, edited.fields)
  refuse_empty(edited)
  Resolved { moves, first_relocation } =
    resolve(mapping, document.record, edited.fields, move_lines)
  if is_unedited {
    refuse_relocation(first_relocation)
    return Correction { text: original, changes: [] }
  }

  Draft { corrected, changes } = merge(mapping, document, edited, moves)
  if not allow_replace { refuse_replacement(changes) }
  refuse_too_deep(corrected.record)
  Correction { text: checked_text(mapping, corrected, edited), changes }
}

// An edit that only adds parcels, or only removes them, doesn't have to be allowed.
pub proof fn only_replacement_needs_allowing(
  mapping: Mapping,
  original: Str,
  edited: Record,
  move_lines: [MoveLine],
) {
  claim if correct(
    mapping,
    original,
    edited,
    allow_replace: true,
    move_lines: move_lines,
  ) returns allowed
      and read_document(original) returns was
      and resolve(mapping, was.record, edited.fields, move_lines) returns resolved
      and merge(mapping, was, edited, resolved.moves) returns draft
      and not replaces_parcel(mapping.pieces, resolved.moves, was.record, draft.corrected.record) {
    correct(mapping, original, edited, allow_replace: false, move_lines: move_lines).text
      == allowed.text
  }
}

// A correction that hasn't been checked or written yet.
data Draft { corrected: Document, changes: List<Change> }

fn merge(mapping: Mapping, take original: Document, take edited: Record, moves: Moves) -> Draft {
  Document { before, record, after } = take original
  edited.forget_layout()  // Its indentation would be out of place in the customer's file.
  Merged { customer, changes } = backward.run(mapping, record, edited.fields, moves)
  Draft { corrected: Document { before, record: customer, after }, changes }
}

// Reading and writing JSON aren't proved, so this checks the very text that will be printed.
fn checked_text(mapping: Mapping, take corrected: Document, edited: Record) -> Text {
  claim read_document(result) returns now
    and alike_fields(now.record.fields, (old corrected).record.fields)
    and map_record(mapping, now.record) returns sent
    and alike_fields(sent.carrier, edited.fields)

  text = writing.document_text(corrected)
  printed = read_back(text, corrected.record)
  again = map_record(mapping, printed) catch _ { panic("a correction doesn't fit its own mapping") }

  if not are_same_fields(again.carrier, edited.fields) {
    panic("a correction doesn't map forward to the edited record")
  }

  text
}

// This takes the record that was written, so that only one of the two stays in memory.
fn read_back(text: Str, take written: Record) -> Record {
  Document { record, .. } = read_document(text) catch _ {
    panic("a correction's text can't be read")
  }

  if not are_same_fields(record.fields, written.fields) {
    panic("a correction's text doesn't hold the merged record")
  }

  record
}

fn refuse_empty(edited: Record) {
  if not edited.fields.is_empty() { return }

  reason = "the edited record is empty, so the result couldn't go forward again"
  fail Refusal { place: Place.top(), reason }
}

// An unedited record has to give the original, so no line may rekey or move a parcel in it.
fn refuse_relocation(first_relocation: Int?) {
  number = first_relocation else return
  fail BadMoveLine {
    number,
    reason: "this would rekey or move a parcel, but the record is unedited",
  }
}

// Unless a move names it, a parcel with a new key, or in another list, looks like a removal and an
// addition. Carrying those back would drop its hidden fields.
fn refuse_replacement(changes: [Change]) {
  claim fails == (backward.has_removal(changes) and backward.has_addition(changes))

  addition = changes.first_where(change => change.action is :add_parcel(_)) else return
  if changes.any(change => change.action is :remove_parcel(_)) {
    reason = "one parcel is removed and another added, so a changed key would lose hidden fields. "
      + "If they're different parcels, pass --allow-replace. "
      + "If they're the same, say so with --moves"
    fail Refusal { place: addition.place, reason }
  }
}

// An edited value that's within the limit on nesting can be past it in the customer's layout.
fn refuse_too_deep(customer: Record) {
  if reading.is_readable(customer.fields) { return }

  reason = "the customer's record would be unreadable: "
    + "this is nested more than {reading.max_nesting} levels deep"
  fail Refusal { place: Place.top(), reason }
}
