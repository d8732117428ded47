// Both directions of a mapping, on the text of a customer's file.
import ./backward { Change, Merged, Refusal }
import ./forward { Mapped, Misfit }
import ./hidden { keeps_hidden }
import ./mappings { Mapping }
import ./moves { BadMove, Moves, Resolved, resolve }
import ./names { Pairing }
import ./places { Place }
import ./reading { Document, read_document }
import ./replacement { replaces_parcel }
import ./values { Record, alike_fields, are_same_fields }
import ./writing

pub data Correction { text: Text, changes: List<Change> }

pub fn convert(mapping: Mapping, original: Str) -> Mapped {
  // The carrier never gets an empty record, and one field of any kind is enough.
  claim if succeeds { not result.carrier.is_empty() }
  claim if read_document(original) returns document
      and forward.run(mapping, document.record) returns made
      and not made.carrier.is_empty() {
    succeeds and identical(result, made)
  }

  mapped = forward.run(mapping, read_document(original).record)
  if mapped.carrier.is_empty() {
    fail Misfit { place: Place.top(), reason: "the mapping finds nothing in this record" }
  }

  mapped
}

pub fn correct(
  mapping: Mapping,
  original: Str,
  edited: Record,
  allow_replace: Bool = false,
  pairings: [Pairing] = [],
) -> Correction {
  // A correction starts from a record that has something for the carrier, and ends with one.
  claim if succeeds {
    convert(mapping, original) returns sent and not sent.carrier.is_empty()
  }

  claim if succeeds {
    convert(mapping, result.text) returns sent and not sent.carrier.is_empty()
  }

  // Sending back an unedited record gives the original, byte for byte, unless a move is refused.
  claim if convert(mapping, original) returns sent and alike_fields(sent.carrier, edited.fields) {
    if succeeds {
      result.text == original and result.changes.is_empty()
    } else {
      not pairings.is_empty()
    }
  }

  // The text of an accepted correction, mapped forward again, gives the edited record.
  claim if succeeds {
    alike_fields(convert(mapping, result.text).carrier, edited.fields)
  }

  // Unless it's the original, it holds just the data of a record that has kept every hidden field.
  // That record hasn't both lost a parcel and gained one, unless that's allowed.
  claim if succeeds and result.text != original {
    was = read_document(original).record
    moves = resolve(mapping, was, edited.fields, pairings).moves
    any merged: Record {
      alike_fields(read_document(result.text).record.fields, merged.fields)
        and keeps_hidden(mapping.pieces, moves, was, merged)
        and (allow_replace or not replaces_parcel(mapping.pieces, moves, was, merged))
    }
  }

  is_unedited = are_same_fields(convert(mapping, original).carrier, edited.fields)
  if edited.fields.is_empty() {
    reason = "the edited record is empty, so the result couldn't go forward again"
    fail Refusal { place: Place.top(), reason }
  }

  Resolved { moves, first_relocation } =
    resolve(mapping, read_document(original).record, edited.fields, pairings)
  if is_unedited {
    some(line) = first_relocation else return Correction { text: original, changes: [] }
    fail BadMove { line, reason: "this would rekey or move a parcel, but the record is unedited" }
  }

  Draft { document, changes } = merge(mapping, original, edited, moves)
  if not allow_replace { refuse_replacement(changes) }
  refuse_too_deep(document.record)

  // Reading and writing JSON aren't proved, so check the very text that will be printed.
  text = writing.document_text(document)
  printed = read_back(text, document.record)
  again = forward.run(mapping, printed) catch _ {
    panic("a correction doesn't fit its own mapping")
  }

  if not are_same_fields(again.carrier, edited.fields) {
    panic("a correction doesn't map forward to the edited record")
  }

  Correction { text, changes }
}

// An edit that only adds parcels, or only removes them, doesn't have to be allowed.
pub proof fn only_replacement_needs_allowing(
  mapping: Mapping,
  original: Str,
  edited: Record,
  pairings: [Pairing],
) {
  claim if correct(
    mapping,
    original,
    edited,
    allow_replace: true,
    pairings: pairings,
  ) returns allowed
      and read_document(original) returns was
      and resolve(mapping, was.record, edited.fields, pairings) returns resolved
      and merge(mapping, original, edited, resolved.moves) returns draft
      and not replaces_parcel(mapping.pieces, resolved.moves, was.record, draft.document.record) {
    correct(mapping, original, edited, allow_replace: false, pairings: pairings).text
      == allowed.text
  }
}

// A correction that hasn't been checked or written yet.
data Draft { document: Document, changes: List<Change> }

fn merge(mapping: Mapping, original: Str, take edited: Record, moves: Moves) -> Draft {
  Document { before, record, after } = read_document(original)
  edited.forget_layout()  // Its indentation would be out of place in the customer's file.
  Merged { customer, changes } = backward.run(mapping, record, edited.fields, moves)
  Draft { document: Document { before, record: customer, after }, changes }
}

// This takes the record that was written, so that only one of the two stays in memory.
fn read_back(text: Str, take written: Record) -> Record {
  Document { record, .. } = read_document(text) catch _ {
    panic("a correction's text can't be read")
  }

  if not are_same_fields(record.fields, written.fields) {
    panic("a correction's text doesn't hold the merged record")
  }

  record
}

// Unless a move names it, a parcel with a new key, or in another list, looks like a removal and an
// addition. Carrying those back would drop its hidden fields.
fn refuse_replacement(changes: [Change]) {
  claim fails == (backward.has_removal(changes) and backward.has_addition(changes))

  addition = changes.first_where(change => change.action is :add_parcel(_)) else return
  if changes.any(change => change.action is :remove_parcel(_)) {
    reason = "one parcel is removed and another added, so a changed key would lose hidden fields. "
      + "If they're different parcels, pass --allow-replace. "
      + "If they're the same, say so with --moves"
    fail Refusal { place: addition.place, reason }
  }
}

// An edited value that's within the limit on nesting can be past it in the customer's layout.
fn refuse_too_deep(customer: Record) {
  if reading.is_readable(customer.fields) { return }

  reason = "the customer's record would be unreadable: "
    + "this is nested more than {reading.max_nesting} levels deep"
  fail Refusal { place: Place.top(), reason }
}
