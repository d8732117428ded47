# Notes

## Open questions
- SPEC.md names no format. Records are taken to be JSON objects, one in each file.
- A parcel whose key was corrected looks just like one parcel removed and another added, which
  would drop its hidden fields. Such an edit is refused unless the agent passes `--allow-replace`.
  So a key itself can't be corrected. And if the desk swaps two parcels' keys, that's accepted as a
  reorder with edits: the hidden fields follow the keys, and don't stay with the other data. Should
  there be a way to say that one key became another?
- An edited record that leaves out a list removes all its parcels, with their hidden fields. That's
  reported, but needs no flag. Should it be refused unless the agent allows it?
- When the desk picks a code that several of the customer's translate to, the first in the table is
  carried back. The report doesn't say that there was a choice. Should that be refused as ambiguous?

## Rules that must always hold
1. Sending back an unedited record gives the customer's original, byte for byte.
2. An accepted correction, mapped forward again, gives exactly the corrected record.
3. An edit that can't be carried back is refused, and no record is printed.
4. A field of the customer's that the mapping doesn't mention is never lost or changed, unless its
   whole parcel is removed. Nor is data on the way to a mapped field, though a null there may become
   a record.
5. A parcel keeps its own hidden fields wherever it's moved, and never gets another parcel's.
6. Every change to the customer's record is reported, with the pieces that handled it. A customer
   who follows the report ends up with the printed record.
7. An edit that both removes and adds parcels is refused without `--allow-replace`, and no other edit
   needs it.
8. A mapping gives the same records, reports and errors, whichever line endings it was saved with.

## Other rules
- Files are UTF-8, with or without a byte-order mark. A record is rejected if it repeats a name, has
  half of a surrogate pair, or nests more than 1,000 levels deep. That limit protects the stack, and
  applies to corrections too. A mapping is rejected if it names a field of the customer's that's past
  it, counting the matches around it. Forward exits with 2 if the carrier's record would be past it,
  since that couldn't be sent back.
- An original doesn't fit its mapping, in either direction, if it has a code that isn't in the table,
  anything but text to split, or a list whose parcels can't be told apart. The exit code is 2.
- A key is text or a number, and is compared exactly: 1, 1.0 and "1" are three keys.
- `split` and `match` treat the customer's null as absent, and leave it unless the desk fills it in.
  To `rename` and `translate`, null is a value like any other.
- Where separators overlap, `split` takes the one that begins first, and `on last` the one that ends
  last. On "--", "a---b" is "a" and "-b", or with `on last`, "a-" and "b".
- A field is absent if something on its path isn't a record. Adding it creates the records that are
  missing or null, and is refused if it would overwrite anything else.
- Removing a field leaves the customer's records around it, even empty ones. Forward leaves out a nest
  that would be empty.
- `--allow-replace` is needed even if the parcels that are removed and added are in different lists.
- Only the first problem with an edit is reported, and none of that edit is carried back.
- Changes are listed in the mapping's order. A parcel is added at the end of its list, and a reorder
  follows if it belongs elsewhere.
- Values in the report and in error messages are JSON, so a control character or a direction mark is
  escaped, as in `\u200f`.
