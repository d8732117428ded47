# Notes

## Rules that must always hold
1. Sending back an unedited record gives the customer's original, byte for byte. Moves can get it
   refused, but never change it.
2. With any moves, an accepted correction, mapped forward again, gives exactly the corrected record.
3. An edit that can't be carried back is refused, and no record is printed.
4. A field of the customer's that the mapping doesn't mention is never lost or changed, unless its
   whole parcel is removed. Nor is data on the way to a mapped field, though a null there may become
   a record.
5. Each original parcel is either reported as removed, or is in the printed record exactly once, with
   all its own hidden fields and nobody else's.
6. Every change to the customer's record is reported, with the pieces that handled it. A customer
   who follows the report ends up with the printed record.
7. An edit that both removes and adds parcels, even in different lists, is refused without
   `--allow-replace`, and no other edit needs it. A rekeyed or moved parcel counts as neither.
8. A mapping or a file of moves gives the same records, reports and errors, whichever line endings it
   was saved with.
9. Whenever a code is chosen for the customer from several that the table lists, the report says so
   and names all the others. It never says so otherwise.
10. Under `else keep`, an unlisted code in the original never stops a run, and reaches the carrier
    unchanged.
11. Forward never prints an empty record, and it succeeds on every record that backward prints.
12. Forward's report names a split's part as made just when the carrier's record has it, and otherwise
    says that there's none.

## Other rules

### Files
- Files are UTF-8, with or without a byte-order mark. A record's file holds one JSON object, which is
  rejected if it repeats a name or has half of a surrogate pair.
- The limit on nesting protects the stack. A correction that would be past it is refused, and a mapping
  is rejected if it names a field of the customer's that's past it, counting the matches around it.
  Forward exits with 2 if the carrier's record would be past it, since that couldn't be sent back, but
  backward can still correct such an original.
- An original doesn't fit its mapping, in either direction, if it has a code that isn't in a table
  without `else keep`, a list or a record to translate, anything but text to split, or a list whose
  parcels can't be told apart. The exit code is 2.
- The rule on a `#` that touches an unquoted name covers a key's name too, and one partway along a path.
  After a keyword, a code or a closing quote, a `#` begins a comment.

### Fields and codes
- A field is absent if something on its path isn't a record. Adding it creates the records that are
  missing or null, and is refused if it would overwrite anything else. Removing it leaves the customer's
  records around it, even empty ones. Forward leaves out a nest that would be empty.
- `split` and `match` treat the customer's null as absent, and leave it unless the desk fills it in.
  To `rename` and `translate`, null is a value like any other.
- Where separators overlap, `split` takes the one that begins first, and `on last` the one that ends
  last. On "--", "a---b" is "a" and "-b", or with `on last`, "a-" and "b".
- `else keep` takes commas as a pair does, so one may follow it, and none may begin a table. Any other
  unquoted `else` in a table is malformed. Under `{ "UK" -> "GB", else keep }`, a customer's own "GB"
  stays until the desk changes it, and the refusal of a "UK" that the desk typed names "GB".

### Parcels and moves
- A key is text or a number, and is compared exactly: 1, 1.0 and "1" are three keys. A parcel that no
  line of moves names is new if its parent's original has none with its key, or a line has taken that
  one. An original that no edited parcel comes from is removed. So with no line, swapping two keys is a
  reorder, and a corrected key is a removal and an addition, which loses the hidden fields.
- An edit that leaves out a list removes it and its parcels, and the report shows each parcel whole.
- Each move is on one line of its own, and both its names end in a key. Anything else is malformed.
  Spaces may go between the parts of a name, and a field's name may be quoted, as in a mapping. A
  well-formed name finds no parcel if its fields or its key's name aren't the mapping's, or its key is
  true, false or null.

### Reports and errors
- Only the first problem with an edit is reported, and none of that edit is carried back. An empty
  edited record is refused once all the files have been read and the original is known to fit. Moves
  are checked next, before the rest of the edit, and the earliest bad line is given. Only if they're all
  good is an unedited record refused, for the first line that would rekey or move a parcel.
- In forward's report, an empty part of a split counts as made. Backward's `for` line names all of a
  split's parts, made or not.
- Changes are listed in the mapping's order. A list's removals come first, then its rekeys, and then
  each parcel's addition, move or edits, in the edited order. A rekeyed parcel keeps its place. One
  that's added or moved joins the end of its list, and a reorder follows if it belongs elsewhere.
- If any parcel changes lists, that order is sorted from the outside in: changes to the record's own
  fields and lists, then those inside its pallets, then those inside their boxes, and so on. Three
  kinds wait until all of that is done, and then go from the outside in too: a reorder, the removal of
  a list, and the removal of a parcel that another has left.
- Two parcels in a list may share a key partway through a report, as in a swap. A removed parcel is
  shown as in the original. Apart from the first name of a rekey or a move, a name means the parcel that
  got that key, or joined that list, last.
- A `chose` line comes after its change's `for` line. It names the field in full, lists the other codes
  in the table's order, and doesn't count as a change. An added parcel has one for each choice inside
  it, at any depth, in the mapping's order and each inner list's. The choices for a box that moves into
  it go with that box's own changes.
- Values, keys, names and arguments in reports and errors get JSON's escapes, as in `\u200f`, for
  control characters, direction marks, U+00A0, U+00AD, U+1680, U+180E, U+2000 to U+200D, U+202F, U+205F
  to U+206F, U+3000 and U+FEFF. That doesn't go for a printed record. Two errors spell a control
  character or a direction mark differently: `\u{200f}` for a file that can't be read, and
  `\xe2\x80\x8f` for an unknown command or option.
