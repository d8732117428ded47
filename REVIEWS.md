# Reviews

## 2027-01-08, after `else keep` (81bda5b)

**No bug found.**

### What was tried, on the built program
- About 86,000 random cases against a throwaway model. They had odd names, keys and codes, mixed line
  endings, tables with and without `else keep`, and rekeys, swaps and moves up to four matches deep.
  Records, refusals, the need for `--allow-replace` and the `chose` lines always agreed, and following
  each report a line at a time gave the printed record.
- By hand: misplaced `else`s, tables that swap two codes, malformed JSON, surrogates, nulls, bad moves,
  and nesting just inside and outside the limit.
- Files that were cut short, empty, linked, piped, in UTF-16, given in the wrong order, or saved with
  a byte-order mark and CRLF. Also forward piped into backward, a full disk and a closed output.
- Editing, adding, removing, rekeying and moving 100,000 parcels, which took 1 to 5 s and up to 1.1 GB.
  Also a table of 500,000 codes, a million hidden fields and a text of 25 MB, each under 3 s.

### For the owner to decide
None of these breaks SPEC.md, README.md or NOTES.md, but each could hurt a user. The likeliest to do
harm come first.

1. **A corrected key can take another parcel's hidden fields, with no flag.** Take
   `match b by id -> p by c { rename kg -> w }`, and boxes `{"id":1,"kg":5,"h":"x"}` and
   `{"id":2,"kg":7,"h":"y"}`. The desk deletes box 2, corrects box 1's key to 2, and forgets `--moves`.
   The customer gets `{"id":2,"kg":5,"h":"y"}`, and is told to remove box 1 and change box 2's weight.
   It's like the swap that NOTES.md describes, but here the wrong box's hidden fields are dropped.
2. **A second `--moves` replaces the first without a word.** With the examples, `backward acme.map
   order.json relabeled.json --moves moves.txt --moves EMPTY --allow-replace` exits with 0, and B7 has
   lost its shelf. The report shows a removal and an addition. Should a repeat exit with 2?
3. **Forward succeeds when the mapping finds nothing.** `rename a.b -> x` on `{"a": "12 High St"}` or
   `{"a": [{"b": 1}]}` prints `{}` and exits with 0, and so does an empty file as the mapping. With
   `--quiet` nothing warns that the carrier gets an empty shipment. Likewise, backward accepts the
   carrier's record as ORIGINAL, and prints both layouts in one record.
4. **Under `{ "UK" -> "GB", else keep }`, a change from "FR" to "GB" goes back as "UK", with no `chose`
   line,** though "GB" would do too. This is NOTES.md's second open question. Listing `"GB" -> "GB"` in
   the table does get the line.
5. **A wide mapping costs memory for each piece of each parcel, even if the field is absent.** With 100
   renames in a match, one edit among 100,000 parcels of two fields (2.4 MB) takes 13 s and 2.3 GB, even
   with `--quiet`. With 20 renames it takes 4 s and 0.7 GB.

## 2027-01-08, a second look where the first didn't (4abfaf3)

**No bug found.**

### What was tried, on the built program
- About 39,000 random cases of each of these, with no crash or disagreement:
  - JSON with a few bytes damaged, against Python's reader held to NOTES.md's rules.
  - The example's mapping, records or moves damaged likewise. Each accepted edit mapped forward again.
  - Originals with wild spacing and escapes. Unedited ones came back byte for byte, and hidden values
    kept their spelling while parcels were edited, added, removed and reordered.
- 1,500 shipments of up to 40 pallets of up to 60 boxes, with keys inside a label record, reused on
  every pallet, and rekeyed or moved at random. The records matched a model, and so did following the
  reports, which had up to 1,758 changes.
- Every Unicode character in a key, raw and escaped, with the names in forward's report copied into a
  file of moves.
- Odd file names, and options that were empty, joined, shortened or out of place.
- Output to a terminal, a socket and a pipe, blocking or not, and to a reader that stalled for 70 s.
  Also signals during a run, and the deepest nesting with a 256 KB stack limit. No run exited with 0
  having lost output.
- Other large shapes, each under 5 s: 10,000 pieces, 400,000 codes with one translation, 100,000 long
  and nearly equal keys, moves across 50,000 pallets, long separators that nearly match, and a number
  of 3 million digits.

### For the owner to decide
None of these breaks SPEC.md, README.md or NOTES.md. The likeliest to do harm come first.

1. **Nothing ties an edit to the original that it was made from.** In a copy of examples/order.json,
   make the order A-2000, for Bob Roy, with door code 9999. Backward with examples/corrected.json exits
   with 0, and prints Ann Lee's order A-1042 with Bob's door code. The report does show the number and
   the name changing. In the same way, a stale edit undoes what the customer has changed since.
2. **Moves that are used again on the corrected record undo a swap.** Take
   `match b by id -> p by c { rename kg -> w }`, and moves that swap keys 1 and 2. The first round gives
   `{"id":2,"kg":5,"h":"x"}` and `{"id":1,"kg":5,"h":"y"}`. With that as the original, the same moves
   and one more weight fixed, box 2 has "y" again, with no flag. The report shows the rekeys and a reorder.
3. **Forward's report names a part that a split didn't make.** For README.md's own example it prints
   `ship_to.town -> consignee.city + consignee.postcode`, though the record has no postcode. A wholly
   absent field gets "is absent, so there's no …", so the desk could take the postcode as sent.
4. **A change to an invisible character looks like no change.** Under `rename a -> x`, correcting
   `"LS1\u00a04AP"` or `"LS1\u200b 4AP"` to `"LS1 4AP"` shows on a terminal as
   `change a from "LS1 4AP" to "LS1 4AP"`. Should those be escaped too, as direction marks are?
5. **A `#` that touches a name begins a comment.** `rename a -> ref#1` makes the field `ref`, and exits
   with 0. Other characters that need quotes, as in `größe`, get an error.
