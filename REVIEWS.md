# Reviews

## 2027-01-08, after `else keep` (81bda5b)

**No bug found.**

### What was tried, on the built program
- About 86,000 random cases against a throwaway model. They had odd names, keys and codes, mixed line
  endings, tables with and without `else keep`, and rekeys, swaps and moves up to four matches deep.
  Records, refusals, the need for `--allow-replace` and the `chose` lines always agreed, and following
  each report a line at a time gave the printed record.
- By hand: misplaced `else`s, tables that swap two codes, malformed JSON, surrogates, nulls, bad moves,
  and nesting just inside and outside the limit.
- Files that were cut short, empty, linked, piped, in UTF-16, given in the wrong order, or saved with
  a byte-order mark and CRLF. Also forward piped into backward, a full disk and a closed output.
- Editing, adding, removing, rekeying and moving 100,000 parcels, which took 1 to 5 s and up to 1.1 GB.
  Also a table of 500,000 codes, a million hidden fields and a text of 25 MB, each under 3 s.

### For the owner to decide
None of these breaks SPEC.md, README.md or NOTES.md, but each could hurt a user. The likeliest to do
harm come first.

1. **A corrected key can take another parcel's hidden fields, with no flag.** Take
   `match b by id -> p by c { rename kg -> w }`, and boxes `{"id":1,"kg":5,"h":"x"}` and
   `{"id":2,"kg":7,"h":"y"}`. The desk deletes box 2, corrects box 1's key to 2, and forgets `--moves`.
   The customer gets `{"id":2,"kg":5,"h":"y"}`, and is told to remove box 1 and change box 2's weight.
   It's like the swap that NOTES.md describes, but here the wrong box's hidden fields are dropped.
2. **A second `--moves` replaces the first without a word.** With the examples, `backward acme.map
   order.json relabeled.json --moves moves.txt --moves EMPTY --allow-replace` exits with 0, and B7 has
   lost its shelf. The report shows a removal and an addition. Should a repeat exit with 2?
3. **Forward succeeds when the mapping finds nothing.** `rename a.b -> x` on `{"a": "12 High St"}` or
   `{"a": [{"b": 1}]}` prints `{}` and exits with 0, and so does an empty file as the mapping. With
   `--quiet` nothing warns that the carrier gets an empty shipment. Likewise, backward accepts the
   carrier's record as ORIGINAL, and prints both layouts in one record.
4. **Under `{ "UK" -> "GB", else keep }`, a change from "FR" to "GB" goes back as "UK", with no `chose`
   line,** though "GB" would do too. This is NOTES.md's second open question. Listing `"GB" -> "GB"` in
   the table does get the line.
5. **A wide mapping costs memory for each piece of each parcel, even if the field is absent.** With 100
   renames in a match, one edit among 100,000 parcels of two fields (2.4 MB) takes 13 s and 2.3 GB, even
   with `--quiet`. With 20 renames it takes 4 s and 0.7 GB.
