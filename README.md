# shipmap

Converts a customer's shipment record to a carrier's layout, and carries the support desk's
corrections back without losing the customer's extra fields. One mapping does both. Records are JSON.

    stet release -o out/shipmap    # builds it

    shipmap forward MAPPING ORIGINAL           # prints the carrier's record
    shipmap backward MAPPING ORIGINAL EDITED   # prints the customer's record, corrected

The record goes to standard output, and what the pieces did goes to standard error, unless you pass
`--quiet`. No file is changed. The exit code is 1 if the edit is refused, 2 if an argument or a file
can't be used, and 3 if the record or the report can't be written.

If the carrier's record for an original would be `{}`, both directions say that `the mapping finds
nothing`, and exit with 2. Otherwise an edited record of `{}` is refused, since the result couldn't go
forward again. One field is enough, even an empty list or a null, **so a wrong file that shares a
mapped field still passes.**

## An example

examples/acme.map is a mapping for examples/order.json:

    # Acme's orders on the left of each arrow, and the carrier's layout on the right.
    rename order_no -> reference
    translate speed -> product { "ground" -> "STD", "economy" -> "STD", "next_day" -> "EXP" }
    nest ship_to -> consignee {
      rename contact -> name
      split town on last ", " -> city, postcode
    }
    match boxes by box_id -> parcels by barcode {
      rename kg -> weight
    }

In examples/corrected.json, the desk has added a postcode, fixed a weight and swapped the parcels.

    out/shipmap forward examples/acme.map examples/order.json
    out/shipmap backward examples/acme.map examples/order.json examples/corrected.json

The first command's report shows that the postcode is missing:

    ship_to.town -> consignee.city, by nest (line 4) > split (line 6)
    ship_to.town has too few parts, so there's no consignee.postcode, by nest (line 4) > split (line 6)

The second command prints this. Each box still has its own shelf, which the carrier never saw.

    {
      "order_no": "A-1042",
      "speed": "economy",
      "cost_center": 7710,
      "ship_to": { "contact": "Ann Lee", "town": "Leeds, LS1 4AP", "door_code": "4471" },
      "boxes": [
        { "box_id": "B2", "kg": 4.10, "shelf": "C2", "gift": true },
        { "box_id": "B1", "kg": 2.50, "shelf": "A7" }
      ]
    }
    3 changes for the customer:
      change ship_to.town from "Leeds" to "Leeds, LS1 4AP"
        for consignee.city + consignee.postcode, by nest (line 4) > split (line 6)
      change boxes[box_id="B2"].kg from 410 to 4.10
        for parcels[barcode="B2"].weight, by match (line 8) > rename (line 9)
      reorder boxes by box_id as "B2", "B1"
        for parcels, by match (line 8)

## The pieces

| Piece | Forward | Backward refuses |
|-|-|-|
| `rename a.b -> x` | Copies a value of any kind. | |
| `nest a -> x { pieces }` | Puts what the pieces make in a record `x`. They read inside `a`, which can be left out. | An `x` that's empty or isn't a record |
| `split a on ", " -> x, y` | Cuts text into two or more parts at its first separators, or with `on last` at its last ones. With too few, the later parts are absent. | Parts that wouldn't split the same way once joined |
| `translate a -> x { "air" -> 1 }` | Looks up a code, which is text, a number, true, false or null. | A code that isn't in the table, unless that ends with `else keep` |
| `match a by id -> x by code { pieces }` | Maps each parcel of a list by the pieces, and renames its key. | A missing or repeated key |

- A name with anything but ASCII letters, digits and `_` goes in double quotes.
- `#` begins a comment, which ends with its line. A line of a mapping ends at an LF, a CRLF or a lone
  CR, and one file may mix them.
- A `#` straight after an unquoted field name, as in `rename po -> PO#`, exits with 2. Write `"PO#"`, or
  put a space before the comment.
- A field that no piece mentions is *hidden*. No two pieces may use the same field, on either side.
- A field that's absent on one side is absent on the other, so an edit can add or remove one. A field
  that no piece makes is refused.
- Codes may share a translation. Going back, the customer's code stays if it still fits, and otherwise
  the first in the table is chosen. The report then says so under that change, as in
  `chose "ground" for speed, which could also be "economy"`.
- Parcels can be reordered, added or removed, and a removed one takes its hidden fields with it. An
  edit that both removes and adds parcels may really be a changed key, so it needs `--allow-replace`.
  To correct a key, use `--moves`.
- Spacing, escapes and the order of fields don't count as edits. A number's digits do: 2.5 isn't 2.50.
- Reports and errors escape direction marks, and invisible characters such as a no-break space, as in
  `change zip from "LS1\u00a04AP" to "LS1 4AP"`. NOTES.md lists them. A parcel's name can be copied into
  a file of moves with its escapes.

## Letting other codes pass through

A table that ends with `else keep` only has to list the codes that differ:

    translate country -> destination { "UK" -> "GB", "EL" -> "GR", else keep }

Forward sends "UK" as "GB", and any unlisted code as it is, so "FR" stays "FR". Going back:

| The desk changes "FR" to | The customer gets |
|-|-|
| "GB", one of the table's translations | "UK" |
| "IE", which the table doesn't have | "IE" |
| "UK", which is only on the table's left | Nothing. It's refused, since "UK" would reach the carrier as "GB". |

`else keep` comes last, and may be the whole table. A list or a record still isn't a code. A `chose` line
names only codes that the table lists.

## Correcting a key, or moving a box

With `--moves FILE`, the desk tells backward which parcel is which. In examples/relabeled.json, it has
also corrected a barcode, and examples/moves.txt says so:

    # The barcode was mistyped.
    parcels[barcode="B1"] -> parcels[barcode="B7"]

Then run:

    out/shipmap backward examples/acme.map examples/order.json examples/relabeled.json \
      --moves examples/moves.txt

The box keeps its shelf, as `{ "box_id": "B7", "kg": 2.50, "shelf": "A7" }`, and the report has:

    rekey boxes[box_id="B1"] as "B7"
      for parcels, by match (line 8)

Each line names a parcel in the record that forward makes, and then the same parcel in the edited
record. Names are the carrier's, as reports write them. Comments, blank lines and line endings are as
in a mapping. With one match inside another, this moves a box to another pallet:

    units[sscc="P1"].parcels[barcode="B2"] -> units[sscc="P2"].parcels[barcode="B2"]

- All the lines go in one file. Giving `--moves` more than once exits with 2.
- The lines apply all at once, so their order never matters, and keys can be swapped.
- Any other parcel is found by its key, inside its parent's original, so boxes follow their pallet.
- A rekeyed or moved parcel counts as neither removed nor added. In the report, its first name is the
  one in the original. All other names are as in the corrected record.
- A line is refused if a name finds no parcel, a parcel is named twice on one side, or the two sides
  belong to different `match` pieces. So is one that would rekey or move a parcel in an unedited record.

NOTES.md has the finer rules.

## What's proved, and what's tested

The proofs hold for every mapping and record, in runs that don't crash. They leave out two things:

- Reading the files and writing JSON. The rules below are about the data once it's been read.
- Working out which original each parcel comes from, when there's a file of moves. The rules on hidden
  fields and `--allow-replace` take that answer on trust, even for a parcel that no line names. With no
  moves, it's proved that a parcel's original is the one with its key in the same list.

Proved of forward:

- It succeeds only by printing a record that has a field (src/main.stet). One field of any kind passes
  that check (src/shipments.stet).

Proved of a whole correction:

- Sending back the data that forward made gives the original, byte for byte. Only `--moves` can get it
  refused (src/shipments.stet).
- An accepted correction, mapped forward again, gives exactly the edited record (src/backward.stet).
- A correction is accepted only if the mapping finds something both in the original and in the result.
  That forward finds the result within its limit on nesting is only tested (src/shipments.stet).
- Hidden fields stay as they were, unless their parcel is removed. Each parcel, at any depth, has those
  of its original, and a new parcel has none (src/hidden.stet).
- Data on the way to a mapped field, such as `a` under `rename a.b -> x`, is never overwritten, except
  that a null may become a record (src/hidden.stet).
- What the desk didn't edit stays as the customer had it: their code, their null under `split` or
  `match`, and the spelling of a renamed or split value (src/hidden.stet).
- An edit needs `--allow-replace` if it both removes and adds parcels, in any lists, and never
  otherwise. A rekeyed or moved parcel counts as neither (src/replacement.stet).
- Backward succeeds only by printing an accepted correction. A refused edit prints no record, and a
  run fails if its report can't be written (src/main.stet).

Proved of a single step:

- Going forward, a listed code gets its translation. An unlisted one passes unchanged under
  `else keep`, and fails without it (src/forward.stet).
- Going back, a table refuses a code only if forward could never make it. A changed or added code
  becomes the table's first with that translation, or if there's none, stays as the desk typed it
  (src/backward.stet).
- A choice is noted if several listed codes fit a changed or added code, and never otherwise. It has
  all of them, in the table's order. Printing it as a `chose` line is only tested (src/backward.stet).
- A split cuts at the first separators, or with `on last` at the last ones (src/splitting.stet).
- The check on moves refuses a parcel that's named twice on one side (src/moves.stet).

Checked on every correction: the text to be printed is read again. It has to hold exactly the
customer's corrected data, hidden fields included, and to map forward to the edited record. If it
didn't, the program would crash and print no record.

Only tested:

- Reading and writing JSON. That includes that the reader misses none of the original's fields, that
  hidden ones keep their spacing and escapes, and that what forward prints can be read back.
- Parsing mappings and moves, whatever their line endings, and what a `#` means after each token.
- That every line of a file of moves is checked and applied, and so that each original is either
  removed or in the result exactly once. Random moves are compared with a model of which parcel is
  which (src/sample_moves.tests).
- That each file is used in its right role, that `--moves` can't be repeated, and the exit codes.
- That fair edits are accepted, and that an original which doesn't fit its mapping is rejected.
- That forward's report names a field or a split's part as made just if the carrier gets it, under
  random mappings (src/forward.tests).
- That backward's report is complete and true. Under random mappings and moves, with matches inside
  matches, a test follows the report's text as a customer would. It has to end up with the printed
  record, and each change has to name the right pieces and just the codes that were chosen
  (src/reports.tests).
- Which characters reports and errors escape. Every character is tried.

The tests also have models of one mapping and of any small table, and a record of 100,000 parcels.
