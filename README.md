# shipmap

A carrier's support desk fixes rejected shipments in the carrier's layout, and then has to tell each
customer what to change in theirs. shipmap does the converting. You write one mapping between the two
layouts, which are both JSON. Run forward, it makes the carrier's record. Run backward, it merges the
desk's edit into the customer's original, keeps the fields that the carrier never saw, and reports each
change. It refuses an edit that can't be carried back.

## An example

Run these commands from the top of the project. The first builds the program, which takes a few minutes,
since a release also runs the proofs and the tests.

    stet release -o out/shipmap

The customer's original is examples/order.json. It has no postcode, and box B2 can't weigh 410 kg.

    {
      "order_no": "A-1042",
      "speed": "economy",
      "cost_center": 7710,
      "ship_to": { "contact": "Ann Lee", "town": "Leeds", "door_code": "4471" },
      "boxes": [
        { "box_id": "B1", "kg": 2.50, "shelf": "A7" },
        { "box_id": "B2", "kg": 410, "shelf": "C2", "gift": true }
      ]
    }

The mapping is examples/acme.map. Each `rename`, `translate`, `nest`, `split` or `match` in it is called
a *piece*.

    # Acme's orders on the left of each arrow, and the carrier's layout on the right.
    rename order_no -> reference
    translate speed -> product { "ground" -> "STD", "economy" -> "STD", "next_day" -> "EXP" }
    nest ship_to -> consignee {
      rename contact -> name
      split town on last ", " -> city, postcode
    }
    match boxes by box_id -> parcels by barcode {
      rename kg -> weight
    }

Run it forward to make the carrier's record:

    out/shipmap forward examples/acme.map examples/order.json

The record has only the fields that the mapping mentions, so the shelves and the door code stay behind.

    {
      "reference": "A-1042",
      "product": "STD",
      "consignee": {
        "name": "Ann Lee",
        "city": "Leeds"
      },
      "parcels": [
        {
          "barcode": "B1",
          "weight": 2.50
        },
        {
          "barcode": "B2",
          "weight": 410
        }
      ]
    }

A report follows, with a line for each field. These two lines of it show that the postcode is missing:

    ship_to.town -> consignee.city, by nest (line 4) > split (line 6)
    ship_to.town has too few parts, so there's no consignee.postcode, by nest (line 4) > split (line 6)

The desk adds the postcode, fixes the weight and puts B2 first. Its edit is examples/corrected.json:

    {
      "reference": "A-1042",
      "product": "STD",
      "consignee": { "name": "Ann Lee", "city": "Leeds", "postcode": "LS1 4AP" },
      "parcels": [
        { "barcode": "B2", "weight": 4.10 },
        { "barcode": "B1", "weight": 2.50 }
      ]
    }

Run the same mapping backward, with the original and the edit:

    out/shipmap backward examples/acme.map examples/order.json examples/corrected.json

That prints the customer's record, corrected. Each box still has its own shelf.

    {
      "order_no": "A-1042",
      "speed": "economy",
      "cost_center": 7710,
      "ship_to": { "contact": "Ann Lee", "town": "Leeds, LS1 4AP", "door_code": "4471" },
      "boxes": [
        { "box_id": "B2", "kg": 4.10, "shelf": "C2", "gift": true },
        { "box_id": "B1", "kg": 2.50, "shelf": "A7" }
      ]
    }

The report tells the customer what to change, and names the pieces that handled each change:

    3 changes for the customer:
      change ship_to.town from "Leeds" to "Leeds, LS1 4AP"
        for consignee.city + consignee.postcode, by nest (line 4) > split (line 6)
      change boxes[box_id="B2"].kg from 410 to 4.10
        for parcels[barcode="B2"].weight, by match (line 8) > rename (line 9)
      reorder boxes by box_id as "B2", "B1"
        for parcels, by match (line 8)

## The command

    shipmap forward MAPPING ORIGINAL           # prints the carrier's record
    shipmap backward MAPPING ORIGINAL EDITED   # prints the customer's record, corrected

The record goes to standard output, and the report goes to standard error. No file is changed.

- `--quiet` leaves out the report.
- `--allow-replace` lets backward accept an edit that both removes and adds parcels.
- `--moves FILE` tells backward which parcels were rekeyed or moved. It can be given only once, though
  the two flags may be repeated.

The exit code is 1 if the edit is refused, 2 if an argument or a file can't be used, and 3 if the record
or the report can't be written.

## The pieces

| Piece | Forward | Backward refuses |
|-|-|-|
| `rename a.b -> x` | Copies a value of any kind. | |
| `nest a -> x { pieces }` | Puts what the pieces make in a record `x`. They read inside `a`, which can be left out. | An `x` that's empty or isn't a record |
| `split a on ", " -> x, y` | Cuts text into two or more parts at its first separators, or with `on last` at its last ones. With too few, the later parts are absent. | Parts that wouldn't split the same way once joined |
| `translate a -> x { "air" -> 1 }` | Looks up a code, which is text, a number, true, false or null. | A code that isn't in the table, unless that ends with `else keep` |
| `match a by id -> x by code { pieces }` | Maps each parcel of a list by the pieces, and renames its key. | A missing or repeated key |

- A name with anything but ASCII letters, digits and `_` goes in double quotes.
- `#` begins a comment, which ends with its line. A line of a mapping ends at an LF, a CRLF or a lone
  CR, and one file may mix them.
- A `#` straight after an unquoted field name, as in `rename po -> PO#`, exits with 2. Write `"PO#"`, or
  put a space before the comment.
- A field that no piece mentions is *hidden*. No two pieces may use the same field, on either side.
- A field that's absent on one side is absent on the other, so an edit can add or remove one. A field
  that no piece makes is refused.
- Codes may share a translation. Going back, the customer's code stays if it still fits, and otherwise
  the first in the table is chosen. The report then says so under that change, as in
  `chose "ground" for speed, which could also be "economy"`.
- Parcels can be reordered, added or removed, and a removed one takes its hidden fields with it. An
  edit that both removes and adds parcels may really be a changed key, so it needs `--allow-replace`.
  To correct a key, use `--moves`.
- Spacing, escapes and the order of fields don't count as edits. A number's digits do: 2.5 isn't 2.50.
- Reports and errors escape direction marks, and invisible characters such as a no-break space, as in
  `change zip from "LS1\u00a04AP" to "LS1 4AP"`. NOTES.md lists them. A parcel's name can be copied into
  a file of moves with its escapes.

## Letting other codes pass through

A table that ends with `else keep` only has to list the codes that differ:

    translate country -> destination { "UK" -> "GB", "EL" -> "GR", else keep }

Forward sends "UK" as "GB", and any unlisted code as it is, so "FR" stays "FR". Going back:

| The desk changes "FR" to | The customer gets |
|-|-|
| "GB", one of the table's translations | "UK" |
| "IE", which the table doesn't have | "IE" |
| "UK", which is only on the table's left | Nothing. It's refused, since "UK" would reach the carrier as "GB". |

`else keep` comes last, and may be the whole table. A list or a record still isn't a code. A `chose` line
names only codes that the table lists.

## Correcting a key, or moving a box

With `--moves FILE`, the desk tells backward which parcel is which. In examples/relabeled.json, it has
also corrected a barcode, and examples/moves.txt says so:

    # The barcode was mistyped.
    parcels[barcode="B1"] -> parcels[barcode="B7"]

Then run:

    out/shipmap backward examples/acme.map examples/order.json examples/relabeled.json \
      --moves examples/moves.txt

The box keeps its shelf, as `{ "box_id": "B7", "kg": 2.50, "shelf": "A7" }`, and the report has:

    rekey boxes[box_id="B1"] as "B7"
      for parcels, by match (line 8)

Each line names a parcel in the record that forward makes, and then the same parcel in the edited
record. Names are the carrier's, as reports write them. Comments, blank lines and line endings are as
in a mapping. With one match inside another, this moves a box to another pallet:

    units[sscc="P1"].parcels[barcode="B2"] -> units[sscc="P2"].parcels[barcode="B2"]

- The lines apply all at once, so their order never matters, and keys can be swapped.
- Any other parcel is found by its key, inside its parent's original, so boxes follow their pallet.
- A rekeyed or moved parcel counts as neither removed nor added. In the report, its first name is the
  one in the original. All other names are as in the corrected record.
- A line is refused if a name finds no parcel, a parcel is named twice on one side, or the two sides
  belong to different `match` pieces. So is one that would rekey or move a parcel in an unedited record.

## Limits

- **A wrong file can pass for the original.** If the carrier's record for an original would be `{}`,
  both directions say that `the mapping finds nothing`, and exit with 2. But one mapped field is enough,
  even an empty list or a null, so a wrong file that shares one is accepted.
- **Nothing ties an edit to its original.** Another shipment's original is accepted, and so is one that
  has changed since. The edit then overwrites its mapped fields, so read the report.
- **A file of moves serves for one round.** Used again on the corrected record, it can undo a swap.
- **Hidden fields go by key.** Without `--moves`, a parcel that's given a removed parcel's key takes that
  one's hidden fields, and no flag is needed.
- **An edit can't remove everything.** An edited record of `{}` is refused, since the result couldn't go
  forward again.
- **A record can be nested at most 1,000 levels deep.**
- **Memory grows with the number of pieces times the number of parcels,** even where fields are absent.
  Correcting 100,000 parcels takes about 0.7 GB with 20 pieces in their `match`, and 2.3 GB with 100.

NOTES.md has the finer rules.

## What's proved, and what's tested

A rule that's proved holds for every mapping and record, in runs that don't crash. A rule that's only
tested has been tried on chosen and random cases. `stet prove` checks the proofs, and
`stet test --scripts` runs the tests. The proofs leave out two things:

- They don't cover reading the files or writing JSON, so they're about the data once it's been read.
- With a file of moves, they don't cover working out which original each parcel comes from. The rules on
  hidden fields and `--allow-replace` take that answer on trust, even for a parcel that no line names.
  With no moves, it's proved that a parcel's original is the one with its key in the same list.

These rules are proved of a whole run:

- Forward succeeds only by printing a record that has a field (src/main.stet). One field of any kind
  passes that check (src/shipments.stet).
- Sending back the data that forward made gives the original, byte for byte. Only `--moves` can get it
  refused (src/shipments.stet).
- An accepted correction, mapped forward again, gives exactly the edited record (src/backward.stet).
- A correction is accepted only if the mapping finds something both in the original and in the result.
  That forward finds the result within its limit on nesting is only tested (src/shipments.stet).
- Hidden fields stay as they were, unless their parcel is removed. Each parcel, at any depth, has those
  of its original, and a new parcel has none (src/hidden.stet).
- Data on the way to a mapped field, such as `a` under `rename a.b -> x`, is never overwritten, except
  that a null may become a record (src/hidden.stet).
- What the desk didn't edit stays as the customer had it: their code, their null under `split` or
  `match`, and the spelling of a renamed or split value (src/hidden.stet).
- An edit needs `--allow-replace` if it both removes and adds parcels, in any lists, and never
  otherwise. A rekeyed or moved parcel counts as neither (src/replacement.stet).
- Backward succeeds only by printing an accepted correction. A refused edit prints no record, and a
  run fails if its report can't be written (src/main.stet).

These are proved of a single step:

- Going forward, a listed code gets its translation. An unlisted one passes unchanged under
  `else keep`, and fails without it (src/forward.stet).
- Going back, a table refuses a code only if forward could never make it. A changed or added code
  becomes the table's first with that translation, or if there's none, stays as the desk typed it
  (src/backward_codes.stet).
- A choice is noted if several listed codes fit a changed or added code, and never otherwise. It has
  all of them, in the table's order. Printing it as a `chose` line is only tested
  (src/backward_codes.stet).
- A split cuts at the first separators, or with `on last` at the last ones (src/splitting.stet).
- The check on moves refuses a parcel that's named twice on one side (src/moves.stet).

One rule is checked on every correction. The text to be printed is read again, and it has to hold
exactly the customer's corrected data, hidden fields included, and to map forward to the edited record.
If it didn't, the program would crash and print no record.

These are only tested:

- JSON is read and written correctly. The reader misses none of the original's fields, hidden ones keep
  their spacing and escapes, and what forward prints can be read back.
- Mappings and moves are parsed correctly, whatever their line endings, and wherever a `#` is put.
- Every line of a file of moves is checked and applied, so each original is either removed or in the
  result exactly once. Random moves are compared with a model of which parcel is which
  (src/sample_moves.tests).
- Each file is used in its right role, `--moves` can't be repeated, and the exit codes are as above.
- Fair edits are accepted, and an original that doesn't fit its mapping is rejected.
- Forward's report names a field or a split's part as made just if the carrier gets it. That's tried
  under random mappings (src/forward.tests).
- Backward's report is complete and true. Under random mappings and moves, with matches inside
  matches, a test follows the report's text as a customer would. It has to end up with the printed
  record, and each change has to name the right pieces and just the codes that were chosen
  (src/reports.tests).
- Reports and errors escape the right characters. Every character is tried.

The tests also have models of one mapping and of any small table, and a record of 100,000 parcels.
test/example.sh runs the examples on this page.
