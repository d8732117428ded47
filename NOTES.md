# Notes

## Open questions
- SPEC.md names no format. Records are taken to be JSON objects, one in each file.
- A parcel whose key was corrected looks just like one parcel removed and another added, which
  would drop its hidden fields. Such an edit is refused unless the agent passes `--allow-replace`.
  So a key itself can't be corrected. Should there be a way to say that one key became another?

## Rules that must always hold
1. Sending back an unedited record gives the customer's original, byte for byte.
2. An accepted correction, mapped forward again, gives exactly the corrected record.
3. An edit that can't be carried back is refused, and no record is printed.
4. A field of the customer's that the mapping doesn't mention is never lost or changed.
5. A parcel keeps its own hidden fields wherever it's moved, and never gets another parcel's.
6. Every change to the customer's record is reported, with the pieces that handled it.
