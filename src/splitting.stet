// Cuts one of the customer's texts into several of the carrier's.

pub type Separator = Text where not it.is_empty()

pub data Split {
  separator: Separator,
  is_from_end: Bool,  // Cuts at the last separators, and not at the first ones.
  targets: List<Text>,
} where targets.size >= 2

// Where a text has to be cut. This shares nothing with `cut`, so that it can judge it.
pub spec fn parts_of(split: Split, text: [u8]) -> List<List<u8>> {
  cuts = split.targets.size - 1
  if split.is_from_end {
    parts_from_end(text, split.separator, cuts)
  } else {
    parts_from_start(text, split.separator, cuts)
  }
}

spec fn parts_from_start(text: [u8], separator: [u8], cuts: Int) -> List<List<u8>> {
  decreases cuts
  claim 1 <= result.size <= max(cuts, 0) + 1

  at = first_split_index(text, separator, 0)
  if cuts <= 0 or at < 0 { return [text] }
  [text[..at]] + parts_from_start(text[at + separator.size..], separator, cuts - 1)
}

spec fn parts_from_end(text: [u8], separator: [u8], cuts: Int) -> List<List<u8>> {
  decreases cuts
  claim 1 <= result.size <= max(cuts, 0) + 1

  at = last_index(text, separator, text.size)
  if cuts <= 0 or at < 0 { return [text] }
  parts_from_end(text[..at], separator, cuts - 1) + [text[at + separator.size..]]
}

// The last place up to `limit` where the separator begins, or -1 if there's none.
spec fn last_index(text: [u8], separator: [u8], limit: Int) -> Int {
  decreases limit + 1
  claim result == -1 or (result <= limit and appears_at(text, separator, result))
  claim every at in result + 1..limit + 1 { not appears_at(text, separator, at) }

  if limit < 0 { return -1 }
  if appears_at(text, separator, limit) { limit } else { last_index(text, separator, limit - 1) }
}

// Returns a part for each target. A text with too few separators has fewer parts, since a record
// with a part missing is just what the desk is there to fix.
pub fn Split.cut(self, text: Str) -> List<Text> {
  claim result == parts_of(self, text)

  cuts = @targets.size - 1
  if @is_from_end {
    cut_from_end(text, @separator, cuts)
  } else {
    cut_from_start(text, @separator, cuts)
  }
}

fn cut_from_start(text: Str, separator: Separator, cuts: Size) -> List<Text> {
  claim result == parts_from_start(text, separator, cuts)

  var parts = List<Text>(), rest = text
  while parts.size < cuts and rest.cut_text(separator) is (part, some(after)) {
    invariant parts_from_start(text, separator, cuts)
      == parts + parts_from_start(rest, separator, cuts - parts.size)

    parts.push(part)
    rest = after
  }

  parts.push(rest)
  parts
}

// Separators may overlap, as "--" does in "a---b", so the search has to start from the end too.
fn cut_from_end(text: Str, separator: Separator, cuts: Size) -> List<Text> {
  claim result == parts_from_end(text, separator, cuts)

  var parts = List<Text>(), rest = text
  while parts.size < cuts and rest.cut_last_text(separator) is (before, some(part)) {
    invariant parts_from_end(text, separator, cuts)
      == parts_from_end(rest, separator, cuts - parts.size) + parts.reversed()

    parts.push(part)
    rest = before
  }

  parts.push(rest)
  parts.reverse()
  parts
}
