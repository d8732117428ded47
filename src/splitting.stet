// Cuts one of the customer's texts into several of the carrier's.

pub type Separator = Text where not it.is_empty()

pub data Split {
  separator: Separator,
  is_from_end: Bool,  // Cuts at the last separators, and not at the first ones.
  targets: List<Text>,
} where targets.size >= 2

// Returns a part for each target. A text with too few separators has fewer parts, since a record
// with a part missing is just what the desk is there to fix.
pub fn Split.cut(self, text: Str) -> List<Text> {
  claim 1 <= result.size <= @targets.size

  var parts: List<Text> = text.split_text(@separator).map(part => copy part)
  surplus = parts.size - @targets.size
  if surplus <= 0 { return parts }

  // One part keeps the separators that weren't needed.
  keeper = if @is_from_end { 0 } else { @targets.size - 1 }
  parts[keeper] = parts[keeper..keeper + surplus + 1].join(@separator)
  parts.remove_range(keeper + 1, keeper + surplus + 1)
  parts
}
