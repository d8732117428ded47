fn in_three(separator: Separator, is_from_end: Bool = false) -> Split {
  Split { separator, is_from_end, targets: ["x", "y", "z"] }
}

expect in_three(", ").cut("a, b, c, d, e") == ["a", "b", "c, d, e"]
expect in_three(", ", is_from_end: true).cut("a, b, c, d, e") == ["a, b, c", "d", "e"]
expect in_three(" ").cut("a  ") == ["a", "", ""]
expect in_three(" ").cut("") == [""]

// With two letters, separators are common and often overlap.
type Letter = a | b

test "the parts join up to the text" (letters: List<Letter>, more: Letter?, is_from_end: Bool) {
  text = letters.map(letter => letter.name).join("")
  separator = "a{more?.name else ""}"
  expect in_three(separator, is_from_end).cut(text).join(separator) == text
}
