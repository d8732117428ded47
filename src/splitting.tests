fn in_three(separator: Separator, is_from_end: Bool = false) -> Split {
  Split { separator, is_from_end, targets: ["x", "y", "z"] }
}

expect in_three(", ").cut("a, b, c, d, e") == ["a", "b", "c, d, e"]
expect in_three(", ", is_from_end: true).cut("a, b, c, d, e") == ["a, b, c", "d", "e"]
expect in_three(" ").cut("a  ") == ["a", "", ""]
expect in_three(" ").cut("") == [""]

// Where separators overlap, it matters which end the search starts from.
expect in_three("--").cut("a---b") == ["a", "-b"]
expect in_three("--", is_from_end: true).cut("a---b") == ["a-", "b"]
expect in_three("--", is_from_end: true).cut("-------") == ["---", "", ""]

// With two letters, separators are common and often overlap.
type Letter = a | b

test "the parts join up to the text" (letters: List<Letter>, more: Letter?, is_from_end: Bool) {
  text = letters.map(letter => letter.name).join("")
  separator = "a{more?.name else ""}"
  expect in_three(separator, is_from_end).cut(text).join(separator) == text
}

// Reads one character at a time, and cuts as soon as it has seen a whole separator.
fn model_cut(text: Str, separator: Str, count: Size) -> List<Text> {
  var parts = List<Text>(), part = ""
  for c in text.chars {
    part.push_char(c)
    if parts.size + 1 < count and part.ends_with(separator) {
      parts.push(part[..part.size - separator.size])
      part.clear()
    }
  }

  parts + [part]
}

fn mirrored(text: Str) -> Text { text.char_list().reversed().map(c => "{c}").join("") }

fn texts_up_to(length: Int) -> List<Text> {
  if length == 0 { return [""] }
  [""] + texts_up_to(length - 1).flat_map(text => ["{text}a", "{text}é"])
}

test "every short text is cut where the model cuts it" {
  names: List<Text> = ["w", "x", "y", "z"]
  targets = copy names[..each(2, 3, 4)]
  for separator in texts_up_to(3)[1..] {
    for text in texts_up_to(7) {
      expect Split { separator, is_from_end: false, targets }.cut(text)
        == model_cut(text, separator, targets.size)
      expect Split { separator, is_from_end: true, targets }.cut(text)
        == model_cut(mirrored(text), mirrored(separator), targets.size).reversed().map(mirrored)
    }
  }
}
