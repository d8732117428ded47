fn problem(text: Str) -> Text {
  _ = parse(text) catch error { return "{error.line}:{error.column}: {error.message}" }
  "none"
}

test "a name has nests, lists and keys, as a report writes them" {
  left: Name = [
    :nest("a b"),
    :list("c", "d"),
    :key(:text("] -> #\u{7f}")),
    :list("e", "f.g"),
    :key(:number("-1.0")),
  ]
  right: Name = [:list("h", "i"), :key(:number("2"))]
  text = each(
    `"a b".c[d="] -> #\u007f"].e["f.g"=-1.0]->h[i=2]`,
    `"a b".c[d="] -> #DEL"].e["f.g"=-1.0]->h[i=2]`.replace("DEL", "\u{7f}"),  // with no escape
    ` "a b" . "c" [ d = "] -> #\u007f" ] . e["f.g"=-1.0] -> h[i=2]  # Relabeled.`,
  )
  expect parse(text) == [MoveLine { number: 1, left, right }]
}

test "comments, blank lines and line endings are as in a mapping" {
  (first, second) = (each("\n", "\r\n", "\r"), each("\n", "\r\n", "\r"))
  text = each("", "\u{feff}")
    + "# a[b=0] -> a[b=0]{first}a[b=1] -> a[b=2] # \"{second} \t{first}a[b=2] -> a[b=1]"
  expect parse(text + each("", second)).map(line => line.number) == [2, 4]
  expect problem("{text}{second}  ?") == "5:3: expected a field's name"
}

expect parse("").is_empty()

test "a mistake is reported where it is" {
  expect problem("a -> a[b=1]").starts_with("1:3: expected")
  expect problem("a[b=1].c -> a[b=1].c").starts_with("1:10: expected")
  expect problem("a[1] -> a[b=1]").starts_with("1:4: expected")
  expect problem("a[b=1 -> a[b=1]").starts_with("1:7: expected")
  expect problem("a[b=1][c=2] -> a[b=1]").starts_with("1:7: expected")
  expect problem("a[b=B1] -> a[b=1]") == "1:5: expected a JSON value"
  expect problem("a[b=\"B1]\n\"]") == "1:5: this text has no closing quote"
}

test "each move is on one line of its own" {
  expect problem("a[b=1] ->\na[b=2]") == "1:10: expected a field's name"
  expect problem("a[b=1] -> a[b=2] a[b=2] -> a[b=1]") == "1:18: expected the end of the line"
}
