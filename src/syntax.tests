import random

fn problem(text: Str) -> Text {
  _ = parse(text) catch e {
    return match e {
      scan.ParseError(error) => "{error.line}:{error.column}: {error.message}"
      Clash(clash) => "{clash.line}: {clash.message}"
    }
  }

  "none"
}

test "a nest's source is put in front of the sources inside it" {
  mapping = parse("# A comment\nnest a.b -> x \{\n  rename \"c d\" -> y  # Another\n}")
  inner = Piece { line: 3, rule: :link(["a", "b", "c d"], :rename("y")) }
  expect mapping.pieces == [Piece { line: 2, rule: :nest("x", [inner]) }]
}

test "a mistake is reported where it is" {
  expect problem("\n  renam a -> b").starts_with("2:3: expected a piece: rename")
  expect problem("rename a ->") == "1:12: expected a field's name"
  expect problem("rename a -> b.c")
    == "1:14: use nest to put one of the carrier's fields inside another"
  expect problem(`nest -> a {`) == "1:12: expected }"
  expect problem(`nest -> a {`.repeat(1002)).ends_with("nested more than 1000 levels deep")
  expect problem("rename a{".a".repeat(1000)} -> b").ends_with("nested more than 1000 levels deep")
}

test "two pieces can't share a field" {
  expect problem("rename a -> x\nrename b -> x") == "2: the carrier's x is already made on line 1"
  expect problem("rename a -> x\nrename a -> y") == "2: the customer's a overlaps a on line 1"
  expect problem("rename a -> x\nnest a -> y \{ rename b -> z }")
    == "2: the customer's a.b overlaps a on line 1"
  expect problem("nest -> y \{ rename a.b -> z }\nrename a -> x")
    == "2: the customer's a overlaps a.b on line 1"
  expect problem("nest -> y \{ rename a -> z\nrename b -> z }")
    == "2: the carrier's z is already made on line 1"
  expect problem("rename a.b -> x\nnest a -> y \{ rename c -> x }") == "none"
}

test "a code is any JSON scalar, and the customer's can't repeat" {
  expect problem(`translate a->b{1->-2e-1,null->"" true->false}`) == "none"
  expect problem(`translate a -> b { 1 -> 2, 1 -> 3 }`) == "1:28: this code is already in the table"
  expect problem(`translate a -> b { GB -> 2 }`) == "1:20: expected a JSON value"
}

fn parsed_table(entries: Str) -> Codes {
  :link(_, :translate(_, codes)) =
    parse("translate a -> b \{{entries}}").pieces[0].rule else panic("the piece is a translate")
  codes
}

test "a table may end with else keep, with or without commas" {
  (before, after) = (each(" ", ",", ", # the rest\r"), each("", ",", " , # the rest\n"))
  else_keep = each("else keep", "else # what?\n keep")
  expect parsed_table("1 -> 2{before}{else_keep}{after}")
    == Codes.new(Map.of_pairs([(Scalar.number("1"), Scalar.number("2"))]), keeps_unlisted: true)
  expect parsed_table(else_keep + after) == Codes.new(Map(), keeps_unlisted: true)
}

test "a quoted else is an ordinary code, and else is still a field's name" {
  expect parsed_table(`"else" -> "keep"`)
    == Codes.new(Map.of_pairs([(Scalar.text("else"), Scalar.text("keep"))]))
  expect problem(`translate else -> keep { else keep } rename keep -> else`) == "none"
}

test "any other use of else in a table is a mistake" {
  not_last = "expected }, since else keep comes last"
  expect problem(`translate a -> b { else keep, 1 -> 2 }`) == "1:31: {not_last}"
  expect problem(`translate a -> b { else keep else keep }`) == "1:30: {not_last}"
  expect problem(`translate a -> b { else keep,, }`) == "1:30: {not_last}"
  expect problem(`translate a -> b { else keep`) == "1:29: {not_last}"
  expect problem("translate a -> b \{ else {each("", "-> 1", "drop", "keeps", `"keep"`)} }")
    .ends_with(": expected the word keep")
  expect problem(`translate a -> b { else -> 1 }`) == "1:25: expected the word keep"
  expect problem(`translate a -> b { 1 -> else keep }`) == "1:25: expected a JSON value"
  expect problem(`translate a -> b { , else keep }`) == "1:20: expected a JSON value"
  expect problem(`translate a -> b { elsekeep }`) == "1:20: expected a JSON value"
  expect problem(`translate a -> b { "else" keep }`).starts_with("1:27: expected")
}

test "a split needs a separator and two different fields" {
  expect problem(`split a -> x, y`) == "1:9: expected the word on"
  expect problem(`split a on "" -> x, y`) == "1:12: a separator can't be empty"
  expect problem(`split a on " " -> x`) == "1:12: a split has to make at least two fields"
  expect problem(`split a on " " -> x, y, x`) == "1: the carrier's x is already made on line 1"
}

test "a match maps its key itself" {
  expect problem(`match a -> x {}`) == "1:9: expected the word by"
  expect problem(`match a by id -> x by code { rename id -> y }`)
    == "1: the customer's id overlaps id on line 1"
  expect problem(`match a by id -> x by code { rename a -> x }`) == "none"
}

test "the limit on a path's depth counts the matches around it" {
  block = "match a{".a".repeat(599)} by id -> x by id \{"
  expect problem(block + "} rename b{".b".repeat(999)} -> y") == "none"
  expect problem(block + block + "}}").ends_with("nested more than 1000 levels deep")
  expect problem(block.replace("id ->", "id{".a".repeat(399)} ->") + "}")
    .ends_with("nested more than 1000 levels deep")
}

// Each mapping is a chain of nests and matches, whose deepest field is near the limit.
test "a mapping is accepted just if a record with all its fields can be read" (seed: u64) {
  var rng = random.new(seed), mapping = "", blocks = 0, opening = "", closing = ""
  var names_left = 990 + rng.below(15)
  while names_left > 0 {
    size = 1 + rng.below(names_left)
    names_left -= size
    path = "a" + ".a".repeat(size - 1)
    opening.add(`{"a":`.repeat(size))
    closing = "}".repeat(size) + closing
    if names_left == 0 {
      mapping.add("rename {path} -> x")
    } else if rng.below(3) == 0 {
      mapping.add("nest {path} -> x \{")
      blocks += 1
    } else {
      mapping.add("match {path} by id -> x by id \{")
      blocks += 1
      opening.add("[")
      closing = "]" + closing
    }
  }

  record_problem = reading.read_document("{opening}1{closing}").after catch e { e.message }
  found = problem(mapping + "}".repeat(blocks))
  expect if record_problem.is_empty() { found == "none" } else { found.ends_with(record_problem) }
}

table Ending | characters: Str {
  lf         | "\n"
  crlf       | "\r\n"
  cr         | "\r"
}

// Each line is given with the ending that comes before it, so the file's first line is empty.
fn saved(lines: [(Ending, Text)]) -> Text {
  var text = ""
  for (ending, line) in lines {
    // With nothing between them, a CR and an LF would be a single ending.
    if ending == :lf and text.ends_with("\r") { text.add(" ") }
    text.add(ending.characters + line)
  }

  text
}

// N stands for the line's number.
table Line        | template: Str          | has_piece: Bool {
  empty           | ""                     | false
  blank           | " \t"                  | false
  comment         | "# rename aN -> xN"    | false
  piece           | "  rename aN -> xN"    | true
  commented_piece | `rename aN -> xN # "é` | true
}

test "every piece is read, and is on its own line, however the lines end" (
  drawn: List<(Ending, Line)>,
) {
  var lines = List<(Ending, Text)>(), pieces = List<Piece>()
  for (ending, kind) in drawn {
    line = lines.size + 2
    lines.push((ending, kind.template.replace("N", "{line}")))
    if kind.has_piece {
      pieces.push(Piece { line, rule: :link(["a{line}"], :rename("x{line}")) })
    }
  }

  expect parse(saved(lines)).pieces == pieces

  lines.push((each(Ending.all), "  bogus"))
  expect problem(saved(lines)).starts_with("{lines.size + 1}:3: expected a piece")
}

const every_piece = `
  # Acme
  rename "a\r\n" -> u

  translate b -> v { # codes
    "\r" -> 1,
    null -> "é"
  }
  translate g -> t {
    1 -> 2
    else keep # the rest
  }
  nest c -> w {
    split d on last "\r" -> x, y
    match e by id
      -> z by code { rename f -> u }
  }
  `

test "a mapping gives the same pieces or the same error, however its lines end" (seed: u64) {
  var rng = random.new(seed), chars = every_piece.char_list()
  for _ in 0..rng.below(3) {
    stray: Char = try rng.choice(['\n', '\n', '#', '"', '\\', '}'])
    chars.insert(rng.below(chars.size + 1), stray)
  }

  var lines = chars.map(c => "{c}").join("").lines().map(line => copy line)
  if rng.below(3) == 0 { lines.push("rename b -> clash") }
  plain = saved(lines.map(line => (Ending.lf, line)))
  mixed = saved(lines.map(line => (Ending.all[rng.below(3)], line)))
  expect problem(mixed) == problem(plain)
  if problem(plain) == "none" { expect parse(mixed).pieces == parse(plain).pieces }
}

// This has a space between all its tokens, and just the unquoted field names begin with F.
const every_token = `
  rename Fa . "b" . F_ -> F1  rename "c#" -> "F#"
  translate Fd -> F2 { 1 -> true , "e" -> null else keep }
  nest Ff . Fg -> F3 { split Fh on last "#" -> F4 , "5" , F6 }
  nest -> F7 { match Fi by Fj . Fk -> F8 by F9 { } }
  `

test "after any token, a # is a mistake if that's an unquoted name, and otherwise a comment" {
  tokens = every_token.words().list()
  count = each(1..=tokens.size)
  before = "\n" + tokens[..count].join(" ")
  after = each("", "1", " rename x -> y") + each(Ending.all).characters + tokens[count..].join(" ")
  spaced = parse("{before}{each(" ", "\t")}#{after}")
  if tokens[count - 1].starts_with("F") {
    expect problem("{before}#{after}").starts_with("2:{before.size}: this # touches a field's name")
  } else {
    expect parse("{before}#{after}").pieces == spaced.pieces
  }
}

test "a # can't touch a name that looks like a keyword or a code, even at the end of the file" {
  expect problem("rename a -> " + each("last", "keep", "true", "1234") + "#")
    .starts_with("1:17: this #")
}
