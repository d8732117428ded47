// Parses a file of moves, which README.md describes.
import scan { Scanner }
import ./names { Name, Pairing }
import ./reading
import ./syntax

pub fn parse(as_saved: Str) -> List<Pairing> fails scan.ParseError {
  text = syntax.with_lf_endings(as_saved)
  var pairings = List<Pairing>()
  for index, content in text.split('\n').list() {
    line = index + 1
    var input = scan.new(content, syntax.comments)
    if line == 1 { _ = input.eat(reading.byte_order_mark) }
    if input.skip_to_token() is none { continue }
    pairing = read_pairing(edit input, line) catch error { fail scan.ParseError { ..error, line } }
    pairings.push(pairing)
  }

  pairings
}

// NAME -> NAME
fn read_pairing(edit input: Scanner, line: Int) -> Pairing {
  left = read_parcel_name(edit input)
  input.expect_token("->")
  right = read_parcel_name(edit input)
  if input.skip_to_token() is not none { fail input.error("expected the end of the line") }
  Pairing { line, left, right }
}

// Fields with dots between them. A list has [KEY=VALUE] after it, and the last field is a list.
fn read_parcel_name(edit input: Scanner) -> Name {
  var name: Name = []
  loop {
    field = syntax.read_name(edit input)
    if input.eat_token(".") {
      name.push(:nest(field))
      continue
    }

    input.expect_token("[")
    name.push(:list(field, syntax.read_name(edit input)))
    input.expect_token("=")
    _ = input.skip_to_token()
    name.push(:key(reading.read_scalar(edit input)))
    input.expect_token("]")
    if not input.eat_token(".") { return name }
  }
}
