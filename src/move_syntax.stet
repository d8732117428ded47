// Parses a file of moves, which README.md describes.
import scan { Scanner }
import ./names { MoveLine, Name }
import ./reading
import ./syntax

pub fn parse(as_saved: Str) -> List<MoveLine> fails scan.ParseError {
  text = syntax.with_lf_endings(as_saved)
  var lines = List<MoveLine>()
  for index, content in text.split('\n').list() {
    number = index + 1
    var input = scan.new(content, syntax.comments)
    if number == 1 { _ = input.eat(reading.byte_order_mark) }
    if input.skip_to_token() is none { continue }
    line = read_line(edit input, number) catch error {
      fail scan.ParseError { ..error, line: number }
    }

    lines.push(line)
  }

  lines
}

// NAME -> NAME
fn read_line(edit input: Scanner, number: Int) -> MoveLine {
  left = read_parcel_name(edit input)
  input.expect_token("->")
  right = read_parcel_name(edit input)
  if input.skip_to_token() is not none { fail input.error("expected the end of the line") }
  MoveLine { number, left, right }
}

// Fields with dots between them. A list has [KEY=VALUE] after it, and the last field is a list.
fn read_parcel_name(edit input: Scanner) -> Name {
  var name: Name = []
  loop {
    field = syntax.read_name(edit input)
    if input.eat_token(".") {
      name.push(:nest(field))
      continue
    }

    input.expect_token("[")
    name.push(:list(field, syntax.read_name(edit input)))
    input.expect_token("=")
    _ = input.skip_to_token()
    name.push(:key(reading.read_scalar(edit input)))
    input.expect_token("]")
    if not input.eat_token(".") { return name }
  }
}
