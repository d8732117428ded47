// Parses the mapping language, which README.md describes.
import scan { LineIndex, Scanner }
import ./field_paths { FieldPath, name_bytes }
import ./mappings { Clash, Mapping, Matching, Piece, Rule }
import ./reading { max_nesting }
import ./splitting { Separator, Split }
import ./translating { Codes }
import ./values { Scalar }

pub const comments = scan.Comments { line: "#" }

type Parser {
  input: Scanner,
  lines: LineIndex,
  parcel_depth: Int = 0,  // How deep the current match's parcels are in the customer's record.
}

pub fn parse(as_saved: Str) -> Mapping fails scan.ParseError | Clash {
  text = with_lf_endings(as_saved)
  var input = scan.new(text, comments)
  _ = input.eat(reading.byte_order_mark)
  var parser = Parser { input, lines: LineIndex.new(text) }, pieces = List<Piece>()
  while parser.input.skip_to_token() is not none {
    piece = parser.piece([]) catch TooDeep(_) { fail reading.too_deep(parser.input) }
    pieces.push(piece)
  }

  Mapping.new(pieces)
}

// To scan, only LF ends a comment or a line. Quoted text can't hold a bare CR, so it's unharmed.
pub fn with_lf_endings(text: Str) -> Text { text.replace("\r\n", "\n").replace("\r", "\n") }

// The piece's sources are inside the customer's field `base`.
fn Parser.piece(edit self, base: [Text]) -> Piece {
  max_depth max_nesting

  start = @next_offset()
  rule = match @input.eat_word(name_bytes) {
    "rename" => @rename(base)
    "nest" => @nest(base)
    "translate" => @translate(base)
    "split" => @split(base)
    "match" => @matching(base)
    else => fail @input.error_at(start, "expected a piece: rename, nest, translate, split or match")
  }

  Piece { line: @lines.line_at(start), rule }
}

// rename SOURCE -> TARGET
fn Parser.rename(edit self, base: [Text]) -> Rule {
  source = @path(base)
  @input.expect_token("->")
  :link(source, :rename(@target()))
}

// nest [SOURCE] -> TARGET { PIECE... }
fn Parser.nest(edit self, base: [Text]) -> Rule {
  inner_base: List<Text> = if @input.skip_to_token() == '-' { copy base } else { @path(base) }
  @input.expect_token("->")
  target = @target()
  @input.expect_token("\{")
  :nest(target, @rest_of_block(inner_base))
}

// translate SOURCE -> TARGET { CODE -> CODE ... [else keep] }
fn Parser.translate(edit self, base: [Text]) -> Rule {
  source = @path(base)
  @input.expect_token("->")
  target = @target()
  @input.expect_token("\{")
  var codes = Map<Scalar, Scalar>(), keeps_unlisted = false
  while not @input.eat_token("}") {
    if @input.eat_keyword("else", name_bytes) {
      @rest_of_else_keep()
      keeps_unlisted = true
      break
    }

    start = @next_offset()
    code = @code()
    if codes.has(code) {
      fail @input.error_at(start, "this code is already in the table")
    }

    @input.expect_token("->")
    codes[code] = @code()
    _ = @input.eat_token(",")
  }

  :link(source, :translate(target, Codes.new(codes, keeps_unlisted)))
}

// Reads from just after a table's `else` to the end of the table.
fn Parser.rest_of_else_keep(edit self) {
  @expect_keyword("keep")
  _ = @input.eat_token(",")
  if not @input.eat_token("}") { fail @input.error("expected }, since else keep comes last") }
}

fn Parser.code(edit self) -> Scalar {
  _ = @input.skip_to_token()
  reading.read_scalar(edit @input)
}

// split SOURCE on [last] "SEPARATOR" -> TARGET, TARGET...
fn Parser.split(edit self, base: [Text]) -> Rule {
  source = @path(base)
  @expect_keyword("on")
  is_from_end = @input.eat_keyword("last", name_bytes)
  start = @next_offset()
  separator = Separator.of(reading.read_text(edit @input))
    else fail @input.error_at(start, "a separator can't be empty")
  @input.expect_token("->")
  var targets: List<Text> = [@target()]
  while @input.eat_token(",") { targets.push(@target()) }
  if targets.size < 2 {
    fail @input.error_at(start, "a split has to make at least two fields")
  }

  :link(source, :split(Split { separator, is_from_end, targets }))
}

// match SOURCE by KEY -> TARGET by KEY { PIECE... }
fn Parser.matching(edit self, base: [Text]) -> Rule {
  line = @lines.line_at(@input.offset())
  source = @path(base)
  outer_depth = @parcel_depth
  @parcel_depth += source.size + 1
  @expect_keyword("by")
  customer_key = @path([])
  @input.expect_token("->")
  target = @target()
  @expect_keyword("by")
  carrier_key = @name()
  @input.expect_token("\{")
  key_piece = Piece { line, rule: :link(customer_key, :key(carrier_key)) }
  pieces = [key_piece] + @rest_of_block([])
  @parcel_depth = outer_depth
  :link(source, :parcels(Matching { customer_key, target, carrier_key, pieces }))
}

fn Parser.rest_of_block(edit self, base: [Text]) -> List<Piece> {
  var pieces = List<Piece>()
  while not @input.eat_token("}") {
    if @input.is_at_end() { fail @input.error("expected }") }
    pieces.push(@piece(base))
  }

  pieces
}

fn Parser.path(edit self, base: [Text]) -> FieldPath {
  var names: List<Text> = base + [@name()]
  while @input.eat_token(".") { names.push(@name()) }
  if @parcel_depth + names.size > max_nesting { fail reading.too_deep(@input) }
  names
}

fn Parser.target(edit self) -> Text {
  name = @name()
  if @input.skip_to_token() == '.' {
    fail @input.error("use nest to put one of the carrier's fields inside another")
  }

  name
}

fn Parser.name(edit self) -> Text {
  is_quoted = @input.skip_to_token() == '"'
  name = read_name(edit @input)
  if not is_quoted and @input.peek_byte() == '#' {
    advice = "quote the name or put a space before the comment"
    fail @input.error("this # touches a field's name, so {advice}")
  }

  name
}

pub fn read_name(edit input: Scanner) -> Text {
  if input.skip_to_token() == '"' { return reading.read_text(edit input) }
  word = input.eat_word(name_bytes)
  if word.is_empty() { fail input.error("expected a field's name") }
  word
}

fn Parser.expect_keyword(edit self, keyword: Str) {
  if not @input.eat_keyword(keyword, name_bytes) {
    fail @input.error("expected the word {keyword}")
  }
}

fn Parser.next_offset(edit self) -> Size {
  _ = @input.skip_to_token()
  @input.offset()
}
