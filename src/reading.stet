// Reads JSON along with its layout, which std's reader throws away.
import json
import scan { Scanner }
import ./values { Fields, Layout, Record, Scalar, Value }

pub const max_nesting = 1000
pub const byte_order_mark = "\u{feff}"

const space = ascii_set(" \t\r\n")
const quote_or_escape = ascii_set(`"\`)
const word_bytes = ascii_set_where(c => c.is_letter() or c.is_digit() or c is '+' | '.')

// A whole file: one record, and the blank text around it.
pub data Document { before: Text, record: Record, after: Text }

pub fn read_document(text: Str) -> Document fails scan.ParseError {
  var input = scan.new(text)
  _ = input.eat(byte_order_mark)
  input.skip_while(space)
  before: Text = input.text_since(0)
  record = read_record(edit input)
  after: Text = input.eat_while(space)
  if not input.is_at_end() { fail input.error("expected nothing after the record") }
  Document { before, record, after }
}

pub fn read_record(edit input: Scanner) -> Record fails scan.ParseError {
  if not input.eat("\{") { fail input.error("expected a record, which begins with \{") }
  read_fields(edit input) catch TooDeep(_) { fail too_deep(input) }
}

pub fn too_deep(input: Scanner) -> scan.ParseError {
  input.error("this is nested more than {max_nesting} levels deep")
}

// Whether a record with these fields is shallow enough to be read back.
pub fn is_readable(fields: Fields) -> Bool { fields.all((_, field) => fits(field, max_nesting)) }

fn fits(value: Value, levels: Int) -> Bool {
  levels > 0 and match value {
    :scalar(_, _) => true
    :list(items, _) => items.all(item => fits(item, levels - 1))
    :record(record) => record.fields.all((_, field) => fits(field, levels - 1))
  }
}

fn read_value(edit input: Scanner) -> Value {
  max_depth max_nesting

  if input.eat("\{") { return :record(read_fields(edit input)) }
  if input.eat("[") { return read_items(edit input) }

  start = input.offset()
  scalar = read_scalar(edit input)
  :scalar(scalar, input.text_since(start))
}

fn read_fields(edit input: Scanner) -> Record {
  var fields: Fields = Map(), layout = read_opening(edit input, "}")
  var has_more = not layout.was_empty
  while has_more {
    start = input.offset()
    name = read_text(edit input)
    if fields.has(name) {
      fail input.error_at(start, "the field {json.quote(name)} is repeated")
    }

    input.skip_while(space)
    if not input.eat(":") { fail input.error("expected :") }
    input.skip_while(space)
    layout.labels[name] = input.text_since(start)
    fields[name] = read_value(edit input)
    has_more = read_gap(edit input, edit layout, "}")
  }

  Record { fields, layout: Frozen.of(layout) }
}

fn read_items(edit input: Scanner) -> Value {
  var items = List<Value>(), layout = read_opening(edit input, "]")
  var has_more = not layout.was_empty
  while has_more {
    items.push(read_value(edit input))
    has_more = read_gap(edit input, edit layout, "]")
  }

  :list(items, Frozen.of(layout))
}

// Reads up to the first value of a list or a record, or past the bracket that ends an empty one.
fn read_opening(edit input: Scanner, bracket: Str) -> Layout {
  gap = input.eat_while(space)
  if input.eat(bracket) {
    Layout { was_empty: true, closing: gap }
  } else {
    Layout { opening: gap }
  }
}

// Reads what follows a value in a list or a record. Returns whether another value comes next.
fn read_gap(edit input: Scanner, edit layout: Layout, bracket: Str) -> Bool {
  start = input.offset()
  input.skip_while(space)
  if input.eat(",") {
    input.skip_while(space)
    layout.separators.push(input.text_since(start))
    return true
  }

  layout.closing = input.text_since(start)
  if not input.eat(bracket) { fail input.error("expected , or {bracket}") }
  false
}

pub fn read_scalar(edit input: Scanner) -> Scalar {
  if input.peek_byte() == '"' { return :text(read_text(edit input)) }

  start = input.offset()
  input.skip_while(word_bytes)

  // A minus is part of the word, unless it begins a mapping's arrow, as in `1->2`.
  while not input.rest.starts_with("->") and input.eat("-") { input.skip_while(word_bytes) }

  match input.text_since(start) {
    "null" => :null
    "true" => :bool(true)
    "false" => :bool(false)
    word if json.Number.of(word) is not none => :number(word)
    else => fail input.error_at(start, "expected a JSON value")
  }
}

pub fn read_text(edit input: Scanner) -> Text {
  start = input.offset()
  if not input.eat(`"`) { fail input.error("expected text in double quotes") }
  loop {
    _ = input.eat_until_one_of(quote_or_escape)
    if input.eat(`"`) { break }
    if not input.eat(`\`) { fail input.error_at(start, "this text has no closing quote") }
    _ = input.next()
  }

  quoted = input.text_since(start)
  text = json.unquote(quoted)
    else fail input.error_at(start, "this text has a control character or a bad escape")

  // Every half reads as U+FFFD, so an edit from one to another would go unnoticed.
  if json.has_lone_surrogate(quoted) {
    fail input.error_at(start, "this text has half of a surrogate pair")
  }

  text
}
