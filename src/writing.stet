// Writes JSON. What was read keeps its layout, and what's new is indented to match its neighbors.
//
// A `margin` is the line break and indentation that the current line began with. It's none among
// values that share a line.
import json
import ./reading { Document }
import ./values { Fields, Layout, Record, Scalar, Value }

pub fn document_text(document: Document) -> Text {
  var out = copy document.before
  write_record(edit out, document.record, "\n")
  out + document.after
}

// Returns a whole file for a new record, with one value on each line.
pub fn indented(take fields: Fields) -> Text {
  var record = Record { fields }
  record.forget_layout()
  document_text(Document { before: "", record, after: "\n" })
}

// Returns the value on one line, for a message.
pub fn one_line(take value: Value) -> Text {
  var out = ""
  value.forget_layout()
  write_value(edit out, value, none)
  out
}

pub fn scalar_text(scalar: Scalar) -> Text {
  match scalar {
    :null => "null"
    :bool(truth) => "{truth}"
    :number(digits) => digits
    :text(text) => json.quote(text)
  }
}

fn write_value(edit out: Text, value: Value, margin: Str?) {
  match value {
    :scalar(_, some(spelling)) => out.add(spelling)
    :scalar(scalar, none) => out.add(scalar_text(scalar))
    :list(items, layout) => write_list(edit out, items, layout, margin)
    :record(record) => write_record(edit out, record, margin)
  }
}

fn write_list(edit out: Text, items: [Value], as_read: Frozen<Layout>?, margin: Str?) {
  layout = choose_layout(as_read, items.size, margin)
  out.add("[")
  for index, item in items {
    gap = gap_before(layout.value, index)
    out.add(gap)
    write_value(edit out, item, margin_after(gap))
  }

  out.add("{layout.closing}]")
}

fn write_record(edit out: Text, record: Record, margin: Str?) {
  layout = choose_layout(record.layout, record.fields.size, margin)
  out.add("\{")
  for index in 0..record.fields.size {
    name = record.fields.key_at(index)
    gap = gap_before(layout.value, index)
    out.add(gap)
    out.add(layout.labels.get(name) else "{json.quote(name)}: ")
    write_value(edit out, record.fields.value_at(index), margin_after(gap))
  }

  out.add("{layout.closing}}")
}

// The layout that was read still suits, unless an empty list or record has been filled, or the
// other way round.
fn choose_layout(as_read: Frozen<Layout>?, size: Size, margin: Str?) -> Frozen<Layout> {
  if as_read is some(layout) and layout.was_empty == (size == 0) { return layout }
  if size > 0 and margin is some(line_start) {
    return Frozen.of(Layout { opening: "{line_start}  ", closing: line_start })
  }

  Frozen.of(Layout {})
}

// A value past the original end is spaced like the one before it.
fn gap_before(layout: Layout, index: Size) -> Text {
  if index == 0 { return layout.opening }
  if (layout.separators.get(index - 1) else layout.separators.last()) is some(gap) { return gap }
  if layout.opening.is_empty() { ", " } else { ",{layout.opening}" }
}

fn margin_after(gap: Str) -> Str? {
  (before, some(indent)) = gap.cut_last('\n') else return none
  if indent.has(',') { return none }
  gap[before.trim_suffix("\r").size..]
}
