// JSON values that remember how they were written, so that a correction can leave the rest of a
// customer's file alone.

// A number is kept as its digits, so it's never rounded, and 2.50 isn't 2.5.
pub type Scalar = null | bool(Bool) | number(Text) | text(Text)

// A value with no spelling or layout is written in the usual way.
pub type Value =
  | scalar(Scalar, spelling: Text?)
  | list(List<Value>, Frozen<Layout>?)
  | record(Record)

pub type Fields = Map<Text, Value>

pub data Record { fields: Fields = Map(), layout: Frozen<Layout>? = none }

// The text between the brackets of a list or a record, apart from its values.
pub data Layout {
  was_empty: Bool = false,  // Then all of its text is in `closing`.
  opening: Text = "",
  separators: List<Text> = [],  // Each has its comma.
  closing: Text = "",
  labels: Map<Text, Text> = Map(),  // For each field, from its opening quote up to its value.
}

// Whether two values hold the same data, whatever their spacing, escapes and order of fields.
pub spec fn alike(a: Value, b: Value) -> Bool {
  match a {
    :scalar(x, _) => b is :scalar(y, _) and x == y
    :list(xs, _) => b is :list(ys, _)
      and xs.size == ys.size
      and every i in 0..xs.size { alike(xs[i], ys[i]) }
    :record(x) => b is :record(y) and alike_fields(x.fields, y.fields)
  }
}

pub spec fn alike_fields(a: Fields, b: Fields) -> Bool {
  (every name, _ in b { a.has(name) })
    and every name, x in a { b.get(name) is some(y) and alike(x, y) }
}

pub proof fn alike_itself(value: Value) {
  claim alike(value, value)

  match value {
    :scalar(_, _) => {}
    :list(items, _) => prove every item in items { alike(item, item) } by { alike_itself(item) }
    :record(record) => prove every _, field in record.fields { alike(field, field) } by {
      alike_itself(field)
    }
  }
}

pub fn is_same(a: Value, b: Value) -> Bool {
  claim result == alike(a, b)

  match a {
    :scalar(x, _) => b is :scalar(y, _) and x == y
    :list(xs, _) => b is :list(ys, _)
      and xs.size == ys.size
      and every i in 0..xs.size { is_same(xs[i], ys[i]) }
    :record(x) => b is :record(y) and are_same_fields(x.fields, y.fields)
  }
}

pub fn are_same_fields(a: Fields, b: Fields) -> Bool {
  claim result == alike_fields(a, b)

  (every name, _ in b { a.has(name) })
    and every name, x in a { b.get(name) is some(y) and is_same(x, y) }
}

// Forgets how the record and everything in it were written.
pub fn Record.forget_layout(edit self) {
  @layout = none
  for _, edit value in @fields { value.forget_layout() }
}

pub fn Value.forget_layout(edit self) {
  match edit self {
    :scalar(_, spelling) => spelling = none
    :record(record) => record.forget_layout()
    :list(items, layout) => {
      layout = none
      for edit item in items { item.forget_layout() }
    }
  }
}
