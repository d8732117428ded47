// Paths to a field inside nested records, such as recipient.address.town.
import json
import ./values { Record, Value }

pub type FieldPath = List<Text> where it.size > 0

// A field can't be added, because the first `depth` names of its path lead to other data.
pub data Blocked { depth: Size }

// A name that has any other character is written in quotes.
pub const name_bytes = ascii_set_where(c => c.is_letter() or c.is_digit() or c == '_')

pub spec fn value_at(record: Record, path: [Text]) -> Value? {
  if path.size == 0 { return none }
  if path.size == 1 { return record.fields.get(path[0]) }
  if record.fields.get(path[0]) is some(:record(inner)) { value_at(inner, path[1..]) } else { none }
}

// Whether two paths lead to different fields, neither of which is inside the other.
pub spec fn apart(a: [Text], b: [Text]) -> Bool {
  a.size > 0 and b.size > 0 and (a[0] != b[0] or apart(a[1..], b[1..]))
}

// Whether a path leads to the field `outer`, or to one inside it.
pub spec fn is_within(path: [Text], outer: [Text]) -> Bool {
  outer.size == 0 or (path.size > 0 and path[0] == outer[0] and is_within(path[1..], outer[1..]))
}

pub proof fn apart_both_ways(a: [Text], b: [Text]) {
  about apart(a, b)
  claim apart(a, b) == apart(b, a)

  if a.size > 0 and b.size > 0 { apart_both_ways(a[1..], b[1..]) }
}

pub fn overlap(a: [Text], b: [Text]) -> Bool {
  claim result == not apart(a, b)

  a.is_empty() or b.is_empty() or (a[0] == b[0] and overlap(a[1..], b[1..]))
}

pub fn find(record: Record, path: [Text]) -> read Value? {
  from record
  require path.size > 0
  claim identical(result, value_at(record, path))

  value = try record.fields.get(path[0])
  if path.size == 1 { return value }
  if value is :record(inner) { find(inner, path[1..]) } else { none }
}

// Sets a field. A record that's missing or null along the way is created.
pub fn put(edit record: Record, path: [Text], take value: Value) fails Blocked {
  require path.size > 0
  claim if succeeds { identical(value_at(record, path), old value) }
  claim if succeeds { differ_only_at(old record, record, path) }
  claim if succeeds { survives_outside(old record, record, path) }

  if path.size == 1 {
    record.fields[path[0]] = value
    return
  }

  edit parent = record.fields.get_or_insert(path[0], :record(Record {}))
  if parent is :scalar(:null, _) { parent = :record(Record {}) }
  :record(inner) = edit parent else fail Blocked { depth: 1 }
  put(edit inner, path[1..], value) catch e { fail Blocked { depth: e.depth + 1 } }
}

// Removes a field if it's there. The records around it stay, even if they're left empty.
pub fn remove(edit record: Record, path: [Text]) {
  require path.size > 0
  claim value_at(record, path) is none
  claim differ_only_at(old record, record, path)
  claim survives_outside(old record, record, path)

  if path.size == 1 {
    record.fields.retain((name, _) => name != path[0])
  } else if edit record.fields.get(path[0]) is some(:record(inner)) {
    remove(edit inner, path[1..])
  }
}

pub spec fn differ_only_at(a: Record, b: Record, path: [Text]) -> Bool {
  every other: List<Text> {
    if apart(path, other) { identical(value_at(a, other), value_at(b, other)) }
  }
}

// This covers the fields on the way to `path` too, which `differ_only_at` leaves out.
pub spec fn survives_outside(was: Record, now: Record, path: [Text]) -> Bool {
  every other: List<Text> {
    if not is_within(other, path) { survives(value_at(was, other), value_at(now, other)) }
  }
}

// A record stays a record, and one may be made where there was nothing or null. Any other data
// is just as it was.
pub spec fn survives(was: Value?, now: Value?) -> Bool {
  identical(was, now)
    or (was is none | some(:scalar(:null, _) | :record(_)) and now is some(:record(_)))
}

pub fn name_text(name: Str) -> Text {
  is_plain = not name.is_empty() and name.bytes.all(c => name_bytes.has(c))
  if is_plain { name } else { json.quote(name) }
}

pub fn path_text(path: [Text]) -> Text { path.map(name => name_text(name)).join(".") }
