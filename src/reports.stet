// The wording of what the pieces did.
import ./backward { Change, Choice, Refusal }
import ./field_paths { path_text }
import ./forward { Misfit, Step }
import ./writing { one_line, scalar_text }

// A character that's invisible, or unsafe on a terminal, gets JSON's own escape, so that a value
// can be copied from a report or a refusal into a file.
pub fn printable(lines: [Text]) -> Text {
  var out = ""
  for line in lines {
    for c in line.chars {
      if c.is_unsafe_to_print() or is_invisible(c) {
        for unit in "{c}".to_utf16() { out.add("\\u{unit.hex(4)}") }
      } else {
        out.push_char(c)
      }
    }

    out.add("\n")
  }

  out
}

// These look like a plain space, or like nothing.
fn is_invisible(c: Char) -> Bool {
  c is '\u{a0}' | '\u{ad}' | '\u{1680}' | '\u{180e}' | '\u{202f}' | '\u{3000}' | '\u{feff}'
    or c is '\u{2000}'..='\u{200d}' | '\u{205f}'..='\u{206f}'
}

pub fn step_lines(step: Step) -> List<Text> {
  (source, pieces) = (step.place.customer(), step.place.pieces())
  targets = step.place.carrier_fields()
  (made, missing) = (targets[..step.made_count], targets[step.made_count..])
  var lines = List<Text>()
  if not made.is_empty() { lines.push("{source} -> {made.join(" + ")}, by {pieces}") }
  if not missing.is_empty() {
    reason = if made.is_empty() { "is absent" } else { "has too few parts" }
    lines.push("{source} {reason}, so there's no {missing.join(" + ")}, by {pieces}")
  }

  lines
}

pub fn change_lines(changes: [Change]) -> List<Text> {
  if changes.is_empty() { return ["No changes."] }

  var lines: List<Text> = ["{changes.size.with_noun("change", "changes")} for the customer:"]
  for change in changes {
    lines.push("  {instruction(change)}")
    lines.push("    for {change.place.carrier()}, by {change.place.pieces()}")
    for choice in change.choices { lines.push("    {choice_line(choice)}") }
  }

  lines
}

fn instruction(change: Change) -> Text {
  field = change.place.customer()
  match change.action {
    :add(value) => "add {field} as {one_line(value)}"
    :remove(value) => "remove {field}, which was {one_line(value)}"
    :replace(was, now) => "change {field} from {one_line(was)} to {one_line(now)}"
    :add_parcel(parcel) => "add to {field} the parcel {one_line(:record(parcel))}"
    :remove_parcel(parcel) => "remove from {field} the parcel {one_line(:record(parcel))}"
    :rekey(original, key) => "rekey {original.customer()} as {scalar_text(key)}"
    :move(original, corrected) => "move {original.customer()} to {corrected.customer()}"
    :reorder(key_path, keys) => {
      "reorder {field} by {path_text(key_path)} as {keys.map(scalar_text).join(", ")}"
    }
  }
}

fn choice_line(choice: Choice) -> Text {
  codes = choice.codes.value.map(scalar_text)
  "chose {codes[0]} for {choice.place.customer()}, which could also be {codes[1..].join(", ")}"
}

pub fn refusal_line(refusal: Refusal) -> Text {
  (carrier, pieces) = (refusal.place.carrier(), refusal.place.pieces())
  field = if carrier.is_empty() { "the edit" } else { carrier[..] }
  by_pieces = if pieces.is_empty() { "" } else { " by {pieces}" }
  "{field} is refused{by_pieces}: {refusal.reason}"
}

pub fn misfit_line(misfit: Misfit) -> Text {
  pieces = misfit.place.pieces()
  if pieces.is_empty() { return misfit.reason }
  "{misfit.place.customer()} doesn't fit {pieces}: {misfit.reason}"
}
