// How a printed report has to name the fields, the parcels and the pieces of a random sample. This
// is the tests' own model, so it shares no code with places.stet.
import json { Tree }
import ./samples { Shape }

// One spot's name in each layout, and the pieces that lead there. All are empty at the top.
pub data Wording { customer: Text = "", carrier: Text = "", pieces: Text = "" }

pub fn Wording.through(self, shape: Shape) -> Wording {
  Wording {
    customer: @customer_field(shape.source),
    carrier: shape.targets().map(name => @carrier_field(name)).join(" + "),
    pieces: joined(@pieces, " > ", shape.title()),
  }
}

pub fn Wording.at_parcel(self, key_path: [Text], key: Tree) -> Wording {
  // One of the samples' keys has a DEL, which a report escapes and std's JSON doesn't.
  key_text = key.json().replace("\u{7f}", `\u007f`)
  Wording {
    customer: "{@customer}[{path_text(key_path)}={key_text}]",
    carrier: "{@carrier}[code={key_text}]",
    pieces: @pieces,
  }
}

pub fn Wording.customer_field(self, path: [Text]) -> Text {
  joined(@customer, ".", path_text(path))
}

pub fn Wording.carrier_field(self, name: Str) -> Text { joined(@carrier, ".", name) }

// Of the samples' names, just those with a space or a dot need quotes.
fn path_text(path: [Text]) -> Text {
  path
    .map(name => if name.has(' ') or name.has('.') { json.quote(name) } else { copy name })
    .join(".")
}

fn joined(start: Str, separator: Str, end: Str) -> Text {
  if start.is_empty() or end.is_empty() { start + end } else { start + separator + end }
}
