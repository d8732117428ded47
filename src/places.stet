// Where something happened, in words for a report.
import ./field_paths { name_text, path_text }
import ./mappings { Matching, Piece }
import ./values { Scalar }
import ./writing { scalar_text }

// The same spot in both records, and the pieces that lead there. All are empty at the top.
// Places share the hops that they have in common, since a parcel's key can be any length.
pub type Place { last: Frozen<Hop>? }

// What one piece or parcel adds to the words for the place around it. Only a split adds several of
// the carrier's fields, and nothing is inside those.
data Hop {
  outer: Place,
  customer: Text = "",
  carrier: List<Text>,
  pieces: Text = "",
  enters_parcel: Bool = false,
}

pub fn Place.top() -> Place { Place { last: none } }

pub fn Place.through(self, piece: Piece) -> Place {
  customer: Text = match piece.rule {
    :nest(_, _) => ""
    :link(source, _) => ".{path_text(source)}"
  }

  carrier = piece.targets().map(target => ".{name_text(target)}")
  after(Hop { outer: self, customer, carrier, pieces: " > {piece.keyword()} (line {piece.line})" })
}

// A parcel is named by its key, since its position may change.
pub fn Place.at_parcel(self, matching: Matching, key: Scalar) -> Place {
  after(Hop {
    outer: self,
    customer: "[{path_text(matching.customer_key)}={scalar_text(key)}]",
    carrier: ["[{name_text(matching.carrier_key)}={scalar_text(key)}]"],
    enters_parcel: true,
  })
}

pub fn Place.at_carrier_field(self, name: Str) -> Place {
  after(Hop { outer: self, carrier: [".{name_text(name)}"] })
}

fn after(take hop: Hop) -> Place { Place { last: Frozen.of(hop) } }

// How many parcels this place is inside.
pub fn Place.depth(self) -> Int {
  hop = @last else return 0
  hop.outer.depth() + if hop.enters_parcel { 1 } else { 0 }
}

pub fn Place.customer(self) -> Text {
  hop = @last else return ""
  joined(hop.outer.customer(), hop.customer, ".")
}

pub fn Place.customer_field(self, path: [Text]) -> Text {
  joined(@customer(), ".{path_text(path)}", ".")
}

pub fn Place.carrier(self) -> Text { @carrier_fields().join(" + ") }

pub fn Place.carrier_fields(self) -> List<Text> {
  hop = @last else return []
  start = hop.outer.carrier()
  hop.carrier.map(end => joined(start, end, "."))
}

pub fn Place.pieces(self) -> Text {
  hop = @last else return ""
  joined(hop.outer.pieces(), hop.pieces, " > ")
}

// The separator that `end` begins with is left out if nothing comes before it.
fn joined(start: Str, end: Str, separator: Str) -> Text {
  if start.is_empty() { end.trim_prefix(separator) } else { start + end }
}
