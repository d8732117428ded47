// Where something happened, in words for a report.
import ./field_paths { name_text, path_text }
import ./mappings { Matching, Piece }
import ./values { Scalar }
import ./writing { scalar_text }

// The same spot in both records, and the pieces that lead there. All are empty at the top.
pub data Place { customer: Text = "", carrier: Text = "", pieces: Text = "" }

pub fn Place.through(self, piece: Piece) -> Place {
  customer: Text = match piece.rule {
    :nest(_, _) => @customer
    :link(source, _) => @customer_field(source)
  }

  Place {
    customer,
    carrier: piece.targets().map(target => @carrier_field(target)).join(" + "),
    pieces: extended(@pieces, " > ", "{piece.keyword()} (line {piece.line})"),
  }
}

// A parcel is named by its key, since its position may change.
pub fn Place.at_parcel(self, matching: Matching, key: Scalar) -> Place {
  Place {
    customer: "{@customer}[{path_text(matching.customer_key)}={scalar_text(key)}]",
    carrier: "{@carrier}[{name_text(matching.carrier_key)}={scalar_text(key)}]",
    pieces: @pieces,
  }
}

pub fn Place.customer_field(self, path: [Text]) -> Text {
  extended(@customer, ".", path_text(path))
}

pub fn Place.at_carrier_field(self, name: Str) -> Place {
  Place { ..self, carrier: @carrier_field(name) }
}

fn Place.carrier_field(self, name: Str) -> Text { extended(@carrier, ".", name_text(name)) }

fn extended(start: Str, separator: Str, next: Str) -> Text {
  if start.is_empty() { next } else { "{start}{separator}{next}" }
}
