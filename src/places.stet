// Where something happened, in words for a report.
import ./field_paths { name_text, path_text }
import ./mappings { Piece }

// The same spot in both records, and the pieces that lead there. All are empty at the top.
pub data Place { customer: Text = "", carrier: Text = "", pieces: Text = "" }

pub fn Place.through(self, piece: Piece) -> Place {
  customer: Text = match piece.rule {
    :nest(_, _) => @customer
    :link(source, _) => @customer_field(source)
  }

  Place {
    customer,
    carrier: piece.targets().map(target => @carrier_field(target)).join(" + "),
    pieces: extended(@pieces, " > ", "{piece.keyword()} (line {piece.line})"),
  }
}

pub fn Place.customer_field(self, path: [Text]) -> Text {
  extended(@customer, ".", path_text(path))
}

pub fn Place.at_carrier_field(self, name: Str) -> Place {
  Place { ..self, carrier: @carrier_field(name) }
}

fn Place.carrier_field(self, name: Str) -> Text { extended(@carrier, ".", name_text(name)) }

fn extended(start: Str, separator: Str, next: Str) -> Text {
  if start.is_empty() { next } else { "{start}{separator}{next}" }
}
