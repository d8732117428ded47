// Runs a mapping forward, from the customer's record to the carrier's.
import ./field_paths
import ./mappings { Codes, Conversion, Mapping, Matching, Piece }
import ./parcels
import ./places { Place }
import ./splitting { Split }
import ./values { Fields, Record, Scalar, Value }
import ./writing { one_line }

// The customer's record doesn't suit the piece at this place.
pub data Misfit { place: Place, reason: Text }

// What one piece did. If the customer's field is absent, so is the carrier's.
pub data Step { place: Place, is_absent: Bool }

pub data Mapped { carrier: Fields, steps: List<Step> }

pub fn run(mapping: Mapping, customer: Record) -> Mapped {
  var steps = List<Step>()
  carrier = map_block(mapping.pieces, customer, Place {}, edit steps)
  Mapped { carrier, steps }
}

fn map_block(pieces: [Piece], customer: Record, place: Place, edit steps: List<Step>) -> Fields {
  var carrier: Fields = Map()
  for piece in pieces {
    map_piece(piece, customer, edit carrier, place.through(piece), edit steps)
  }

  carrier
}

fn map_piece(
  piece: Piece,
  customer: Record,
  edit carrier: Fields,
  place: Place,
  edit steps: List<Step>,
) {
  match piece.rule {
    :nest(target, pieces) => {
      fields = map_block(pieces, customer, place, edit steps)
      if not fields.is_empty() { carrier[target] = :record(Record { fields }) }
    }
    :link(source, conversion) => {
      found = field_paths.find(customer, source)
      is_absent = conversion.counts_as_absent(found)
      steps.push(Step { place, is_absent })
      if not is_absent and found is some(value) {
        convert(conversion, value, edit carrier, place, edit steps)
      }
    }
  }
}

fn convert(
  conversion: Conversion,
  value: Value,
  edit carrier: Fields,
  place: Place,
  edit steps: List<Step>,
) {
  match conversion {
    :rename(target) => carrier[target] = value
    :translate(target, codes) => carrier[target] = :scalar(translate(codes, value, place), none)
    :split(split) => add_parts(split, value, edit carrier, place)
    :parcels(matching) => carrier[matching.target] = map_parcels(matching, value, place, edit steps)
  }
}

fn translate(codes: Codes, value: Value, place: Place) -> Scalar {
  if value is :scalar(code, _) and codes.get(code) is some(translated) { return translated }
  fail Misfit { place, reason: "{one_line(value)} isn't in the table" }
}

fn add_parts(split: Split, value: Value, edit carrier: Fields, place: Place) {
  :scalar(:text(text), _) = value else fail Misfit { place, reason: "it isn't text" }
  for index, part in split.cut(text) { carrier[split.targets[index]] = :scalar(:text(part), none) }
}

fn map_parcels(matching: Matching, list: Value, place: Place, edit steps: List<Step>) -> Value {
  originals = parcels.by_key(list, matching.customer_key) catch e {
    fail Misfit { place, reason: e.reason }
  }

  var items = List<Value>()
  for key, parcel in originals {
    fields = map_block(matching.pieces, parcel, place.at_parcel(matching, key), edit steps)
    items.push(:record(Record { fields }))
  }

  :list(items, none)
}
