// Tells the parcels of a list apart by their keys.
import ./field_paths { FieldPath, path_text }
import ./values { Record, Scalar, Value }
import ./writing { scalar_text }

// A list's parcels, in its order.
pub type Parcels = Map<Scalar, Record>

pub data BadList { reason: Text }

pub fn by_key(list: Value, key_path: FieldPath) -> Parcels {
  :list(items, _) = list else fail BadList { reason: "it isn't a list" }
  var parcels: Parcels = Map()
  for index, item in items {
    :record(parcel) = item else fail BadList { reason: "parcel {index + 1} isn't a record" }
    key = key_of(parcel, key_path) else fail BadList {
      reason: "parcel {index + 1} needs text or a number as its {path_text(key_path)}",
    }

    if parcels.has(key) {
      fail BadList { reason: "two parcels have {path_text(key_path)} {scalar_text(key)}" }
    }

    parcels[key] = parcel
  }

  parcels
}

fn key_of(parcel: Record, key_path: FieldPath) -> Scalar? {
  :scalar(key, _) = try field_paths.find(parcel, key_path) else return none
  if key is :text(_) | :number(_) { key } else { none }
}
