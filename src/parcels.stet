// Tells the parcels of a list apart by their keys.
import ./field_paths { FieldPath, path_text, value_at }
import ./values { Record, Scalar, Value }
import ./writing { scalar_text }

// A list's parcels, in its order.
pub type Parcels = Map<Scalar, Record>

pub data BadList { reason: Text }

pub spec fn key_in(item: Value, key_path: [Text]) -> Scalar? {
  if item is :record(parcel)
      and value_at(parcel, key_path) is some(:scalar(key, _))
      and key is :text(_) | :number(_) {
    return key
  }

  none
}

// Every item is a parcel with a key of its own.
pub spec fn are_keyed(items: [Value], key_path: [Text]) -> Bool {
  every j in 0..items.size {
    key_in(items[j], key_path) is not none
      and every i in 0..j { key_in(items[i], key_path) != key_in(items[j], key_path) }
  }
}

pub spec fn are_parcels_of(parcels: Parcels, items: [Value], key_path: [Text]) -> Bool {
  parcels.size == items.size and every i in 0..items.size {
    identical(items[i], :record(parcels.value_at(i)))
      and key_in(items[i], key_path) == parcels.key_at(i)
  }
}

pub fn by_key_or_fail(list: Value, key_path: FieldPath) -> Parcels {
  claim succeeds == (list is :list(items, _) and are_keyed(items, key_path))
  claim if succeeds {
    list is :list(items, _) and are_parcels_of(result, items, key_path)
  }

  :list(items, _) = list else fail BadList { reason: "it isn't a list" }
  var parcels: Parcels = Map()
  for index, item in items {
    invariant are_parcels_of(parcels, items[..index], key_path)

    :record(parcel) = item else fail BadList { reason: "parcel {index + 1} isn't a record" }
    key = key_of(parcel, key_path) else fail BadList {
      reason: "parcel {index + 1} needs text or a number as its {path_text(key_path)}",
    }

    if parcels.has(key) {
      fail BadList { reason: "two parcels have {path_text(key_path)} {scalar_text(key)}" }
    }

    parcels[key] = parcel
  }

  parcels
}

// The parcels that a name could find. Anything else is left for `by_key_or_fail` to refuse.
pub fn skipping_unkeyed(list: read Value?, key_path: FieldPath) -> List<(Scalar, read Record)> {
  from list

  some(:list(items, _)) = list else return []
  var found = List<(Scalar, read Record)>()
  for item in items {
    if item is :record(parcel) and key_of(parcel, key_path) is some(key) {
      found.push((key, parcel))
    }
  }

  found
}

fn key_of(parcel: Record, key_path: FieldPath) -> Scalar? {
  :scalar(key, _) = try field_paths.find(parcel, key_path) else return none
  if key is :text(_) | :number(_) { key } else { none }
}
