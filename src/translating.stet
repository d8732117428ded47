// A translate's table, which can be looked up from either side.
import ./values { Scalar }

// The customer's codes that have one translation, in the table's order. It's shared and not copied,
// since it can be long, and every parcel may need it.
pub type Synonyms = Frozen<List<Scalar>>

pub type Codes {
  pub readonly translations: Map<Scalar, Scalar>,  // by the customer's code, in the table's order
  pub readonly keeps_unlisted: Bool,               // The table ends with `else keep`.
  by_translation: Map<Scalar, Synonyms>,
}
  // Looking up a translation finds just the codes that have it, in the table's order.
  claim is_index(@by_translation, @translations, @translations.size)

// Those of the table's first `count` codes that have this translation, in order.
pub spec fn codes_for(
  translations: Map<Scalar, Scalar>,
  count: Int,
  translation: Scalar,
) -> [Scalar] {
  claim every code in result { translations.get(code) == translation }
  claim if count <= translations.size {
    every i in 0..count {
      if translations.value_at(i) == translation { result.has(translations.key_at(i)) }
    }
  }

  if not (0 < count <= translations.size) { return [] }
  earlier = codes_for(translations, count - 1, translation)
  if translations.value_at(count - 1) == translation {
    earlier + [translations.key_at(count - 1)]
  } else {
    earlier
  }
}

spec fn is_index(
  index: Map<Scalar, Synonyms>,
  translations: Map<Scalar, Scalar>,
  count: Int,
) -> Bool {
  every translation: Scalar {
    has_just(index.get(translation), codes_for(translations, count, translation))
  }
}

spec fn has_just(synonyms: Synonyms?, codes: [Scalar]) -> Bool {
  if synonyms is some(found) { found.value == codes and codes.size > 0 } else { codes.size == 0 }
}

pub fn Codes.new(take translations: Map<Scalar, Scalar>, keeps_unlisted: Bool = false) -> Codes {
  var by_translation = Map<Scalar, Synonyms>()
  for at in 0..translations.size {
    invariant is_index(by_translation, translations, at)

    (code, translation) = (translations.key_at(at), translations.value_at(at))
    edit synonyms = by_translation.get_or_insert(translation, Frozen.of(List<Scalar>()))
    synonyms.edit_value(list => list.push(code))
  }

  Codes { translations, keeps_unlisted, by_translation }
}

// Returns the carrier's code for one of the customer's.
pub fn Codes.get(self, code: Scalar) -> read Scalar? {
  if @translations.get(code) is some(translation) { return translation }
  if @keeps_unlisted { code } else { none }
}

// Returns none if no listed code has this translation.
pub fn Codes.synonyms(self, translation: Scalar) -> Synonyms? { @by_translation.get(translation) }
