// A translate's table, which can be looked up from either side.
import ./values { Scalar }

// The customer's codes that have one translation, in the table's order. It's shared and not copied,
// since it can be long, and every parcel may need it.
pub type Synonyms = Frozen<List<Scalar>>

pub type Codes {
  pub readonly translations: Map<Scalar, Scalar>,  // by the customer's code, in the table's order
  by_translation: Map<Scalar, Synonyms>,
}

pub fn Codes.new(take translations: Map<Scalar, Scalar>) -> Codes {
  var by_translation = Map<Scalar, Synonyms>()
  for code, translation in translations {
    edit synonyms = by_translation.get_or_insert(translation, Frozen.of(List<Scalar>()))
    synonyms.edit_value(list => list.push(code))
  }

  Codes { translations, by_translation }
}

// Returns the carrier's code for one of the customer's.
pub fn Codes.get(self, code: Scalar) -> read Scalar? { @translations.get(code) }

// Returns none if no code has this translation.
pub fn Codes.synonyms(self, translation: Scalar) -> Synonyms? { @by_translation.get(translation) }
