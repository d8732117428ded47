// Runs a translate backward, finding the customer's code for one of the carrier's.
part of backward

// Several of the customer's codes may share a translation. The original one stays if it can, and
// otherwise the first in the table is chosen.
fn translate_back(
  codes: Codes,
  was: Value?,
  edited: Value?,
  spot: Spot,
  edit changes: List<Change>,
) -> Value? {
  // A choice is noted just if the customer gets a new code, and another would have done as well.
  claim if succeeds {
    notes_choice(changes[(old changes).size..], spot.place, candidates(codes, was, result), result)
  }

  // A code is refused only if no code of the customer's would give it, so an unedited one never is.
  claim if fails and edited is some(:scalar(wanted, _)) {
    every code: Scalar { codes.get(code) != wanted }
  }

  // A new code is the table's first with that translation. If there's none, it's the desk's own.
  claim if succeeds and edited is some(:scalar(wanted, _)) and not identical(result, was) {
    listed = translating.codes_for(codes.translations, codes.translations.size, wanted)
    result is some(:scalar(code, _)) and code == (listed.first() else wanted)
  }

  value = edited else return change_field(was, none, spot, edit changes)
  if value is :scalar(wanted, _) {
    if was is some(:scalar(own, _)) and codes.get(own) == wanted { return was }
    if codes.synonyms(wanted) is some(synonyms) {
      var choices = List<Choice>()
      if synonyms.value.size > 1 { choices.push(Choice { place: spot.place, codes: synonyms }) }
      return change_field(was, :scalar(synonyms.value[0], none), spot, edit changes, choices)
    }
  }

  change_field(was, :scalar(unlisted_code(codes, value, spot.place), none), spot, edit changes)
}

// This value isn't one of the table's translations. Under `else keep` it goes back as it is, unless
// it would then be translated.
fn unlisted_code(codes: Codes, value: Value, place: Place) -> Scalar {
  if not codes.keeps_unlisted {
    listing = Set.of(codes.translations.values()).map(code => scalar_text(code)).join(", ")
    fail Refusal { place, reason: "{one_line(value)} isn't one of the table's codes [{listing}]" }
  }

  :scalar(code, _) = value else fail Refusal { place, reason: "{one_line(value)} isn't a code" }
  translation = codes.translations.get(code) else return code
  reason = "{scalar_text(code)} can't go back as it is, "
    + "since the table would translate it to {scalar_text(translation)}"
  fail Refusal { place, reason }
}
