// Which parcel is which, according to a file of moves.
import ./field_paths
import ./mappings { Mapping, Piece }
import ./names { Name, Names, Pairing }
import ./parcels { Parcels }
import ./places { Place }
import ./values { Fields, Record, Scalar }

// This line of the file is refused.
pub data BadMove { line: Int, reason: Text }

// A parcel that's named on the left of a line, as it is in the customer's original.
pub data Origin { parcel: Record, key: Scalar, place: Place, names: Names }

// The moves, as seen from one spot in the edited record. `right` is at that spot, and `left` is at
// the spot in the original that it comes from.
pub type Moves {
  origins: Frozen<Map<Size, Origin>>,  // by the position of their pairings
  pub readonly left: Names,
  pub readonly right: Names,
}

pub fn Moves.empty() -> Moves {
  nowhere = Names.new([]).nowhere()
  Moves { origins: Frozen.of(Map<Size, Origin>()), left: nowhere, right: nowhere }
}

pub spec fn Moves.is_empty(self) -> Bool { @left.is_empty() and @right.is_empty() }

// With no moves, no parcel at any depth is named or taken, so each is found by its key.
pub proof fn empty_moves_name_nothing(moves: Moves, piece: Piece, key: Scalar) {
  require moves.is_empty()
  claim moves.origin(key) is none and not moves.takes(key)
  claim moves.through(piece).is_empty() and moves.at_parcel(key).is_empty()
}

pub fn Moves.through(self, piece: Piece) -> Moves {
  Moves { origins: @origins, left: @left.through(piece), right: @right.through(piece) }
}

// This takes the edited parcel's key. Its boxes are looked for in its original, wherever that was.
pub fn Moves.at_parcel(self, key: Scalar) -> Moves {
  left: Names = match @origin(key) {
    some(origin) => origin.names
    none => if @takes(key) { @left.nowhere() } else { @left.at_parcel(key) }
  }

  Moves { origins: @origins, left, right: @right.at_parcel(key) }
}

// If a line names this list's edited parcel with this key, returns the original that it is.
pub fn Moves.origin(self, key: Scalar) -> read Origin? {
  from self

  @origins.value.get(try @right.at_parcel(key).position())
}

// Whether a line names this list's original parcel with this key.
pub fn Moves.takes(self, key: Scalar) -> Bool { @left.at_parcel(key).position() is not none }

// Whether this list's edited parcel with this key comes from another list.
pub fn Moves.changes_list(self, key: Scalar) -> Bool {
  @origin(key) is some(origin)
    and @left.at_parcel(origin.key).position() != @right.at_parcel(key).position()
}

// What this list's edited parcel with this key is merged into, or none if it's new.
pub fn Moves.original(self, originals: Parcels, key: Scalar) -> read Record? {
  from self, originals

  if @origin(key) is some(origin) { return origin.parcel }
  if @takes(key) { none } else { originals.get(key) }
}

// Whether any edited parcel comes from this list's original with this key.
pub fn Moves.keeps(self, wanted: Parcels, key: Scalar) -> Bool {
  @takes(key) or (wanted.has(key) and @origin(key) is none)
}

pub data Resolved {
  moves: Moves,            // as seen from the top of the records
  first_relocation: Int?,  // the first line that rekeys or moves its parcel
}

// Finds the parcels that the lines name.
pub fn resolve(
  mapping: Mapping,
  customer: Record,
  edited: Fields,
  pairings: [Pairing],
) -> Resolved {
  // No parcel is named twice on one side.
  claim if succeeds { are_one_to_one(pairings) }
  claim if pairings.is_empty() {
    succeeds and result.moves.is_empty() and result.first_relocation is none
  }

  if pairings.is_empty() {
    return Resolved { moves: Moves.empty(), first_relocation: none }
  }

  left = Names.new(pairings.map(pairing => pairing.left))
  right = Names.new(pairings.map(pairing => pairing.right))
  var origins = Map<Size, Origin>(), outcomes = Map<Size, Outcome>()
  find_origins(mapping.pieces, customer, left, Place.top(), edit origins)
  moves = Moves { origins: Frozen.of(origins), left, right }
  find_outcomes(mapping.pieces, edited, moves, edit outcomes)

  var left_lines = Map<Name, Int>(), right_lines = Map<Name, Int>()
  for position, pairing in pairings {
    invariant are_one_to_one(pairings[..position])
    invariant every i in 0..position {
      left_lines.has(pairings[i].left) and right_lines.has(pairings[i].right)
    }

    line = pairing.line
    reason: Text = if left_lines.put(pairing.left, line) is some(earlier) {
      "the parcel on the left is already named on line {earlier}"
    } else if right_lines.put(pairing.right, line) is some(earlier) {
      "the parcel on the right is already named on line {earlier}"
    } else if not moves.origins.value.has(position) {
      "the name on the left finds no parcel in the record that forward makes"
    } else if not outcomes.has(position) {
      "the name on the right finds no parcel in the edited record"
    } else if without_keys(pairing.left) != without_keys(pairing.right) {
      "the two parcels belong to different match pieces"
    } else {
      continue
    }

    fail BadMove { line, reason }
  }

  for position, pairing in pairings {
    if outcomes.get(position) is some(:rekeyed_or_moved) {
      return Resolved { moves, first_relocation: pairing.line }
    }
  }

  Resolved { moves, first_relocation: none }
}

spec fn are_one_to_one(pairings: [Pairing]) -> Bool {
  every j in 0..pairings.size {
    every i in 0..j {
      pairings[i].left != pairings[j].left and pairings[i].right != pairings[j].right
    }
  }
}

// What's left tells which match a parcel belongs to, since no two pieces make the same field.
fn without_keys(name: Name) -> Name { name.filter(part => part is not :key(_)) }

fn find_origins(
  pieces: [Piece],
  customer: Record,
  outer: Names,
  place: Place,
  edit origins: Map<Size, Origin>,
) {
  for piece in pieces {
    at_piece = outer.through(piece)
    if at_piece.is_empty() { continue }
    here = place.through(piece)
    if piece.rule is :nest(_, inner) {
      find_origins(inner, customer, at_piece, here, edit origins)
    } else if piece.rule is :link(source, :parcels(matching)) {
      for (key, parcel) in parcels.keyed(
        field_paths.find(customer, source),
        matching.customer_key,
      ) {
        inside = at_piece.at_parcel(key)
        at_parcel = here.at_parcel(matching, key)
        find_origins(matching.pieces, parcel, inside, at_parcel, edit origins)
        if inside.position() is some(position) {
          origins[position] = Origin { parcel, key, place: at_parcel, names: inside }
        }
      }
    }
  }
}

// What a line does to the parcel that it names.
type Outcome = stays | rekeyed_or_moved

fn find_outcomes(pieces: [Piece], edited: Fields, outer: Moves, edit outcomes: Map<Size, Outcome>) {
  for piece in pieces {
    moves = outer.through(piece)
    if moves.right.is_empty() { continue }
    if piece.rule is :nest(target, inner) and edited.get(target) is some(:record(nest)) {
      find_outcomes(inner, nest.fields, moves, edit outcomes)
    } else if piece.rule is :link(_, :parcels(matching)) {
      for (key, parcel) in parcels.keyed(edited.get(matching.target), [matching.carrier_key]) {
        find_outcomes(matching.pieces, parcel.fields, moves.at_parcel(key), edit outcomes)
        position = moves.right.at_parcel(key).position() else continue
        stays = moves.origin(key)?.key == key and not moves.changes_list(key)
        outcomes[position] = if stays { :stays } else { :rekeyed_or_moved }
      }
    }
  }
}
