// Which parcel is which, according to a file of moves.
import ./field_paths
import ./mappings { Mapping, Piece }
import ./names { MoveLine, Name, NameCursor }
import ./parcels { Parcels }
import ./places { Place }
import ./values { Fields, Record, Scalar }

// This line of the file is refused.
pub data BadMoveLine { number: Int, reason: Text }

// A parcel that's named on the left of a line, as it is in the customer's original.
pub data Origin { parcel: Record, key: Scalar, place: Place, cursor: NameCursor }

// The moves, as seen from one spot in the edited record. `right` is at that spot, and `left` is at
// the spot in the original that it comes from.
pub type Moves {
  origins: Frozen<Map<Size, Origin>>,  // by the position of their lines
  pub readonly left: NameCursor,
  pub readonly right: NameCursor,
}

pub fn Moves.empty() -> Moves {
  nowhere = NameCursor.at_top([]).nowhere()
  Moves { origins: Frozen.of(Map<Size, Origin>()), left: nowhere, right: nowhere }
}

pub spec fn Moves.is_empty(self) -> Bool { @left.is_nowhere() and @right.is_nowhere() }

// With no moves, no parcel at any depth is named or taken, so each is found by its key.
pub proof fn empty_moves_name_nothing(moves: Moves, piece: Piece, key: Scalar) {
  require moves.is_empty()
  claim moves.named_origin(key) is none and not moves.takes(key)
  claim moves.through(piece).is_empty() and moves.at_parcel(key).is_empty()
}

pub fn Moves.through(self, piece: Piece) -> Moves {
  Moves { origins: @origins, left: @left.through(piece), right: @right.through(piece) }
}

// This takes the edited parcel's key. Its boxes are looked for in its original, wherever that was.
pub fn Moves.at_parcel(self, key: Scalar) -> Moves {
  left: NameCursor = match @named_origin(key) {
    some(origin) => origin.cursor
    none => if @takes(key) { @left.nowhere() } else { @left.at_parcel(key) }
  }

  Moves { origins: @origins, left, right: @right.at_parcel(key) }
}

// If a line names this list's edited parcel with this key, returns the original that it is.
pub fn Moves.named_origin(self, key: Scalar) -> read Origin? {
  from self

  @origins.value.get(try @right.at_parcel(key).position())
}

// Whether a line names this list's original parcel with this key.
pub fn Moves.takes(self, key: Scalar) -> Bool { @left.at_parcel(key).position() is not none }

// Whether this list's edited parcel with this key comes from another list.
pub fn Moves.changes_list(self, key: Scalar) -> Bool {
  @named_origin(key) is some(origin)
    and @left.at_parcel(origin.key).position() != @right.at_parcel(key).position()
}

// What this list's edited parcel with this key is merged into, or none if it's new.
pub fn Moves.merge_base(self, originals: Parcels, key: Scalar) -> read Record? {
  from self, originals

  if @named_origin(key) is some(origin) { return origin.parcel }
  if @takes(key) { none } else { originals.get(key) }
}

// Whether any edited parcel comes from this list's original with this key.
pub fn Moves.keeps(self, wanted: Parcels, key: Scalar) -> Bool {
  @takes(key) or (wanted.has(key) and @named_origin(key) is none)
}

pub data Resolved {
  moves: Moves,            // as seen from the top of the records
  first_relocation: Int?,  // the first line that rekeys or moves its parcel
}

// Finds the parcels that the lines name.
pub fn resolve(mapping: Mapping, customer: Record, edited: Fields, lines: [MoveLine]) -> Resolved {
  // No parcel is named twice on one side.
  claim if succeeds { are_one_to_one(lines) }
  claim if lines.is_empty() {
    succeeds and result.moves.is_empty() and result.first_relocation is none
  }

  if lines.is_empty() {
    return Resolved { moves: Moves.empty(), first_relocation: none }
  }

  left = NameCursor.at_top(lines.map(line => line.left))
  right = NameCursor.at_top(lines.map(line => line.right))
  var origins = Map<Size, Origin>(), outcomes = Map<Size, Outcome>()
  find_origins(mapping.pieces, customer, left, Place.top(), edit origins)
  moves = Moves { origins: Frozen.of(origins), left, right }
  find_outcomes(mapping.pieces, edited, moves, edit outcomes)

  var left_numbers = Map<Name, Int>(), right_numbers = Map<Name, Int>()
  for position, line in lines {
    invariant are_one_to_one(lines[..position])
    invariant every i in 0..position {
      left_numbers.has(lines[i].left) and right_numbers.has(lines[i].right)
    }

    reason: Text = if left_numbers.put(line.left, line.number) is some(earlier) {
      "the parcel on the left is already named on line {earlier}"
    } else if right_numbers.put(line.right, line.number) is some(earlier) {
      "the parcel on the right is already named on line {earlier}"
    } else if not moves.origins.value.has(position) {
      "the name on the left finds no parcel in the record that forward makes"
    } else if not outcomes.has(position) {
      "the name on the right finds no parcel in the edited record"
    } else if without_keys(line.left) != without_keys(line.right) {
      "the two parcels belong to different match pieces"
    } else {
      continue
    }

    fail BadMoveLine { number: line.number, reason }
  }

  for position, line in lines {
    if outcomes.get(position) is some(:rekeyed_or_moved) {
      return Resolved { moves, first_relocation: line.number }
    }
  }

  Resolved { moves, first_relocation: none }
}

spec fn are_one_to_one(lines: [MoveLine]) -> Bool {
  every j in 0..lines.size {
    every i in 0..j {
      lines[i].left != lines[j].left and lines[i].right != lines[j].right
    }
  }
}

// What's left tells which match a parcel belongs to, since no two pieces make the same field.
fn without_keys(name: Name) -> Name { name.filter(part => part is not :key(_)) }

fn find_origins(
  pieces: [Piece],
  customer: Record,
  outer: NameCursor,
  place: Place,
  edit origins: Map<Size, Origin>,
) {
  for piece in pieces {
    at_piece = outer.through(piece)
    if at_piece.is_nowhere() { continue }
    here = place.through(piece)
    if piece.rule is :nest(_, inner) {
      find_origins(inner, customer, at_piece, here, edit origins)
    } else if piece.rule is :link(source, :parcels(matching)) {
      list = field_paths.find(customer, source)
      for (key, parcel) in parcels.skipping_unkeyed(list, matching.customer_key) {
        inside = at_piece.at_parcel(key)
        at_parcel = here.at_parcel(matching, key)
        find_origins(matching.pieces, parcel, inside, at_parcel, edit origins)
        if inside.position() is some(position) {
          origins[position] = Origin { parcel, key, place: at_parcel, cursor: inside }
        }
      }
    }
  }
}

// What a line does to the parcel that it names.
type Outcome = stays | rekeyed_or_moved

fn find_outcomes(pieces: [Piece], edited: Fields, outer: Moves, edit outcomes: Map<Size, Outcome>) {
  for piece in pieces {
    moves = outer.through(piece)
    if moves.right.is_nowhere() { continue }
    if piece.rule is :nest(target, inner) and edited.get(target) is some(:record(nest)) {
      find_outcomes(inner, nest.fields, moves, edit outcomes)
    } else if piece.rule is :link(_, :parcels(matching)) {
      list = edited.get(matching.target)
      for (key, parcel) in parcels.skipping_unkeyed(list, [matching.carrier_key]) {
        find_outcomes(matching.pieces, parcel.fields, moves.at_parcel(key), edit outcomes)
        position = moves.right.at_parcel(key).position() else continue
        stays = moves.named_origin(key)?.key == key and not moves.changes_list(key)
        outcomes[position] = if stays { :stays } else { :rekeyed_or_moved }
      }
    }
  }
}
