// What a mapping is made of, and the checks that let it run backward.
import ./field_paths { FieldPath, apart, is_within, name_text, path_text }
import ./splitting { Split }
import ./translating { Codes }
import ./values { Value }

pub data Piece { line: Int, rule: Rule }

// A source is a field of the customer's, and a target is the name of one of the carrier's.
pub type Rule = nest(target: Text, List<Piece>) | link(source: FieldPath, Conversion)

pub type Conversion =
  | rename(target: Text)
  | key(target: Text)  // The rename of a parcel's key, which every match begins with.
  | translate(target: Text, Codes)
  | split(Split)
  | parcels(Matching)

// Matches up two lists by key. The pieces map one parcel, and the first of them renames its key.
pub data Matching { customer_key: FieldPath, target: Text, carrier_key: Text, pieces: List<Piece> }
  where pieces.size > 0
    and pieces[0].rule is :link(source, :key(name))
    and source == customer_key
    and name == carrier_key

pub type Mapping { pub readonly pieces: List<Piece> }
  claim is_reversible(@pieces)

// Two pieces use the same field, so that an edit through one would show up in the other.
pub data Clash { line: Int, message: Text }

pub fn Mapping.new(take pieces: List<Piece>) -> Mapping fails Clash {
  check_block(pieces)
  Mapping { pieces }
}

pub fn Piece.targets(self) -> List<Text> {
  match @rule {
    :nest(target, _) => [target]
    :link(_, :rename(target) | :key(target) | :translate(target, _)) => [target]
    :link(_, :split(split)) => split.targets
    :link(_, :parcels(matching)) => [matching.target]
  }
}

pub fn Piece.makes(self, name: Str) -> Bool {
  match @rule {
    :nest(target, _) => name == target
    :link(_, :rename(target) | :key(target) | :translate(target, _)) => name == target
    :link(_, :split(split)) => split.targets.has(name)
    :link(_, :parcels(matching)) => name == matching.target
  }
}

pub fn Piece.keyword(self) -> Str {
  match @rule {
    :nest(_, _) => "nest"
    :link(_, :rename(_) | :key(_)) => "rename"
    :link(_, :translate(_, _)) => "translate"
    :link(_, :split(_)) => "split"
    :link(_, :parcels(_)) => "match"
  }
}

// A piece that takes a value apart treats the customer's null as a missing field.
pub fn Conversion.counts_as_absent(self, value: read Value?) -> Bool {
  match self {
    :rename(_) | :key(_) | :translate(_, _) => value is none
    :split(_) | :parcels(_) => value is none | some(:scalar(:null, _))
  }
}

// Whether the piece, or one nested in it, maps this field. A parcel's fields don't count.
pub spec fn has_source(piece: Piece, path: [Text]) -> Bool {
  match piece.rule {
    :nest(_, pieces) => any inner in pieces { has_source(inner, path) }
    :link(source, _) => source == path
  }
}

// Whether the piece maps neither this field, nor one inside it or around it.
pub spec fn ignores(piece: Piece, path: [Text]) -> Bool {
  every source: List<Text> {
    if has_source(piece, source) { apart(source, path) }
  }
}

// Whether the piece maps neither this field nor one around it. It may map one inside it.
pub spec fn is_outside(piece: Piece, path: [Text]) -> Bool {
  every source: List<Text> {
    if has_source(piece, source) { not is_within(path, source) }
  }
}

pub spec fn are_independent(a: Piece, b: Piece) -> Bool {
  every source: List<Text> {
    if has_source(a, source) { ignores(b, source) }
  }
}

// No two pieces share any of the customer's data, at any depth.
pub spec fn is_reversible(pieces: [Piece]) -> Bool {
  (every piece in pieces { is_reversible_inside(piece) }) and every j in 0..pieces.size {
    every i in 0..j { are_independent(pieces[j], pieces[i]) }
  }
}

pub spec fn is_reversible_inside(piece: Piece) -> Bool {
  match piece.rule {
    :nest(_, pieces) => is_reversible(pieces)
    :link(_, :parcels(matching)) => is_reversible(matching.pieces)
    :link(_, :rename(_) | :key(_) | :translate(_, _) | :split(_)) => true
  }
}

fn check_block(pieces: [Piece]) fails Clash {
  claim if succeeds { is_reversible(pieces) }

  for index, piece in pieces {
    check_inside(piece)
    for earlier in pieces[..index] {
      check_targets_differ(piece, earlier)
      check_sources_differ(piece, earlier)
    }
  }
}

fn check_inside(piece: Piece) fails Clash {
  claim if succeeds { is_reversible_inside(piece) }

  match piece.rule {
    :nest(_, pieces) => check_block(pieces)
    :link(_, :parcels(matching)) => check_block(matching.pieces)
    :link(_, :rename(_) | :key(_) | :translate(_, _)) => {}
    :link(_, :split(split)) => for index, target in split.targets {
      if split.targets[..index].has(target) { fail made_twice(target, piece, piece) }
    }
  }
}

fn check_targets_differ(piece: Piece, earlier: Piece) fails Clash {
  for target in piece.targets() {
    if earlier.makes(target) { fail made_twice(target, piece, earlier) }
  }
}

fn made_twice(target: Str, piece: Piece, earlier: Piece) -> Clash {
  message = "the carrier's {name_text(target)} is already made on line {earlier.line}"
  Clash { line: piece.line, message }
}

fn check_sources_differ(piece: Piece, earlier: Piece) fails Clash {
  claim if succeeds { are_independent(piece, earlier) }

  match piece.rule {
    :nest(_, pieces) => for inner in pieces { check_sources_differ(inner, earlier) }
    :link(source, _) => check_unused(source, piece.line, earlier)
  }
}

fn check_unused(source: FieldPath, line: Int, earlier: Piece) fails Clash {
  claim if succeeds { ignores(earlier, source) }

  match earlier.rule {
    :nest(_, pieces) => for inner in pieces { check_unused(source, line, inner) }
    :link(used, _) => if field_paths.overlap(used, source) {
      message =
        "the customer's {path_text(source)} overlaps {path_text(used)} on line {earlier.line}"
      fail Clash { line, message }
    }
  }
}
