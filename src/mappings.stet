// What a mapping is made of, and the checks that let it run backward.
import ./field_paths { FieldPath, name_text, path_text }
import ./values { Scalar }

pub data Piece { line: Int, rule: Rule }

// A source is a field of the customer's, and a target is the name of one of the carrier's.
pub type Rule = nest(target: Text, List<Piece>) | link(source: FieldPath, Conversion)

pub type Conversion = rename(target: Text) | translate(target: Text, Codes)

// The carrier's code for each of the customer's, in the order that they were written.
pub type Codes = Map<Scalar, Scalar>

pub type Mapping { pub readonly pieces: List<Piece> }

// Two pieces use the same field, so that an edit through one would show up in the other.
pub data Clash { line: Int, message: Text }

pub fn Mapping.new(take pieces: List<Piece>) -> Mapping fails Clash {
  check_block(pieces)
  Mapping { pieces }
}

pub fn Piece.targets(self) -> List<Text> {
  match @rule {
    :nest(target, _) => [target]
    :link(_, :rename(target) | :translate(target, _)) => [target]
  }
}

pub fn Piece.makes(self, name: Str) -> Bool {
  match @rule {
    :nest(target, _) => name == target
    :link(_, :rename(target) | :translate(target, _)) => name == target
  }
}

pub fn Piece.keyword(self) -> Str {
  match @rule {
    :nest(_, _) => "nest"
    :link(_, :rename(_)) => "rename"
    :link(_, :translate(_, _)) => "translate"
  }
}

fn check_block(pieces: [Piece]) fails Clash {
  for index, piece in pieces {
    if piece.rule is :nest(_, inner) { check_block(inner) }

    for earlier in pieces[..index] {
      check_targets_differ(piece, earlier)
      check_sources_differ(piece, earlier)
    }
  }
}

fn check_targets_differ(piece: Piece, earlier: Piece) fails Clash {
  for target in piece.targets() {
    if earlier.makes(target) {
      message = "the carrier's {name_text(target)} is already made on line {earlier.line}"
      fail Clash { line: piece.line, message }
    }
  }
}

fn check_sources_differ(piece: Piece, earlier: Piece) fails Clash {
  match piece.rule {
    :nest(_, pieces) => for inner in pieces { check_sources_differ(inner, earlier) }
    :link(source, _) => check_unused(source, piece.line, earlier)
  }
}

fn check_unused(source: FieldPath, line: Int, earlier: Piece) fails Clash {
  match earlier.rule {
    :nest(_, pieces) => for inner in pieces { check_unused(source, line, inner) }
    :link(used, _) => if field_paths.overlap(used, source) {
      message =
        "the customer's {path_text(source)} overlaps {path_text(used)} on line {earlier.line}"
      fail Clash { line, message }
    }
  }
}
