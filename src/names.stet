// The carrier's names for parcels, such as units[sscc="P1"].parcels[barcode="B2"].
import ./mappings { Piece }
import ./values { Scalar }

pub type Part = nest(Text) | list(Text, key_name: Text) | key(Scalar)

pub type Name = List<Part>

// A line of a file of moves. It names a parcel in the record that forward makes, and then the same
// parcel in the edited record.
pub data MoveLine { number: Int, left: Name, right: Name }

// A spot in the tree of the names on one side of the lines. It's moved along as a record is walked,
// so that no name has to be built for a parcel that isn't named.
pub type NameCursor { tree: Frozen<Tree>, node: Size? }

// Node 0 is the top of the record. For each node where a name ends, `positions` has its position.
data Tree { branches: Map<(Size, Part), Size> = Map(), positions: Map<Size, Size> = Map() }

// A name that's repeated gets its first position.
pub fn NameCursor.at_top(names: [Name]) -> NameCursor {
  var tree = Tree {}
  for position, name in names {
    var node: Size = 0
    for part in name {
      unused = tree.branches.size + 1
      node = tree.branches.get_or_insert((node, part), unused)
    }

    if not tree.positions.has(node) { tree.positions[node] = position }
  }

  NameCursor { tree: Frozen.of(tree), node: 0 }
}

// Whether no name leads here.
pub fn NameCursor.is_nowhere(self) -> Bool { @node is none }

pub fn NameCursor.nowhere(self) -> NameCursor { NameCursor { tree: @tree, node: none } }

// The position of the name that ends just here.
pub fn NameCursor.position(self) -> Size? { @tree.positions.get(try @node) }

pub fn NameCursor.through(self, piece: Piece) -> NameCursor {
  match piece.rule {
    :nest(target, _) => @after(:nest(target))
    :link(_, :parcels(matching)) => @after(:list(matching.target, matching.carrier_key))
    :link(_, :rename(_) | :key(_) | :translate(_, _) | :split(_)) => @nowhere()
  }
}

pub fn NameCursor.at_parcel(self, key: Scalar) -> NameCursor { @after(:key(key)) }

fn NameCursor.after(self, take part: Part) -> NameCursor {
  node = @node else return self
  NameCursor { tree: @tree, node: @tree.branches.get((node, part)) }
}
