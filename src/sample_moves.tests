// Random edits with random moves, and a model of which parcel is which.
import json { Tree }
import random { Rng }
import ./move_syntax
import ./sample_wording { Wording }
import ./samples { Sample, Shape, any_sample, get, tree }
import ./shipments { Correction }

// Where something is in a customer's record, in each of the ways that the tests need.
pub data Address {
  wording: Wording = Wording {},  // as in a report, or a file of moves
  label: Text = "",               // as in an inventory
  route: List<Text> = [],         // as a Tree's `edit_at` takes it
}

// `line` is its match's. `parent` is the carrier's name for the parcel that it's in, or is empty.
pub data Parcel { address: Address, parent: Text, line: Int, key_path: List<Text> }

// A parcel comes before those inside it.
pub fn parcels_in(
  shapes: [Shape],
  record: Tree,
  outer: Address = Address {},
  parent: Str = "",
) -> List<Parcel> {
  var found = List<Parcel>()
  for shape in shapes {
    value = get(record, shape.source) else continue
    here = Address {
      wording: outer.wording.through(shape),
      label: outer.label,
      route: outer.route + shape.source,
    }

    match shape.kind {
      :nest(inner) => found += parcels_in(inner, value, here, parent)
      :parcels(key_path, inner) if value is :list(items) => for index, item in items {
        key = get(item, key_path) else panic("a parcel has a key")
        address = Address {
          wording: here.wording.at_parcel(key_path, key),
          label: "{here.label}/list{shape.line}[{key.json()}]",
          route: here.route + ["{index}"],
        }

        found.push(Parcel { address, parent, line: shape.line, key_path })
        found += parcels_in(inner, item, address, address.wording.carrier)
      }
      else => {}
    }
  }

  found
}

// `lines` has the left name for each right one.
pub data Case { sample: Sample, wish: Tree, lines: Map<Text, Text> }

// Any two parcels of one match may be paired. Both records have a parcel inside another.
pub fn any_case(edit rng: Rng) -> Case {
  loop {
    sample = any_sample(edit rng, has_obstacles: false)
    var originals = parcels_in(sample.shapes, tree(sample.original))
    if originals.all(parcel => parcel.parent.is_empty()) { continue }
    freedom = samples.Freedom { may_add: rng.below(4) > 0, may_remove: rng.below(4) > 0 }
    wish = sample.any_wish(edit rng, freedom)
    var edited = parcels_in(sample.shapes, wish), lines = Map<Text, Text>()
    if edited.all(parcel => parcel.parent.is_empty()) { continue }

    rng.shuffle(edit originals)
    rng.shuffle(edit edited)
    rarity = 1 + rng.below(3)
    for parcel in edited {
      if rng.below(rarity) > 0 { continue }
      at = originals.find_where(original => original.line == parcel.line) else continue
      lines[parcel.address.wording.carrier] = originals.remove(at).address.wording.carrier
    }

    is_edited = Case { sample, wish, lines: Map() }.correct().text != sample.original
    if is_edited { return Case { sample, wish, lines } }
  }
}

pub fn Case.correct(self, allow_replace: Bool = true) -> Correction {
  move_lines = move_syntax.parse(@lines.map((right, left) => "{left} -> {right}").join("\n"))
  edited = @sample.carrier_record(@wish)
  shipments.correct(@sample.mapping, @sample.original, edited, allow_replace, move_lines)
}

// For the label of each edited parcel that isn't new, this has the label of its original.
pub fn Case.model(self) -> Map<Text, Text> {
  originals = parcels_in(@sample.shapes, tree(@sample.original))
  var sources: Map<Text, Text> = Map.of_pairs([("", "")]), labels = Map<Text, Text>()
  for parcel in parcels_in(@sample.shapes, @wish) {
    name = parcel.address.wording.carrier
    source: Text = if @lines.get(name) is some(left) {
      left
    } else {
      parent = sources.get(parcel.parent) else continue
      by_key = parent + name.trim_prefix(parcel.parent)
      if @lines.values().has(by_key) { continue }
      by_key
    }

    original = originals.first_where(other => other.address.wording.carrier == source) else continue
    sources[name] = source
    labels[parcel.address.label] = original.address.label
  }

  labels
}
