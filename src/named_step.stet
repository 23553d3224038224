// A step as it's written in JSON, with paints by name. A student posts one, and advice suggests
// one.
import json { Json }
import ./dabs { DabCount }
import ./palette { names_differ, Palette }

pub type KeptWeight = Int where it >= 0, "must be at least 0"

pub data NamedStep is Json { keep_mg: KeptWeight? = none, add: Map<Text, DabCount> = Map() }

// `add` has just the paints of which there are some dabs, each under its name.
pub spec fn names_dabs(palette: Palette, add: Map<Text, DabCount>, counts: [DabCount]) -> Bool {
  stands_for(palette, add, counts) and every _, count in add { count > 0 }
}

// `add` names only the palette's paints, and has each one's count unless that's 0.
pub spec fn stands_for(palette: Palette, add: Map<Text, DabCount>, counts: [DabCount]) -> Bool {
  is_in_palette(palette, add)
    and counts.size == palette.paints.size
    and every at, paint in palette.paints { counts[at] == (add.get(paint.name) else 0) }
}

pub spec fn is_in_palette(palette: Palette, add: Map<Text, DabCount>) -> Bool {
  every name, _ in add {
    any paint in palette.paints { paint.name == name }
  }
}

pub fn dabs_by_name(palette: Palette, counts: [DabCount]) -> Map<Text, DabCount> {
  require counts.size == palette.paints.size
  claim names_dabs(palette, result, counts)

  palette.by_name<DabCount>(paint => if counts[paint] > 0 { counts[paint] } else { none })
}

// Refuses a name that isn't in the palette.
pub fn counts_in(palette: Palette, add: Map<Text, DabCount>) -> List<DabCount> {
  claim succeeds == is_in_palette(palette, add)
  claim if succeeds { stands_for(palette, add, result) }

  var counts = List<DabCount>.filled(palette.paints.size, 0)
  proof names_differ(palette)
  for name, count in add {
    invariant counts.size == palette.paints.size and every at, paint in palette.paints {
      counts[at] == if _rest.has(paint.name) { 0 } else { add.get(paint.name) else 0 }
    }

    counts[palette.position_of(name, field: "add")] = count
  }

  counts
}
