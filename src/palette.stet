// The paints that a teacher has measured. Elsewhere a paint is known by its position in its
// palette.
import error
import json { Json }
import ./color { Reflectance }

pub const max_bands = 40
pub const max_paints = 16

pub type Name = Text
  where 1 <= it.char_count() <= 80 and not it.is_blank(),
    "must be 1 to 80 characters, and not blank"

// Per unit of weight. Any unit will do, as long as the whole palette uses it.
pub type Coefficient = F64 where 0.0 <= it <= 1_000_000.0, "must be from 0 to 1000000"

pub data Paint is Json { name: Name, absorption: List<Coefficient>, scattering: List<Coefficient> }
  where absorption.size == scattering.size, "needs as many values for scattering as for absorption",
    every band in 0..absorption.size { absorption[band] + scattering[band] >= 0.000_001 },
    "must absorb or scatter some light in every band"

pub data Palette is Json { name: Name, bands: List<Name>, paints: List<Paint> }
  where 1 <= bands.size <= max_bands, "must have 1 to 40 bands",
    1 <= paints.size <= max_paints, "must have 1 to 16 paints",
    every paint in paints { paint.absorption.size == bands.size },
    "needs a value for each band in every paint",
    Set.of(paints.map(paint => paint.name)).size == paints.size,
    "can't have two paints with the same name"

// Refuses a color that wasn't measured in this palette's bands.
pub fn Palette.check_bands(self, color: [Reflectance]) {
  if color.size != @bands.size {
    fail error.with_field(
      error.bad_request("needs {@bands.size} values, one for each band"),
      "color",
    )
  }
}

// Refuses a name that isn't in the palette, as a mistake in the request's `field`.
pub fn Palette.position_of(self, name: Str, field: Str) -> Size {
  @paints.find_where(paint => paint.name == name)
    else fail error.with_field(error.bad_request("isn't in the palette"), "{field}.{name}")
}

// Lists a value under each paint's name, and leaves out the paints that have none.
pub fn Palette.by_name<T>(self, value_for: fn(Size) -> T?) -> Map<Text, T> {
  claim every at, paint in @paints { identical(result.get(paint.name), value_for(at)) }
  claim every name, _ in result {
    any paint in @paints { paint.name == name }
  }

  proof names_differ(self)
  var named = Map<Text, T>()
  for position, paint in @paints {
    invariant every at in 0..position { identical(named.get(@paints[at].name), value_for(at)) }
    invariant every name, _ in named {
      any at in 0..position { @paints[at].name == name }
    }

    if value_for(position) is some(value) { named[paint.name] = value }
  }

  named
}

pub proof fn names_differ(palette: Palette) {
  claim every later, paint in palette.paints {
    every earlier in 0..later { palette.paints[earlier].name != paint.name }
  }
}
