// How a core is put to the traveler.
import ../finds/section { ink_of }
import ../geology/chain { volcanoes }
import ../words { exact_meters, span }
import ./core { Core, Entry }
import ./spot { Spot }

pub fn name_of(spot: Spot) -> Text {
  "{volcanoes[spot.island].name}, {spot.bearing()}°, {spot.distance().with_commas()} m"
}

pub fn summary(core: Core) -> Text {
  figures = "{exact_meters(core.ground - core.rock)} thick, "
    + "with {core.count(:coral).with_noun("layer", "layers")} of coral "
    + "and {core.count(:sand)} of sand."
  if core.ground == core.rock { "Bare volcano rock. {figures}" } else { figures }
}

// Layers are never above today's sea, but bare rock may be.
pub fn extent(core: Core) -> Text {
  (top, base) = (exact_meters(core.sea - core.ground), exact_meters(core.sea - core.rock))
  if core.ground != core.rock { return "From {top} to {base} below today's sea." }
  "The ground is {top} {if core.ground > core.sea { "above" } else { "below" }} today's sea."
}

pub fn kind_of(entry: Entry, core: Core) -> Str {
  match entry.content {
    :layer(layer) => ink_of(layer, core.age).label
    :gap(reason) => reason.label
  }
}

pub fn details_of(entry: Entry) -> Text {
  dates = span(entry.youngest, entry.oldest)
  :layer(layer) = entry.content else return dates
  "{dates} · {exact_meters(layer.top - layer.base)} thick, "
    + "begun in {exact_meters(layer.waterline - layer.base)} of water"
}
