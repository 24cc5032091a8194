// How a core is put to the traveler.
import ../cutaway/ink { ink_of }
import ../geology/chain { volcanoes }
import ../geology/spot { Spot }
import ../geology/strata { meter, sunlit_depth }
import ../words { exact_meters, meters, span }
import ./core { Core, Entry }

pub fn name_of(spot: Spot) -> Text {
  "{volcanoes[spot.island].name}, {spot.bearing()}°, {spot.distance().with_commas()} m"
}

pub fn summary(core: Core) -> Text {
  figures = "{exact_meters(core.ground - core.rock)} thick, "
    + "with {core.count(:coral).with_noun("layer", "layers")} of coral "
    + "and {core.count(:sand)} of sand."
  if core.ground == core.rock { "Bare volcano rock. {figures}" } else { figures }
}

// Layers are never above today's sea, but bare rock may be.
pub fn extent(core: Core) -> Text {
  (top, base) = (exact_meters(core.sea - core.ground), exact_meters(core.sea - core.rock))
  if core.ground != core.rock { return "From {top} to {base} below today's sea." }
  "The ground is {top} {if core.ground > core.sea { "above" } else { "below" }} today's sea."
}

pub fn kind_of(entry: Entry, core: Core) -> Str {
  match entry.content {
    :layer(layer) => ink_of(layer, core.age).label
    :gap(reason) => reason.label
  }
}

pub fn details_of(entry: Entry) -> Text {
  dates = span(entry.youngest, entry.oldest)
  :layer(layer) = entry.content else return dates
  "{dates} · {exact_meters(layer.top - layer.base)} thick, "
    + "begun in {exact_meters(layer.waterline - layer.base)} of water"
}

// A moment's own layer isn't counted, so the water may be deeper than the drill says that it is.
pub fn water_at(core: Core, steps_ago: Size) -> Text? {
  :entry(at) = core.record_at(steps_ago) else return none
  water_words(core.water[steps_ago], is_before_layer: core.entries[at].content is :layer(_))
}

// This is to the meter, unless rounding would put the ground on the surface or on the sunlit 50 m.
// A layer is only ever laid under water.
pub fn water_words(depth: Int, is_before_layer: Bool = false) -> Text {
  if depth == 0 { return "The ground is level with the sea." }
  is_close = depth.abs() < meter or 0 < (depth - sunlit_depth).abs() < meter
  figure = if is_close { exact_meters(depth) } else { meters(depth) }
  if depth < 0 {
    "The ground stands {figure} above the sea."
  } else {
    "The water is {figure} deep{if is_before_layer { " before this layer" } else { "" }}."
  }
}

expect [-11_103, -30, 0, 5000, 5001].map(depth => water_words(depth)) == [
  "The ground stands 111 m above the sea.",
  "The ground stands 0.30 m above the sea.",
  "The ground is level with the sea.",
  "The water is 50 m deep.",
  "The water is 50.01 m deep.",
]
