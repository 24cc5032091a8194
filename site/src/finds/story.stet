// The log's account of a find. Every figure in it is read from the layers under that spot.
import ../geology/island { Island }
import ../geology/sea_level { sea_level }
import ../geology/strata { Column, Layer }
import ../geology/volcano { Volcano }
import ../words { ago, meters }
import ./sites { Feature, Site }

pub fn story(site: Site, island: Island) -> Text {
  volcano = island.volcano
  column = site.spot.column_in(island)
  history = match (site.feature, column.layers.last()) {
    (_, none) => birth(island)
    (:reef | :lagoon, _) => foundation(column, volcano)
    (_, some(youngest)) => drowning(youngest, volcano)
  }

  "{opening(site.feature)} {history}"
}

table opening(feature: Feature) -> Str {
  :lava   => "Lava that meets the sea freezes into pillows."
  :reef   => "This coral is alive. As the island sinks, it builds back up to the light."
  :lagoon => "The reef takes the surf, so behind it coral starves and sand settles."
  :summit => "This was an atoll's rim, until it drifted into water too cold for coral."
  else    => "This ledge was once a living reef."
}

fn birth(island: Island) -> Text {
  volcano = island.volcano
  summit = island.sides[0].columns[0]
  var step = Int(volcano.age)
  while step > 0 and summit.rock_at(step - 1) > volcano.waterline(step - 1) { step -= 1 }
  "They heaped up until the summit "
    + "broke the surface, {ago(volcano.age - step)}. Every island ahead began like this."
}

fn foundation(column: Column, volcano: Volcano) -> Text {
  oldest = column.layers[0]
  "Here the volcano lies under {meters(column.top - oldest.base)} of limestone, "
    + "in {column.layers.size.with_noun("layer", "layers")}. "
    + "That began to gather {ago(volcano.age - oldest.step)}."
}

fn drowning(youngest: Layer, volcano: Volcano) -> Text {
  since = volcano.age - youngest.step
  sunk = volcano.sunk(volcano.age) - volcano.sunk(youngest.step)
  "Its last coral grew {ago(since)}, "
    + "and came within {meters(youngest.waterline - youngest.top)} of the surface. "
    + "Since then the island has sunk {meters(sunk)} "
    + "and the sea has risen {meters(sea_level(since))}, which leaves it too dark for coral."
}
