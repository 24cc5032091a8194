import test_tabs { css }

import ../browsing { read, with_cores }
import ../geology/chain { volcanoes }
import ../geology/island { Island }

with test_tabs

test "Garland's core is drawn with each simulated layer at its depth, in the cutaway's colors" {
  set_time_limit(120s)
  tab = with_cores([(4, 180, 3150)])
  expect read(tab, ".extent") == "From 0.50 m to 824.11 m below today's sea."
  expect read(tab, ".axis span") == "0 m | 200 m | 400 m | 600 m | 800 m"

  // Depths are measured against the labels, as she would.
  ticks = tab.bounding_boxes(css(".axis span")).map(box => box.y + box.height / 2.0)
  per_centimeter = (ticks[4] - ticks[0]) / 80_000.0
  layers = Island(volcanoes[4]).sides[6].columns[63].layers.reversed()
  boxes = tab.bounding_boxes(css(".shaft .layer"))
  expect boxes.size == 253
  for i, layer in layers {
    depth = F64(volcanoes[4].sunk(650) - layer.top)
    expect (boxes[i].y - ticks[0] - depth * per_centimeter).abs() < 0.1
    expect (boxes[i].height - F64(layer.top - layer.base) * per_centimeter).abs() < 0.01
  }

  for i in 0..253 by 7 {
    color = color_of(:layer(layers[i]), 650, false)
    parts = [color.red, color.green, color.blue].map(part => part.round().to_int_clamped().hex(2))
    expect tab.attribute(css(".shaft rect:nth-of-type({i + 4})"), "fill") == "#{parts.join("")}ff"
  }

  // The sea is over it, and the volcano under it.
  fills = [2, 3].map(nth => tab.attribute(css(".shaft rect:nth-of-type({nth})"), "fill"))
  expect fills == ["#aad6e2ff", "#4e4448ff"]
  rock = tab.bounding_box(css(".shaft rect:nth-of-type(3)"))
  expect (rock.y - boxes[252].y - boxes[252].height).abs() < 0.01
}

test "pointing at a layer chooses it, and the mark follows the entry" {
  set_time_limit(120s)
  tab = with_cores([(2, 120, 4650)])
  (layers, shaft) = (tab.bounding_boxes(css(".shaft .layer")), tab.bounding_box(css(".shaft")))
  for i, layer in reverse layers {
    tab.point_at(css(".shaft"), 10.0, layer.y + layer.height / 2.0 - shaft.y)
    tab.pointer_down()
    tab.pointer_up()
    expect read(tab, ".entry small") == "Entry {2 * i + 2} of 6"
    mark = tab.bounding_box(css(".mark"))
    expect (mark.y - layer.y).abs() < 0.1 and (mark.height - layer.height).abs() < 0.1

    // The gap above it is marked along its top.
    tab.click("Younger entry")
    line = tab.bounding_box(css(".mark"))
    expect (line.y - layer.y).abs() < 0.1 and line.height < 0.2
  }

  tab.point_at(css(".shaft"), 10.0, 2.0)
  tab.pointer_down()
  tab.point_at(css(".shaft"), 10.0, shaft.height - 2.0)
  tab.pointer_up()
  expect read(tab, ".entry small") == "Entry 6 of 6"
}
