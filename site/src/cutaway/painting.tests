import ../finds/sites { sites_of }
import ../geology/chain { each_island, volcanoes }
import ../geology/island { Island }
import ../geology/strata { Column }
import ./cells { Zoom, cut, frame_for }
import ./shading { shading_note }

// Names a pixel as a visitor would, by whichever color in the key it's most like.
fn looked_up(pixel: u32) -> Str {
  (red, green, blue) = (F64(pixel & 255), F64((pixel >> 8) & 255), F64((pixel >> 16) & 255))
  if pixel >> 24 != 255 { return "a hole" }
  if blue > 235.0 { return "Air" }
  if blue > 200.0 { return "Sea" }

  // Stripes and edges darken an ink, so this goes by its hue.
  nearest = Ink.all.min_by(ink => {
    ((ink.color.green - ink.color.red) / ink.color.green - (green - red) / green).abs()
      + (ink.color.blue / ink.color.green - blue / green).abs()
  })

  nearest?.label else "no ink"
}

// What the simulation had at a height, worked out without the cutaway's own code.
fn simulated(column: Column, height: Int, step: Int, sea: Int) -> Str {
  for layer in column.layers {
    if layer.step > step or height < layer.base { break }
    if height >= layer.top { continue }
    if layer.material == :sand { return "Lagoon sand" }
    return if layer.step == step { "Living coral" } else { "Old coral" }
  }

  if height < column.rock_at(step) { "Volcano" } else if height < sea { "Sea" } else { "Air" }
}

test "every pixel of each find's cutaway reads back, by the key, as what was simulated" {
  set_time_limit(120s)
  number = each_island()
  island = Island(volcanoes[number])
  age = Int(island.volcano.age)
  for site in sites_of(number, island.today()) {
    // These are today, the last ice age, and the step in which the find got its top layer.
    youngest = island.sides[site.spot.side].columns[site.spot.column].layers.last()
    for step in [age, age - 2, youngest?.step else 0] {
      sea = island.volcano.waterline(step)
      for zoom in Zoom.all {
        frame = frame_for(site.spot, island, zoom, step)
        pixels = pixels_of(cut(island, frame, step), frame, step)
        expect pixels.size == frame.place_count * row_count
        for at, pixel in pixels {
          column = frame.column(island, at % frame.place_count)
          expect looked_up(pixel)
            == simulated(column, frame.height_of(at / frame.place_count), step, sea)
        }
      }
    }
  }
}

test "a layer's shade changes just where the note under its cutaway says" {
  set_time_limit(120s)
  number = each_island()
  island = Island(volcanoes[number])
  age = Int(island.volcano.age)
  for site in sites_of(number, island.today()) {
    for zoom in Zoom.all {
      frame = frame_for(site.spot, island, zoom, age)
      cells = cut(island, frame, age)
      pixels = pixels_of(cells, frame, age)
      note = shading_note(frame)
      expect note.contains("500,000 years")
      for across, column in cells {
        for row in 2..row_count {
          (:layer(upper), :layer(lower)) = (column[row - 1], column[row]) else continue
          if ink_of(upper, age) != ink_of(lower, age) { continue }
          is_alike = pixels[row * cells.size + across] == pixels[(row - 1) * cells.size + across]
          if not note.contains("line tops each layer") {
            expect is_alike == (upper.step / 50 % 2 == lower.step / 50 % 2)
          } else if column[row - 2] == column[row - 1] {
            expect is_alike == (upper == lower)
          }
        }
      }
    }
  }
}
