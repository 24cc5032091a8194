import test_tabs { BrowserTab, css, role, wait }

import ../blend { rgb }
import ../browsing { read, with_finds }
import ../cutaway/ink { Ink }
import ../finds/sites { sites_of }
import ../geology/chain { each_island }
import ../geology/island { Island }
import ../geology/strata { Column }
import ../words { ago }

with test_tabs

// Where a point of the 640 by 340 picture is on the canvas.
fn on_canvas(tab: BrowserTab, x: Int, y: Int) -> (F64, F64) {
  scale = tab.bounding_box(css("#cutaway")).width / 640.0
  ((F64(x) + 0.5) * scale, (F64(y) + 0.5) * scale)
}

// Names a pixel by its look alone.
fn seen_at(tab: BrowserTab, x: Int, y: Int) -> Str {
  (left, top) = on_canvas(tab, x, y)
  color = tab.color_at(css("#cutaway"), left, top)
  if color.b > 235 { return "air" }
  if color.b > 200 { return "water" }
  if color.r < 100 {
    return if color.g > 120 { "living" } else { "rock" }
  }

  if color.g > 145 { "sand" } else { "coral" }
}

test "an atoll's cutaway has its summit under the lagoon, and once had it in the air" {
  set_time_limit(120s)
  tab = with_finds(["4-lagoon"])
  tab.press("l")
  expect read(tab, ".moment") == "Today · Atoll"

  // Rows are 9 m, from 1,300 m up. The lagoon is 42 m deep, and the summit is 142 m down.
  expect [20, 143, 147, 152, 159, 163].map(y => seen_at(tab, 321, y))
    == ["air", "air", "water", "sand", "sand", "rock"]
  tab.type("Time in the cutaway", "30")
  expect read(tab, ".moment") == "6.2 million years ago · Active volcano"
  expect [8, 20, 152].map(y => seen_at(tab, 321, y)) == ["air", "rock", "rock"]
  tab.type("Time in the cutaway", "648")
  expect read(tab, ".moment") == "20,000 years ago · Stranded reef · sea 120 m lower"
}

test "the close-up's pixels are the simulated layers" {
  set_time_limit(120s)
  tab = with_finds(["4-reef"])
  tab.press("l")
  tab.click("Close up")

  // The reef is at column 63 on the south side. It's drawn 17th of 32, with its top in row 130.
  columns = Island(volcanoes[4]).sides[6].columns
  var kinds = Set<Text>()
  for across in 7..22 by 2 {
    for row in 134..325 by 11 {
      (column, height) = (columns[47 + across], columns[63].top + (130 - row) * 100)
      expected = match column.layers.first_where(it => it.base <= height < it.top) {
        none => "water"
        some(layer) if layer.material == :coral and layer.step == 650 => "living"
        some(layer) => layer.material.name
      }

      expect seen_at(tab, across * 20 + 10, row) == expected
      kinds.add(expected)
    }
  }

  expect kinds.size == 4
}

test "the close-up, which has a line for each layer, doesn't say that each stripe is 500,000 years" {
  set_time_limit(120s)
  tab = with_finds(["4-lagoon"])
  tab.press("l")
  expect tab.has_text(css("article"), "Each stripe is 500,000 years.")
  tab.click("Close up")
  expect not tab.has_text(css("article"), "Each stripe is 500,000 years.")
  expect tab.has_text(css("article"), "A thin line tops each layer.")
}

test "the scale counts from today's sea, and the pin stands over the find" {
  set_time_limit(120s)
  tab = with_finds(["4-lagoon"])
  tab.press("l")

  // The line for 500 m is 800 / 9 rows down. The find is in column 58, which is 2.5 × 186.5 across.
  is_inked = [(200, 80), (200, 89), (440, 125)].map(((x, y)) => {
    (left, top) = on_canvas(tab, x, y)
    tab.color_at(css("#cutaway"), left, top).r < 240
  })

  expect is_inked == [false, true, false] and key_at(tab, 466, 125) == "Lagoon sand"
}

test "pointing at a terrace dates it as its story does" {
  set_time_limit(120s)
  tab = with_finds(["1-lower_terrace"])
  tab.press("l")
  tab.click("Close up")
  (x, y) = on_canvas(tab, 330, 132)
  tab.point_at(css("#cutaway"), x, y)

  // That layer began 158.21 m up the island, when the waterline was at 172.86 m.
  expect read(tab, ".reading") == "Old coral, laid 470,000 years ago under 15 m of water"
}

test "with only a keyboard, she can date the terrace too" {
  set_time_limit(120s)
  tab = with_finds(["1-lower_terrace"])
  tab.press("l")
  tab.press_in("Whole island", "right")
  for key in ["tab", "down"] { tab.press(key) }
  expect read(tab, ".reading") == "Old coral, laid 470,000 years ago under 15 m of water"
  tab.press("up")
  expect read(tab, ".reading") == "Sea"
}

test "the keys go all over a cutaway, and read each cell just as the pointer does" {
  set_time_limit(240s)
  tab = with_finds(["4-lagoon"])
  tab.press("l")

  // The first press is at the lagoon's floor, which is 46 m down in column 58.
  (zoom, columns, find) = each(("Whole island", 256, (186, 150)), ("Close up", 32, (16, 131)))
  tab.click(zoom)
  for key in ["tab", "left"] { tab.press(key) }
  var across = find.0, row = find.1
  var walked: List<(Int, Int, Text)> = [(across, row, read(tab, ".reading"))]

  // The long runs go past all four edges.
  for (key, times, right, down) in [
    ("down", 3, 0, 1), ("shift+down", 1, 0, 10), ("right", 2, 1, 0), ("right", 2, 1, 0),
    ("up", 5, 0, -1), ("left", 1, -1, 0), ("shift+down", 20, 0, 10), ("shift+right", 8, 10, 0),
    ("shift+left", 1, -10, 0), ("shift+up", 15, 0, -10), ("shift+left", 26, -10, 0),
    ("shift+up", 20, 0, -10), ("shift+right", 1, 10, 0), ("shift+down", 18, 0, 10),
  ] {
    for _ in 0..times { tab.press(key) }
    across = (across + right * times).clamp(0, columns - 1)
    row = (row + down * times).clamp(0, 339)
    walked.push((across, row, read(tab, ".reading")))

    // A ring shows her which cell that is.
    (picture, ring) = (tab.bounding_box(css("#cutaway")), tab.bounding_box(css(".probe")))
    expect ((ring.x + ring.width / 2.0 - picture.x) / picture.width * F64(columns)).floor()
      == F64(across)
    expect ((ring.y + ring.height / 2.0 - picture.y) / picture.height * 340.0).floor() == F64(row)
  }

  for (place, line, reading) in walked {
    (x, y) = on_canvas(tab, (2 * place + 1) * 320 / columns, line)
    tab.point_at(css("#cutaway"), x, y)
    expect read(tab, ".reading") == reading
  }

  expect Set.of(walked.map(it => it.2)).size >= 8
}

test "a replay ends at today, and is stopped by the slider or by turning the page" {
  set_time_limit(120s)
  tab = with_finds(["0-lava", "6-summit"])
  tab.press("l")
  tab.click("Watch it form")
  wait(1s)
  tab.click("Pillow lava at Kindling")
  wait(1s)
  expect read(tab, ".moment") == "Today · Active volcano"
  tab.click("Watch it form")
  expect read(tab, ".moment") == "300,000 years ago · Active volcano"
  tab.type("Time in the cutaway", "20")
  wait(1s)
  expect read(tab, ".moment") == "100,000 years ago · Active volcano"
  tab.click("Watch it form")
  wait(5s)
  expect read(tab, ".moment, .replay button") == "Today · Active volcano | Watch it form"
}

test "a volcano whose reef stands dry is captioned as a stranded reef" {
  set_time_limit(120s)
  tab = with_finds(["2-lagoon"])
  tab.press("l")
  expect read(tab, ".moment") == "Today · Barrier reef"
  tab.type("Time in the cutaway", "238")
  expect read(tab, ".moment") == "20,000 years ago · Stranded reef · sea 120 m lower"

  // Today's sea would begin in row 189, and this one is 120 / 9 rows further down.
  expect [195, 201, 205].map(y => seen_at(tab, 630, y)) == ["air", "air", "water"]
  tab.type("Time in the cutaway", "230")
  expect read(tab, ".moment") == "100,000 years ago · Barrier reef"
}

test "six sides with a lagoon are captioned as a barrier reef, and five as a fringing reef" {
  set_time_limit(120s)
  tab = with_finds(["3-lagoon", "5-lagoon"])
  tab.press("l")
  tab.type("Time in the cutaway", "67")
  expect read(tab, ".moment").starts_with("8.53 million years ago · Barrier reef")
  tab.click("Lagoon at Last Tooth")
  tab.type("Time in the cutaway", "56")
  expect read(tab, ".moment").starts_with("3.74 million years ago · Fringing reef")
}

test "the top of The Sleeper's drowned rim is old coral, and was living only as it grew" {
  set_time_limit(120s)
  tab = with_finds(["6-summit"])
  tab.press("l")
  tab.click("Close up")
  (x, y) = on_canvas(tab, 330, 131)
  tab.point_at(css("#cutaway"), x, y)

  // That layer began 1,362.45 m up the island in step 1090, when the waterline was at 1,388.98 m.
  laid = "laid 2.5 million years ago under 27 m of water"
  expect read(tab, ".reading") == "Old coral, {laid}" and seen_at(tab, 330, 131) == "coral"
  for (step, reading) in [
    (1091, "Old coral, {laid}"),
    (1090, "Living coral, {laid}"),
    (1089, "Air"),
  ] {
    tab.type("Time in the cutaway", "{step}")
    tab.point_at(css("#cutaway"), x, y)
    expect read(tab, ".reading") == reading
  }
}

// The color at a point of the picture, by its name in the key.
fn key_at(tab: BrowserTab, x: Int, y: Int) -> Str {
  (left, top) = on_canvas(tab, x, y)
  seen = tab.color_at(css("#cutaway"), left, top)
  ink = Ink.all.first_where(it => it.color == rgb(F64(seen.r), F64(seen.g), F64(seen.b)))
  ink?.label else "not in the key"
}

// Opens a find's cutaway, and presses an arrow key on the picture.
fn first_press(find: Str, zoom: Str) -> BrowserTab {
  tab = with_finds([find])
  tab.press("l")
  tab.click(zoom)
  for key in ["tab", "down"] { tab.press(key) }
  tab
}

test "the pin at High Fern's reef is living coral, which wasn't there 10,000 years ago" {
  set_time_limit(120s)
  (zoom, x, y) = each(("Whole island", 438, 185), ("Close up", 330, 110))
  tab = first_press("1-reef", zoom)
  living = "Living coral, laid in the last 10,000 years under 3 m of water"
  expect read(tab, ".reading") == living and key_at(tab, x, y) == "Living coral"
  tab.type("Time in the cutaway", "89")
  expect read(tab, ".reading") == "Volcanic rock" and key_at(tab, x, y) == "Volcano"
  tab.type("Time in the cutaway", "90")
  for (aside, reading) in [(9, "Air"), (0, living), (-9, "Air")] {
    (left, top) = on_canvas(tab, x + aside, y - 3)
    tab.point_at(css("#cutaway"), left, top)
    expect read(tab, ".reading") == reading
  }
}

test "the pin dates The Sleeper's summit as its story does, and follows the moment and the view" {
  set_time_limit(120s)
  (zoom, other) = each(("Whole island", "Close up"), ("Close up", "Whole island"))
  tab = first_press("6-summit", zoom)
  expect read(tab, ".reading") == "Old coral, laid 2.49 million years ago under 1 m of water"
  tab.type("Time in the cutaway", "1090")
  living = "Living coral, laid 2.5 million years ago under 27 m of water"
  expect read(tab, ".reading") == living
  tab.click(other)
  expect read(tab, ".reading") == living
}

test "the first press reads today's sand in a lagoon, and the volcano at the pillow lava" {
  set_time_limit(120s)
  sand = "Lagoon sand, laid in the last 10,000 years under"
  (find, reading) = each(
    ("2-lagoon", "{sand} 53 m of water"),
    ("3-lagoon", "{sand} 50 m of water"),
    ("5-lagoon", "{sand} 53 m of water"),
    ("0-lava", "Volcanic rock"),
  )
  expect read(first_press(find, "Whole island"), ".reading") == reading
}

// What's on top of a column at a step, as its name in the key and as a reading.
fn uppermost(column: Column, step: Int, today: Int) -> (Str, Text) {
  layer = column.layers.filter(it => it.step <= step).max_by(it => it.top)
    else return ("Volcano", "Volcanic rock")
  name = match layer.material {
    :sand => "Lagoon sand"
    :coral => if layer.step == step { "Living coral" } else { "Old coral" }
  }

  depth = meters(layer.waterline - layer.base)
  (name, "{name}, laid {ago(today - layer.step)} under {depth} of water")
}

// The point of the picture that the ring is round.
fn ringed(tab: BrowserTab) -> (Int, Int) {
  (picture, ring) = (tab.bounding_box(css("#cutaway")), tab.bounding_box(css(".probe")))
  x = (ring.x + ring.width / 2.0 - picture.x) / picture.width * 640.0
  y = (ring.y + ring.height / 2.0 - picture.y) / picture.height * 340.0
  (x.to_int_clamped(), y.to_int_clamped())
}

test "at every find, in both views, the pin shows and reads what's on top at the moment shown" {
  set_time_limit(240s)
  number = each_island()
  island = Island(volcanoes[number])
  age = Int(island.volcano.age)
  sites = sites_of(number, island.today())
  tab = with_finds(sites.map(site => site.id))
  tab.press("l")
  for site in sites {
    tab.click("{site.feature.title} at {island.volcano.name}")
    tab.click("Whole island")
    for key in ["tab", "up"] { tab.press(key) }

    // The ground can be far below the picture at the island's birth, and at its first layer.
    column = island.sides[site.spot.side].columns[site.spot.column]
    first = column.layers.first()?.step else age
    thinnest = column.layers.min_by(it => it.top - it.base)?.step else age
    var pins = List<(Zoom, Int, Int, Int)>()
    for zoom in Zoom.all {
      tab.click(zoom.label)
      for step in Set.of([0, first - 1, first, thinnest, age - 2, age]) {
        tab.type("Time in the cutaway", "{step}")
        (name, reading) = uppermost(column, step, age)
        (x, y) = ringed(tab)
        expect read(tab, ".reading") == reading and key_at(tab, x, y) == name
        frame = frame_for(site.spot, island, zoom, step)
        expect frame.first_place + x * frame.place_count / 640 == site.spot.column
        pins.push((zoom, step, x, y))
      }
    }

    for (zoom, step, x, y) in pins {
      tab.click(zoom.label)
      tab.type("Time in the cutaway", "{step}")
      (left, top) = on_canvas(tab, x, y)
      tab.point_at(css("#cutaway"), left, top)
      expect read(tab, ".reading") == uppermost(column, step, age).1
    }
  }
}

test "a mouse that leaves the picture takes its own reading with it, and not one from the keys" {
  set_time_limit(120s)
  tab = with_finds(["4-reef"])
  tab.press("l")
  (x, y) = on_canvas(tab, 200, 20)
  tab.point_at(css("#cutaway"), x, y)
  expect read(tab, ".reading") == "Air"
  tab.hover(css(".log h3"))
  expect read(tab, ".reading")
    == "Point at a layer to date it, or use the arrow keys on the picture."
  for key in ["down", "ctrl+up"] {
    tab.press_in(role(:tabpanel), key)
    expect read(tab, ".reading")
      == "Living coral, laid in the last 10,000 years under 11 m of water"
  }

  tab.point_at(css("#cutaway"), x, y)
  tab.press("down")
  tab.hover(css(".log h3"))
  expect read(tab, ".reading") == "Air"
}

test "the keys go on from a pin at the bottom edge, and a replay stays where it's stopped" {
  set_time_limit(120s)
  tab = with_finds(["6-summit"])
  tab.press("l")
  tab.click("Close up")
  tab.type("Time in the cutaway", "10")
  expect read(tab, ".moment") == "13.3 million years ago · Active volcano"
  for (key, reading) in [("down", "Volcanic rock"), ("up", "Air")] {
    tab.press_in(role(:tabpanel), key)
    expect read(tab, ".reading") == reading
  }

  tab.click("Watch it form")
  wait(1s)
  tab.click("Stop")
  stopped = "12.7 million years ago · Fringing reef | Watch it form"
  expect read(tab, ".moment, .replay button") == stopped
  wait(2s)
  expect read(tab, ".moment, .replay button") == stopped
}
