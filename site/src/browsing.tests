// What the page tests share.
import json
import test_tabs { BrowserTab, css, open_blank_tab, wait }

import ./geology/chain { volcanoes }

// The cores at Garland's living reef and at Two Shores' drowned terrace.
pub const garland = "Garland, 180°, 3,150 m"
pub const two_shores = "Two Shores, 120°, 4,650 m"

// Painting is most of what a test costs, so this has few frames.
pub fn set_out(width: Int = 1000, height: Int = 640, has_touch: Bool = false) -> BrowserTab {
  tab = open_blank_tab()
  if has_touch { tab.add_touch_screen() }
  tab.resize(width, height)
  tab.visit("/")
  tab.set_frame_rate(2)
  tab
}

pub fn read(tab: BrowserTab, selector: Str) -> Text { tab.texts(css(selector)).join(" | ") }

// She asks for less motion, so this and each later move ends at once.
pub fn arrive_at(tab: BrowserTab, island: Str) {
  tab.set_reduced_motion(true)
  tab.click("Sail to {island}")
  wait(1s)
}

// The finds arrive as they would from another tab.
pub fn store_finds(tab: BrowserTab, ids: List<Text>) {
  tab.store(:local, "log", "\{\"found\":{json.encode(ids)}}")
}

pub fn with_finds(ids: List<Text>) -> BrowserTab {
  tab = set_out()
  store_finds(tab, ids)
  tab
}

// Each core is an island's number, a bearing and a distance.
pub fn store_cores(tab: BrowserTab, cores: [(Int, Int, Int)]) {
  spots = cores.map(((island, bearing, distance)) => {
    json.fill(`{"island":?,"spoke":?,"column":?}`, island, bearing / 30, distance / 50)
  })

  tab.store(:local, "cores", "\{\"spots\":[{spots.join(",")}]}")
}

// Opens a kept core from the log, by its name, and may choose a moment in it.
pub fn open_core(tab: BrowserTab, core: Str, steps_ago: Int? = none) {
  tab.press("l")
  tab.click(core)
  if steps_ago is some(steps) { tab.type("Moment", "{steps}") }
}

// Keeps these cores, and opens the first. A small window is quick to paint.
pub fn with_cores(
  cores: [(Int, Int, Int)],
  width: Int = 400,
  height: Int = 700,
  has_touch: Bool = false,
) -> BrowserTab {
  tab = set_out(width: width, height: height, has_touch: has_touch)
  store_cores(tab, cores)
  (island, bearing, distance) = cores[0]
  open_core(tab, "{volcanoes[island].name}, {bearing}°, {distance.with_commas()} m")
  tab
}

// Two cores have controls of the same names, so this finds one that belongs to a given core.
pub fn control_of(core: Str, name: Str) -> Text {
  selector = match name {
    "Moment" => ".moments input"
    "Entry" => ".entries input"
    "See it then" => ".see-then"
    else => "[aria-label='{name}']"
  }

  css("[aria-label='{core}'] {selector}")
}

// The chain's age as the page gives it, or none if it doesn't.
pub fn chain_years(tab: BrowserTab) -> Int? {
  line = try tab.texts(css(".chain-age")).first()
  (figure, unit) = match line.words().list() {
    ["The", "chain", "here", "is", figure, "years", "old"] => (figure, 1.0)
    ["The", "chain", "here", "is", figure, "million", "years", "old"] => (figure, 1e6)
    else => panic("that isn't how the chain's age is worded")
  }

  number = figure.replace(",", "").to_float() else panic("the chain's age is a number")
  (number * unit).round().to_int_clamped()
}
