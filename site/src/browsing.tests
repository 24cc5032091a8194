// What the page tests share.
import json
import test_tabs { BrowserTab, css, open_blank_tab }

// Painting is most of what a test costs, so this has few frames.
pub fn set_out(width: Int = 1000, height: Int = 640, has_touch: Bool = false) -> BrowserTab {
  tab = open_blank_tab()
  if has_touch { tab.add_touch_screen() }
  tab.resize(width, height)
  tab.visit("/")
  tab.set_frame_rate(2)
  tab
}

pub fn read(tab: BrowserTab, selector: Str) -> Text { tab.texts(css(selector)).join(" | ") }

// The finds arrive as they would from another tab.
pub fn with_finds(ids: List<Text>) -> BrowserTab {
  tab = set_out()
  tab.store(:local, "log", "\{\"found\":{json.encode(ids)}}")
  tab
}

// Each core is an island's number, a bearing and a distance.
pub fn store_cores(tab: BrowserTab, cores: [(Int, Int, Int)]) {
  spots = cores.map(((island, bearing, distance)) => {
    json.fill(`{"island":?,"spoke":?,"column":?}`, island, bearing / 30, distance / 50)
  })

  tab.store(:local, "cores", "\{\"spots\":[{spots.join(",")}]}")
}

// Keeps these cores, and opens the first. A small window is quick to paint.
pub fn with_cores(cores: [(Int, Int, Int)]) -> BrowserTab {
  tab = set_out(width: 400, height: 700)
  store_cores(tab, cores)
  tab.press("l")
  tab.click(css(".cores li:first-child .link"))
  tab
}
