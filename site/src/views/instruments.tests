import random
import test_tabs { BrowserTab, css, wait }

import ../browsing { garland, open_core, read, store_cores, with_finds }
import ../geology/chain { simulate_chain }
import ../geology/island { Island }
import ../words { moment }

with test_tabs

// What was simulated for the island that the heading names, at the moment that "Its past" gives.
fn true_heading(tab: BrowserTab, islands: [Island]) -> Text {
  (name, when) = (read(tab, ".heading h2"), read(tab, ".past strong"))
  island = islands.first_where(it => it.volcano.name == name) else return "no such island"
  for step in 0..=island.volcano.age {
    if moment(island.volcano.age - step) != when { continue }
    survey = island.survey(step)
    (stage, summit) = (stage_of(survey), survey.summit())
    return "{name} | {stage.label} · {years(step)} old | {stage.description} | "
      + "Volcano's peak {meters(summit)} {if summit > 0 { "above" } else { "below" }} the sea"
      + " · sunk {meters(island.volcano.sunk(step))}"
  }

  "no such moment"
}

// Does any one thing that can change the island or the moment, and lets some frames go by.
fn do_anything(tab: BrowserTab, edit dice: random.Rng) {
  is_anchored = tab.is_enabled("This island's past")
  match dice.below(9) {
    0 | 1 => tab.press(["n", "b"][dice.below(2)])
    2 => tab.click("Sail to {volcanoes[dice.below(7)].name}")
    3 => {
      tab.press("l")
      tab.click("Go there")
    }
    4 | 5 if is_anchored => tab.type("This island's past", "{dice.below(4) * 10}")
    6 if is_anchored => tab.click(css(".past button"))
    7 => {
      open_core(tab, [garland, "High Fern, 0°, 6,350 m"][dice.below(2)])
      tab.type("Moment", "{dice.below(60)}")
      tab.click("See it then")
    }
    else => tab.set_reduced_motion(dice.below(2) == 0)
  }

  wait(500ms * dice.below(6))
}

test "whatever she does, every frame's heading is of one island at one moment" {
  set_time_limit(240s)
  islands = simulate_chain()
  tab = with_finds(["4-lagoon"])
  store_cores(tab, [(4, 180, 3150), (1, 0, 6350)])

  // A small window is quick to paint, and this one still shows the stage's sentence.
  tab.resize(320, 530)
  var dice = random.new(each(1, 2))
  for _ in 0..30 {
    always(
      () => read(tab, ".heading :is(h2, p)") == true_heading(tab, islands),
      () => do_anything(tab, edit dice),
    )
  }
}
