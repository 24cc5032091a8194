// The simulation. It runs on one side of an island, which is a line of columns from the volcano's
// summit out to deep water.
import ./strata { Column, meter, sunlit_depth }
import ./volcano { Steps, Volcano, keeps_sinking, last_eruption, warmth }

pub const column_count = 128
pub const column_meters = 50

const lava_per_step = 60 * meter
const most_coral_per_step = 32 * meter
const most_sand_per_step = 6 * meter

// Rain takes one part in this many of bare rock's height above the sea, at each step.
const weathering = 900

// Nothing builds above low tide, or stands more than a cliff's height over its seaward neighbor.
const low_tide = meter / 2
const tallest_cliff = 45 * meter

// The surf that feeds coral is spent once it has crossed this many columns of shallows.
const surf_reach = 9

pub type Side { pub readonly volcano: Volcano, pub readonly columns: List<Column> }
  // Each layer was judged against where the sea really stood, at a step since the eruptions ended.
  claim every column in @columns { is_true_to(column, @volcano) }
  claim @columns.size == column_count and was_shaped_before(@columns, @volcano.age + 1)

spec fn is_true_to(column: Column, volcano: Volcano) -> Bool {
  every layer in column.layers {
    last_eruption < layer.step <= volcano.age and layer.waterline == volcano.waterline(layer.step)
  }
}

spec fn was_shaped_before(columns: [Column], step: Int) -> Bool {
  every column in columns { column.was_shaped_before(step) }
}

// A layer is never above where today's sea level lay on the island, at any step since it was laid.
pub proof fn was_laid_below_todays_sea(side: Side, step: Steps) {
  claim every column in side.columns {
    every layer in column.layers { layer.step > step or layer.top <= side.volcano.sunk(step) }
  }

  prove every earlier in 0..=step { side.volcano.sunk(earlier) <= side.volcano.sunk(step) } by {
    keeps_sinking(side.volcano, earlier, step)
  }
}

// Runs a volcano's whole life on one side. That side is `steepness` percent as steep as the usual.
pub fn simulate(volcano: Volcano, steepness: Int) -> Side {
  claim result.volcano == volcano

  var columns = List.filled_by(column_count, i => {
    height = volcano.cone_height(i * column_meters * steepness / 100)
    Column(height - last_eruption * lava_per_step)
  })

  var side = Side { volcano, columns }
  for step in 1..volcano.age + 1 {
    // Each step changes the rock later than any before it did, which keeps its history in order.
    invariant was_shaped_before(side.columns, step)

    if step <= last_eruption { side.erupt(step) } else { side.weather_and_grow(step) }
  }

  side
}

// How low on the island its layers begin. If that's above its first shore, this is 0.
pub fn Side.deepest_base(self) -> Int {
  claim every column in @columns {
    every layer in column.layers { result <= layer.base }
  }

  var deepest = 0
  for column in @columns {
    if column.layers.first() is some(oldest) { deepest = min(deepest, oldest.base) }
  }

  deepest
}

fn Side.erupt(edit self, step: Int) {
  proved require step <= @volcano.age and was_shaped_before(@columns, step)
  claim was_shaped_before(@columns, step + 1)

  for edit column in @columns { column.reshape(step, column.top + lava_per_step) }
}

// This works from the open sea inward, as the waves do.
fn Side.weather_and_grow(edit self, step: Int) {
  require last_eruption < step <= @volcano.age
  proved require was_shaped_before(@columns, step)
  claim was_shaped_before(@columns, step + 1)

  waterline = @volcano.waterline(step)
  var shallows_crossed = 0, seaward_top = waterline
  for i in reverse 0..@columns.size {
    edit column = @columns[i]
    depth = waterline - column.top
    room = min(depth - low_tide, seaward_top + tallest_cliff - column.top)
    coral = min(room, coral_growth(depth, shallows_crossed, step))
    if depth <= 0 {
      column.reshape(step, column.top + depth / weathering)
    } else if coral > 0 {
      column.deposit(step, :coral, coral, waterline)
    } else if shallows_crossed > surf_reach / 2 {
      column.deposit(step, :sand, min(room, sand_fall(depth, step)), waterline)
    }

    if waterline - column.top < sunlit_depth { shallows_crossed += 1 }
    seaward_top = column.top
  }
}

// Coral needs light, surf and warm water, and each is a percentage here.
fn coral_growth(depth: Int, shallows_crossed: Int, step: Int) -> Int {
  if depth >= sunlit_depth or shallows_crossed >= surf_reach { return 0 }
  light = min(100, (sunlit_depth - depth) * 200 / sunlit_depth)
  surf = min(100, (surf_reach - shallows_crossed) * 25)
  most_coral_per_step * light / 100 * surf / 100 * warmth(step) / 100
}

// Sand is ground from the reef, so it stops when the coral does. Deep water traps more of it.
fn sand_fall(depth: Int, step: Int) -> Int {
  min(depth / 8, most_sand_per_step) * warmth(step) / 100
}
