// Where a core's layers are drawn, on a scale of depth below today's sea.
import ../geology/strata { meter }
import ./core { Core, layers_in }

pub data DepthScale { top: Int, bottom: Int }

// One scale for them all, with a little of the sea above and of the volcano below.
pub fn scale_for(cores: [Core]) -> DepthScale {
  claim every core in cores {
    result.top < core.sea - core.ground and core.sea - core.rock < result.bottom
  }

  shallowest = cores.map(core => core.sea - core.ground).min() else panic("there's a core to draw")
  deepest = cores.map(core => core.sea - core.rock).max() else panic("there's a core to draw")
  margin = max((deepest - shallowest) / 16, 2 * meter)
  DepthScale { top: shallowest - margin, bottom: deepest + margin }
}

pub fn DepthScale.percent(self, depth: Int) -> F64 {
  100.0 * F64(depth - @top) / F64(@bottom - @top)
}

pub fn DepthScale.depth_at(self, share: F64) -> Int {
  @top + (share * F64(@bottom - @top)).to_int_clamped()
}

// A few round depths to label.
pub fn DepthScale.ticks(self) -> List<Int> {
  spacings = [1, 2, 5, 10, 20, 50, 100, 200, 500].map(meters => meters * meter)
  spacing = spacings.first_where(it => @bottom - @top <= 7 * it) else (1000 * meter)
  first = @top.ceil_div(spacing)
  List.filled_by(@bottom.floor_div(spacing) - first + 1, i => (first + i) * spacing)
}

// The depths of an entry's top and base. A gap has no thickness, and lies on whatever is older.
pub fn extent_of(core: Core, position: Int) -> (Int, Int) {
  if core.entries[position].content is :layer(layer) {
    return (core.sea - layer.top, core.sea - layer.base)
  }

  depth = core.sea - (layers_in(core.entries[position..]).first()?.top else core.rock)
  (depth, depth)
}

// When the layer at a depth was laid. Above the ground that's today, and in the rock it's the
// oldest moment that the core has.
pub fn moment_at(core: Core, depth: Int) -> Int {
  height = core.sea - depth
  if height >= core.ground { return 0 }
  entry = core.entries.first_where(it => it.content is :layer(layer) and layer.base <= height)
  entry?.youngest else max(0, core.water.size - 1)
}

expect DepthScale { top: -5100, bottom: 87_500 }.ticks() == [0, 20_000, 40_000, 60_000, 80_000]
expect DepthScale { top: -450, bottom: -50 }.ticks() == [-400, -300, -200, -100]
