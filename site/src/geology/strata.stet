// A column of rock, and the layers that pile up on it.
//
// Heights are whole centimeters, measured on the island itself. So a layer keeps its height for
// ever, and it's the waterline that climbs as the island sinks. Time is counted in steps from the
// volcano's birth.

pub const meter = 100

// Any deeper than this, there's too little light for coral.
pub const sunlit_depth = 50 * meter

pub type Material = coral | sand

// What one step added to a column, and where the waterline stood at the time.
pub data Layer { step: Int, material: Material, base: Int, top: Int, waterline: Int }

// The height of the bare volcano, from this step until its next change.
data Bedrock { step: Int, height: Int }

pub type Column {
  pub readonly layers: List<Layer>,
  pub readonly top: Int,
  first_height: Int,
  changes: List<Bedrock>,
}
  // Coral grew only under water, and no deeper than sunlight reaches.
  claim every layer in @layers {
    layer.base < layer.top <= layer.waterline
      and (layer.material != :coral or layer.waterline - layer.base <= 5000)
  }
  // Of any two layers, the younger lies wholly above the older.
  claim every upper in 0..@layers.size {
    every lower in 0..upper {
      @layers[lower].step < @layers[upper].step and @layers[lower].top <= @layers[upper].base
    }
  }
  // There are no gaps, and the youngest layer is the column's surface.
  claim every i in 1..@layers.size { @layers[i - 1].top == @layers[i].base }
  claim if @layers.last() is some(youngest) { youngest.top == @top }
  // The rock's changes are in order. The last came before any layer, and left it as it is now.
  claim every later in 0..@changes.size {
    every earlier in 0..later { @changes[earlier].step < @changes[later].step }
  }
  claim if @layers.first() is some(oldest) {
    every change in @changes { change.step < oldest.step }
  }
  claim (@changes.last()?.height else @first_height) == (@layers.first()?.base else @top)

// The rock last changed before this step.
pub spec fn Column.was_shaped_before(self, step: Int) -> Bool {
  every change in @changes { change.step < step }
}

pub fn Column.new(height: Int) -> Column {
  claim result.layers.is_empty() and result.top == height
  claim every step: Int { result.rock_at(step) == height }

  Column { layers: [], top: height, first_height: height, changes: [] }
}

// Lava raises bare rock, and rain wears it down. Rock that's buried stays as it is.
pub fn Column.reshape(edit self, step: Int, height: Int) {
  proved require @was_shaped_before(step)
  claim @layers == old @layers
  claim @top == if @layers.is_empty() { height } else { old @top }

  // The new height is remembered from this step on, and the past isn't rewritten.
  claim every moment: Int {
    @rock_at(moment)
      == if moment >= step and @layers.is_empty() { height } else { (old self).rock_at(moment) }
  }

  if not @layers.is_empty() or height == @top { return }
  @changes.push(Bedrock { step, height })
  @top = height
}

// Lays a new layer on top, unless it would break one of the column's rules.
pub fn Column.deposit(edit self, step: Int, material: Material, thickness: Int, waterline: Int) {
  proved require @was_shaped_before(step)
  spec depth = waterline - old @top
  spec is_allowed = 0 < thickness <= depth
    and (material == :sand or depth <= 5000)
    and every layer in old @layers { layer.step < step }
  claim if is_allowed {
    @top == old @top + thickness
      and @layers == old @layers + [Layer { step, material, base: old @top, top: @top, waterline }]
  } else {
    identical(self, old self)
  }

  claim every moment: Int { @rock_at(moment) == (old self).rock_at(moment) }

  if thickness <= 0 or @top + thickness > waterline { return }
  if material == :coral and waterline - @top > sunlit_depth { return }
  if @layers.last() is some(youngest) and youngest.step >= step { return }
  @layers.push(Layer { step, material, base: @top, top: @top + thickness, waterline })
  @top += thickness
}

// The height of the volcano's own rock at the end of a step.
pub fn Column.rock_at(self, step: Int) -> Int {
  // It's the height that the latest change up to then left, or else the first.
  claim result == (@changes.last_where(change => change.step <= step)?.height else @first_height)

  // Once it's buried, it's just where the layers begin. Bare rock ends up as the column's surface.
  claim if @layers.first() is some(oldest) and oldest.step <= step { result == oldest.base }
  claim if @layers.is_empty() and @was_shaped_before(step + 1) { result == @top }

  count = @changes.partition_point(change => change.step <= step)
  if count == 0 { @first_height } else { @changes[count - 1].height }
}

// The layer that was on top at the end of a step, or none if the rock was still bare.
pub fn Column.surface_at(self, step: Int) -> Layer? {
  claim if result is some(found) { @layers.has(found) and found.step <= step }
  claim every layer in @layers {
    if layer.step <= step { result is some(found) and layer.step <= found.step }
  }

  count = @layers.partition_point(layer => layer.step <= step)
  if count == 0 { none } else { @layers[count - 1] }
}
