// A core says what happened at one spot in every moment since the eruptions ended.
//
// Its moments are counted in steps before today, so that two islands' cores can be compared.
import ../geology/island { Island }
import ../geology/spot { Spot }
import ../geology/strata { Column, Layer, Material, sunlit_depth }
import ../geology/volcano { Steps, last_eruption }

pub table Reason | label: Str {
  dry            | "Dry"
  too_deep       | "Too deep"
  sunlit         | "Sunlit, but nothing grew"
}

pub type Content = layer(Layer) | gap(Reason)

// Its first and last moments are both in it.
pub data Entry { youngest: Int, oldest: Int, content: Content }

pub type Core {
  pub readonly spot: Spot,
  pub readonly age: Int,
  pub readonly entries: List<Entry>,

  // The depth of the water at each moment, before that moment's layer. It's negative on dry ground.
  pub readonly water: List<Int>,

  // Where these stand today, as heights on the island.
  pub readonly sea: Int,
  pub readonly ground: Int,
  pub readonly rock: Int,
}
  claim @water.size == max(0, @age - 30) and accounts_for(@entries, @water.size)

// The entries run from today back through this many moments, and none is skipped or shared.
spec fn accounts_for(entries: [Entry], moments: Int) -> Bool {
  (entries.first()?.youngest else 0) == 0
    and (entries.last()?.oldest else -1) == moments - 1
    and (every entry in entries { 0 <= entry.youngest <= entry.oldest < moments })
    and (every i in 1..entries.size { entries[i].youngest == entries[i - 1].oldest + 1 })
    and every lower in 0..entries.size {
      every upper in 0..lower { entries[upper].oldest < entries[lower].youngest }
    }
}

// `islands` is the whole chain.
pub fn drill(islands: [Island], spot: Spot) -> Core {
  spec volcano = islands[spot.island].volcano
  spec drilled = islands[spot.island].sides[spot.side].columns[spot.column]
  claim result.spot == spot and result.age == volcano.age

  // It has just the layers that were simulated, youngest first.
  claim layers_in(result.entries) == drilled.layers.reversed()
  claim result.sea == volcano.sunk(volcano.age)
    and result.ground == drilled.top
    and result.rock == (drilled.layers.first()?.base else drilled.top)

  claim every ago, depth in result.water {
    is_ground_before(volcano.waterline(volcano.age - ago) - depth, drilled, volcano.age - ago)
  }

  // Each entry is true of every moment in it, and a new gap starts only when the reason changes.
  claim every entry in result.entries {
    every ago in entry.youngest..=entry.oldest {
      is_true_of(entry.content, drilled, volcano.age - ago, result.water[ago])
    }
  }

  claim every i in 1..result.entries.size {
    result.entries[i].content is :layer(_)
      or result.entries[i].content != result.entries[i - 1].content
  }

  island = islands[spot.island]
  column = spot.column_in(island)
  age = island.volcano.age
  water = List.filled_by(max(0, age - last_eruption), ago => {
    island.volcano.waterline(age - ago) - ground_before(column, age - ago)
  })

  entries = runs_of(moments_of(column, age, water))
  rock = column.rock_at(age)
  Core { spot, age, entries, water, sea: island.volcano.waterline(age), ground: column.top, rock }
}

// It's the top of the youngest layer from an earlier step, or else the rock as the cutaway has it.
spec fn is_ground_before(height: Int, column: Column, step: Int) -> Bool {
  if every layer in column.layers { layer.step >= step } {
    height == column.rock_at(step)
  } else {
    (any layer in column.layers { layer.step < step and layer.top == height })
      and every layer in column.layers { layer.step >= step or layer.top <= height }
  }
}

spec fn is_true_of(content: Content, column: Column, step: Int, depth: Int) -> Bool {
  match content {
    :layer(layer) =>
      column.layers.has(layer) and layer.step == step and layer.waterline - layer.base == depth
    :gap(reason) => (every layer in column.layers { layer.step != step })
      and (reason == :dry) == (depth < 0)
      and (reason == :too_deep) == (depth > 5000)
  }
}

fn ground_before(column: Column, step: Int) -> Int {
  claim is_ground_before(result, column, step)

  column.surface_at(step - 1)?.top else column.rock_at(step)
}

// What happened at each moment, from today back.
fn moments_of(column: Column, age: Steps, water: [Int]) -> List<Content> {
  proved require every layer in column.layers {
    0 <= age - layer.step < water.size and water[age - layer.step] == layer.waterline - layer.base
  }

  claim result.size == water.size and result.filter_map(layer_of) == column.layers.reversed()
  claim every ago, content in result { is_true_of(content, column, age - ago, water[ago]) }

  var moments = List<Content>(), left = column.layers.size
  for ago, depth in water {
    invariant moments.size == ago and 0 <= left <= column.layers.size
    invariant every i, layer in column.layers { (i < left) == (layer.step <= age - ago) }
    invariant moments.filter_map(layer_of) == column.layers[left..].reversed()

    if left > 0 and column.layers[left - 1].step == age - ago {
      left -= 1
      moments.push(:layer(column.layers[left]))
    } else {
      moments.push(:gap(reason_at(depth)))
    }
  }

  moments
}

fn reason_at(depth: Int) -> Reason {
  if depth < 0 { :dry } else if depth > sunlit_depth { :too_deep } else { :sunlit }
}

// Joins each run of moments that are empty for the same reason.
fn runs_of(moments: [Content]) -> List<Entry> {
  claim are_runs_of(result, moments) and layers_in(result) == moments.filter_map(layer_of)

  var entries = List<Entry>()
  for ago, content in moments {
    invariant layers_in(entries) == moments[..ago].filter_map(layer_of)

    if content is :gap(_) and entries.last()?.content == content {
      entries[entries.size - 1].oldest = ago
    } else {
      entries.push(Entry { youngest: ago, oldest: ago, content })
    }
  }

  entries
}

spec fn are_runs_of(entries: [Entry], moments: [Content]) -> Bool {
  accounts_for(entries, moments.size)
    and (every entry in entries {
      every ago in entry.youngest..=entry.oldest { moments[ago] == entry.content }
    })
    and every i in 1..entries.size {
      entries[i].content is :layer(_) or entries[i].content != entries[i - 1].content
    }
}

fn layer_of(content: Content) -> Layer? {
  if content is :layer(layer) { layer } else { none }
}

pub fn layers_in(entries: [Entry]) -> List<Layer> {
  entries.filter_map(entry => layer_of(entry.content))
}

pub fn Core.count(self, material: Material) -> Int {
  layers_in(@entries).count(layer => layer.material == material)
}

// What a core has to say of a moment. An entry is given by its position.
pub type Record = entry(Int) | erupting | unformed

pub fn Core.record_at(self, steps_ago: Size) -> Record {
  claim (result == :unformed) == (steps_ago > @age)
  claim (result == :erupting) == (0 <= @age - steps_ago <= 30)

  // Each moment since the eruptions is in just one entry, and this is it.
  claim if result is :entry(found) { 0 <= found < @entries.size }
  claim every i, entry in @entries {
    (result == :entry(i)) == (entry.youngest <= steps_ago <= entry.oldest)
  }

  if steps_ago > @age { return :unformed }
  if steps_ago >= @water.size { return :erupting }
  :entry(@entries.partition_point(entry => entry.oldest < steps_ago))
}
