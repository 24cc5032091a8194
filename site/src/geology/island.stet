// An island is its 12 sides, and a survey is how it looked at one moment of its life.
import math { tau }
import ./sea_level { sea_level }
import ./side { Side, simulate }
import ./strata { Column }
import ./volcano { Volcano }

// The sides run clockwise from north.
pub const side_count = 12

pub type Island { pub readonly volcano: Volcano, pub readonly sides: List<Side> }
  claim @sides.size == side_count
  claim every side in @sides { side.volcano == @volcano }

pub fn Island.new(volcano: Volcano) -> Island {
  sides = List.filled_by(side_count, side => simulate(volcano, steepness(volcano, side)))
  Island { volcano, sides }
}

// The brief's rule, said of the sinking and the ice ages, and not of the waterline that a layer
// recorded. No coral grew in the air, or more than 50 m down.
pub proof fn coral_grew_in_the_light(island: Island) {
  claim every side in island.sides {
    every column in side.columns {
      every layer in column.layers {
        sea = island.volcano.sunk(layer.step) + sea_level(island.volcano.age - layer.step)
        layer.material != :coral or sea - 5000 <= layer.base < layer.top <= sea
      }
    }
  }
}

// No volcano is round, so each has lobes and bays of its own.
fn steepness(volcano: Volcano, side: Int) -> Int {
  angle = tau * F64(side) / F64(side_count)
  twist = F64(volcano.age + volcano.peak)
  lobes = 9.0 * (2.0 * angle + twist).sin() + 6.0 * (3.0 * angle + 1.7 * twist).sin()
  100 + lobes.to_int_clamped(-20, 20)
}

pub type Cover = basalt | living_coral | dead_coral | sand

// One column's surface and the volcano's rock beneath it, as heights above the sea.
pub data Sounding { ground: Int, rock: Int, cover: Cover }

pub data Survey { step: Int, sides: List<List<Sounding>> }

pub fn Island.survey(self, step: Int) -> Survey {
  claim result.step == step and result.sides.size == side_count
  claim every number, side in @sides {
    result.sides[number].size == side.columns.size and every i, column in side.columns {
      is_sounding_of(result.sides[number][i], column, step, @volcano.waterline(step))
    }
  }

  // The ground is never under its own rock, and living coral is never dry or in the dark.
  claim every side in result.sides {
    every it in side {
      it.rock <= it.ground and (it.cover != :living_coral or -5000 < it.ground <= 0)
    }
  }

  waterline = @volcano.waterline(step)
  sides = @sides.map(side => side.columns.map(column => sound(column, step, waterline)))
  Survey { step, sides }
}

pub fn Island.today(self) -> Survey { @survey(@volcano.age) }

// The ground is the top of the youngest layer that had been laid by then, and is covered by what
// that's made of. Before any was laid, it's the bare rock.
pub spec fn is_sounding_of(sounding: Sounding, column: Column, step: Int, waterline: Int) -> Bool {
  is_bare = every layer in column.layers { layer.step > step }
  sounding.rock == column.rock_at(step) - waterline
    and (sounding.cover == :basalt) == is_bare
    and (not is_bare or sounding.ground == sounding.rock)
    and every layer in column.layers {
      is_youngest = layer.step <= step
        and every other in column.layers { not layer.step < other.step <= step }
      if is_youngest {
        sounding.ground == layer.top - waterline
          and (sounding.cover == :sand) == (layer.material == :sand)
          and (sounding.cover == :dead_coral) == (layer.material == :coral and layer.step < step)
      }
    }
}

fn sound(column: Column, step: Int, waterline: Int) -> Sounding {
  // Coral counts as living just when it grew in this very step.
  claim (result.cover == :living_coral)
    == any layer in column.layers { layer.step == step and layer.material == :coral }
  claim is_sounding_of(result, column, step, waterline)

  rock = column.rock_at(step) - waterline
  surface = column.surface_at(step) else return Sounding { ground: rock, rock, cover: :basalt }
  cover: Cover = match surface.material {
    :sand => :sand
    :coral if surface.step == step => :living_coral
    :coral => :dead_coral
  }

  Sounding { ground: surface.top - waterline, rock, cover }
}

// The height of the volcano's own summit, which may be drowned or buried.
pub fn Survey.summit(self) -> Int {
  claim every side in @sides {
    every it in side { it.rock <= result }
  }

  claim if @sides.any(side => not side.is_empty()) {
    any side in @sides {
      any it in side { it.rock == result }
    }
  }

  @sides.filter_map(side => side.map(sounding => sounding.rock).max()).max() else 0
}
