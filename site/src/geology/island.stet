// An island is a wheel of transects, and a survey is how it looked at one moment of its life.
import math { tau }
import ./sea_level { sea_level }
import ./strata { Column }
import ./transect { Transect, simulate }
import ./volcano { Volcano }

// The spokes run clockwise from north.
pub const spoke_count = 12

pub type Island { pub readonly volcano: Volcano, pub readonly spokes: List<Transect> }
  claim @spokes.size == spoke_count
  claim every spoke in @spokes { spoke.volcano == @volcano }

pub fn Island.new(volcano: Volcano) -> Island {
  spokes = List.filled_by(spoke_count, spoke => simulate(volcano, steepness(volcano, spoke)))
  Island { volcano, spokes }
}

// The brief's rule, said of the sinking and the ice ages, and not of the waterline that a layer
// recorded. No coral grew in the air, or more than 50 m down.
pub proof fn coral_grew_in_the_light(island: Island) {
  claim every spoke in island.spokes {
    every column in spoke.columns {
      every layer in column.layers {
        sea = island.volcano.sunk(layer.step) + sea_level(island.volcano.age - layer.step)
        layer.material != :coral or sea - 5000 <= layer.base < layer.top <= sea
      }
    }
  }
}

// No volcano is round, so each has lobes and bays of its own.
fn steepness(volcano: Volcano, spoke: Int) -> Int {
  angle = tau * F64(spoke) / F64(spoke_count)
  twist = F64(volcano.age + volcano.peak)
  lobes = 9.0 * (2.0 * angle + twist).sin() + 6.0 * (3.0 * angle + 1.7 * twist).sin()
  100 + lobes.to_int_clamped(-20, 20)
}

pub type Cover = basalt | living_coral | dead_coral | sand

// One column's surface and the volcano's rock beneath it, as heights above the sea.
pub data Sounding { ground: Int, rock: Int, cover: Cover }

pub data Survey { step: Int, spokes: List<List<Sounding>> }

pub fn Island.survey(self, step: Int) -> Survey {
  claim result.step == step and result.spokes.size == spoke_count
  claim every side, spoke in @spokes {
    result.spokes[side].size == spoke.columns.size and every i, column in spoke.columns {
      is_sounding_of(result.spokes[side][i], column, step, @volcano.waterline(step))
    }
  }

  // The ground is never under its own rock, and living coral is never dry or in the dark.
  claim every spoke in result.spokes {
    every it in spoke {
      it.rock <= it.ground and (it.cover != :living_coral or -5000 < it.ground <= 0)
    }
  }

  waterline = @volcano.waterline(step)
  spokes = @spokes.map(spoke => spoke.columns.map(column => sound(column, step, waterline)))
  Survey { step, spokes }
}

pub fn Island.today(self) -> Survey { @survey(@volcano.age) }

// The ground is the top of the youngest layer that had been laid by then, and is covered by what
// that's made of. Before any was laid, it's the bare rock.
pub spec fn is_sounding_of(sounding: Sounding, column: Column, step: Int, waterline: Int) -> Bool {
  is_bare = every layer in column.layers { layer.step > step }
  sounding.rock == column.rock_at(step) - waterline
    and (sounding.cover == :basalt) == is_bare
    and (not is_bare or sounding.ground == sounding.rock)
    and every layer in column.layers {
      is_youngest = layer.step <= step
        and every other in column.layers { not layer.step < other.step <= step }
      if is_youngest {
        sounding.ground == layer.top - waterline
          and (sounding.cover == :sand) == (layer.material == :sand)
          and (sounding.cover == :dead_coral) == (layer.material == :coral and layer.step < step)
      }
    }
}

fn sound(column: Column, step: Int, waterline: Int) -> Sounding {
  // Coral counts as living just when it grew in this very step.
  claim (result.cover == :living_coral)
    == any layer in column.layers { layer.step == step and layer.material == :coral }
  claim is_sounding_of(result, column, step, waterline)

  rock = column.rock_at(step) - waterline
  surface = column.surface_at(step) else return Sounding { ground: rock, rock, cover: :basalt }
  cover: Cover = match surface.material {
    :sand => :sand
    :coral if surface.step == step => :living_coral
    :coral => :dead_coral
  }

  Sounding { ground: surface.top - waterline, rock, cover }
}

// The height of the volcano's own summit, which may be drowned or buried.
pub fn Survey.summit(self) -> Int {
  claim every spoke in @spokes {
    every it in spoke { it.rock <= result }
  }

  claim if @spokes.any(spoke => not spoke.is_empty()) {
    any spoke in @spokes {
      any it in spoke { it.rock == result }
    }
  }

  @spokes.filter_map(spoke => spoke.map(sounding => sounding.rock).max()).max() else 0
}
