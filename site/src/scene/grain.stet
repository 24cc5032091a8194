// The randomness in the scenery, which is the same on every visit.
import extra/perlin
import ./blend { mix }

const side = 256

// A tile of noise that repeats for ever. Looking it up is far quicker than computing it.
pub type Grain { values: List<F32> }

pub fn Grain.new() -> Grain {
  noise = perlin.Noise { grid_spacing: 32.0, seed: 11, kind: :tiled(8), octaves: 4, gain: 0.55 }
  Grain {
    values: List.filled_by(side * side, i => F32(2.2 * noise.sample(F64(i % side), F64(i / side)))),
  }
}

// This is roughly from -1 to 1. The largest bumps are 32 apart, and the tile is 256 across.
pub fn Grain.at(self, x: F64, y: F64) -> F64 {
  left = x.floor().to_int_clamped(-1_000_000, 1_000_000)
  top = y.floor().to_int_clamped(-1_000_000, 1_000_000)
  across = x - F64(left)
  upper = mix(@value(left, top), @value(left + 1, top), across)
  lower = mix(@value(left, top + 1), @value(left + 1, top + 1), across)
  mix(upper, lower, y - F64(top))
}

fn Grain.value(self, x: Int, y: Int) -> F64 {
  F64(@values[(y & (side - 1)) * side + (x & (side - 1))])
}

// A number from 0 to 1 for one item of a crowd. Each `quality`, such as size or speed, gets its
// own.
pub fn scatter(item: Int, quality: Int) -> F64 {
  ((F64(item) * 12.9898 + F64(quality) * 78.233).sin() * 43758.5453).floor_mod(1.0)
}
