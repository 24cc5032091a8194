// The randomness in the scenery, which is the same on every visit.
import extra/perlin

import ./pixel { between }

const tile_size = 256

// A tile of noise that repeats for ever. Looking it up is far quicker than computing it.
pub type Grain { values: List<u8> } where values.size == tile_size * tile_size

pub fn Grain.new() -> Grain {
  noise = perlin.Noise { grid_spacing: 32.0, seed: 11, kind: :tiled(8), octaves: 4, gain: 0.58 }
  values = List.filled_by(tile_size * tile_size, i => {
    u8(
      (128.0 + 250.0 * noise.sample(F64(i % tile_size), F64(i / tile_size))).to_int_clamped(0, 255)
    )
  })

  Grain { values }
}

// A tile of heaped stones, which are bright on top and dark in the cracks.
pub fn cobbles() -> Grain {
  var values = List.filled(tile_size * tile_size, u8(30))
  for stone in 0..2600 {
    radius = (3.0 + 11.0 * scatter(stone, 0).powi(5)).to_int_clamped(3, 14)
    (x, y) = (fixed(scatter(stone, 1)), fixed(scatter(stone, 2)))
    for down in -radius..=radius {
      for across in -radius..=radius {
        dome = 1.0 - F64(across * across + down * down) / F64(radius * radius)
        at = ((y + down) & (tile_size - 1)) * tile_size + ((x + across) & (tile_size - 1))
        values[at] =
          max(values[at], u8((dome.sqrt() * F64(115 + 10 * radius)).to_int_clamped(0, 255)))
      }
    }
  }

  Grain { values }
}

// This is from -1 to 1. The largest bumps are 32 apart, and the tile is 256 across.
pub inline fn Grain.at(self, x: F64, y: F64) -> F64 {
  F64(@at_fixed(fixed(x), fixed(y))) / 128.0 - 1.0
}

// The same as a byte, at a place that's given in 256ths.
pub inline fn Grain.at_fixed(self, x: Int, y: Int) -> u8 {
  (left, top) = (x >> 8, y >> 8)
  upper = between(@value(left, top), @value(left + 1, top), u8.wrap(x))
  lower = between(@value(left, top + 1), @value(left + 1, top + 1), u8.wrap(x))
  u8.wrap(between(upper, lower, u8.wrap(y)))
}

inline fn Grain.value(self, x: Int, y: Int) -> u64 {
  @values[(y & (tile_size - 1)) * tile_size + (x & (tile_size - 1))]
}

// A number in 256ths.
pub inline fn fixed(value: F64) -> Int {
  (value * 256.0).to_int_clamped(-1_000_000_000, 1_000_000_000)
}

// A number from 0 to 1 for one item of a crowd. Each `quality`, such as size or speed, gets its
// own.
pub fn scatter(item: Int, quality: Int) -> F64 {
  ((F64(item) * 12.9898 + F64(quality) * 78.233).sin() * 43758.5453).floor_mod(1.0)
}
