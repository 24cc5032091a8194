// The cores that the log keeps. Only their spots are saved, since a spot has just one core.
import json { Json }

import ../geology/spot { Spot }

pub const most_cores = 12

pub type Rack { pub readonly spots: List<Spot> }
  claim @spots.size <= 12
  // allow(slow-guard): the claim above keeps it to 12 spots.
  claim every later in 0..@spots.size {
    every earlier in 0..later { @spots[earlier] != @spots[later] }
  }

pub Rack is Json

pub fn Rack.new() -> Rack {
  claim result.spots.is_empty()

  Rack { spots: [] }
}

// Returns false if there's no room for it.
pub fn Rack.keep(edit self, spot: Spot) -> Bool {
  claim result == (old @spots.has(spot) or old @spots.size < 12)

  // A new core comes last, and never pushes out one that she has.
  claim @spots == if result and not old @spots.has(spot) { old @spots + [spot] } else { old @spots }

  if @spots.has(spot) { return true }
  if @spots.size >= most_cores { return false }
  @spots.push(spot)
  true
}

pub fn Rack.discard(edit self, spot: Spot) {
  claim @spots == (old @spots).filter(other => other != spot)

  @spots.retain(other => other != spot)
}

data Unchecked is Json { spots: List<json.RawJson> }

// Each core is read by itself, so that one that's damaged doesn't take the rest with it.
pub fn read_rack(text: Str) -> Rack? {
  var rack = Rack()
  for saved in (try json.try_decode<Unchecked>(text)).spots {
    if json.try_decode<Spot>(saved.text()) is some(spot) { _ = rack.keep(spot) }
  }

  rack
}
