// The volcanoes of the chain. Nothing here says what each one becomes, since that's simulated.
import ./island { Island }
import ./sea_level { steps_per_ice_age }
import ./volcano { Volcano }

pub const volcanoes: List<Volcano> = [
  Volcano { name: "Kindling", age: 30, peak: 1300, radius: 2900, settling: 600, pace: 120 },
  Volcano { name: "High Fern", age: 90, peak: 1750, radius: 4300, settling: 900, pace: 130 },
  Volcano { name: "Two Shores", age: 240, peak: 1600, radius: 4300, settling: 620, pace: 70 },
  Volcano { name: "Last Tooth", age: 430, peak: 1550, radius: 4400, settling: 640, pace: 85 },
  Volcano { name: "Garland", age: 650, peak: 1200, radius: 4900, settling: 520, pace: 100 },
  Volcano { name: "Little Halo", age: 920, peak: 1250, radius: 3800, settling: 450, pace: 110 },
  Volcano { name: "The Sleeper", age: 1340, peak: 1150, radius: 4100, settling: 400, pace: 95 },
]

pub const island_count = volcanoes.size

pub type IslandNumber = Int where 0 <= it < island_count

// Each island is older than the last, and no two sink at the same pace.
claim every later in 0..volcanoes.size {
  every earlier in 0..later {
    volcanoes[earlier].age < volcanoes[later].age
      and volcanoes[earlier].pace != volcanoes[later].pace
  }
}

// "Its past" moves a whole ice age at a time from an island's birth, and has to land on today.
claim every volcano in volcanoes { volcano.age % steps_per_ice_age == 0 }

pub fn simulate_chain() -> List<Island> { volcanoes.map(volcano => Island(volcano)) }
