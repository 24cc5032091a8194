// The animals that swim past. Each lives at its own depth, so they change as she dives.
import browser

import ../blend { ramp }
import ./camera { Camera, stretched }
import ./grain { scatter }
import ./pen { Pen, fill_shape, stroke_shape }
import ./water { wrap }

type Animal = fish | manta | whale | jellyfish

data School { animal: Animal, count: Int, depth: F64, size: F64, speed: F64, color: Str }

const schools = [
  School { animal: :whale, count: 1, depth: 70.0, size: 1.1, speed: -13.0, color: "#062c5290" },
  School { animal: :manta, count: 1, depth: 34.0, size: 0.9, speed: 21.0, color: "#07365ab0" },
  School { animal: :fish, count: 38, depth: 20.0, size: 0.5, speed: -27.0, color: "#c4eef5a0" },
  School { animal: :fish, count: 13, depth: 9.0, size: 0.75, speed: 19.0, color: "#ffd75ee0" },
  School { animal: :fish, count: 24, depth: 190.0, size: 0.8, speed: 24.0, color: "#062848a0" },
  School { animal: :jellyfish, count: 5, depth: 340.0, size: 0.9, speed: -6.0, color: "#cfc2ff60" },
  School { animal: :fish, count: 30, depth: 520.0, size: 0.35, speed: 12.0, color: "#8dfff0a0" },
  School { animal: :jellyfish, count: 4, depth: 760.0, size: 1.2, speed: 5.0, color: "#ff9ec060" },
  School { animal: :whale, count: 1, depth: 960.0, size: 2.2, speed: 16.0, color: "#010c20b0" },
]

pub fn draw_wildlife(pen: Pen, camera: Camera, clock: F64) {
  for number, school in schools {
    // Nothing from the deep follows her up to the reef, or into a lagoon.
    is_deep = school.depth > 50.0
    pen.global_alpha = if is_deep {
      1.0 - camera.immersion * ramp(camera.pose.depth, 60.0, 25.0)
    } else {
      1.0
    }

    start = scatter(number, 8) * 3000.0 - camera.travel() * 0.7
    x = wrap(start + school.speed * clock, camera.width, 330.0)
    y = camera.below.horizon + 30.0 + (camera.below.eye.height - stretched(-school.depth)) * 0.8
    if y < -200.0 or y > camera.height + 200.0 { continue }
    for member in 0..school.count {
      beat = clock + 20.0 * scatter(member, number)
      around = 6.3 * scatter(member, 1)
      out = scatter(member, 2).sqrt() * if school.animal == :jellyfish { 2.2 } else { 1.0 }
      pen.save()
      pen.translate(
        x + 120.0 * out * around.cos() + 9.0 * (beat * 0.7).sin(),
        y + 34.0 * out * around.sin() + 5.0 * beat.sin(),
      )
      pen.scale(school.size * camera.zoom() * school.speed.sign(), school.size * camera.zoom())
      draw_animal(pen, school, beat)
      pen.restore()
    }
  }

  pen.global_alpha = 1
}

fn draw_animal(pen: Pen, school: School, beat: F64) {
  sway = (beat * 1.3).sin()
  match school.animal {
    :fish => {
      pen.rotate(0.1 * (beat * 4.0).sin())
      fill_shape(pen, school.color, "M12 0 Q3 -9 -8 -1 L-14 -5 L-12 0 L-14 5 L-8 1 Q3 9 12 0")
    }
    :manta => fill_shape(
      pen,
      school.color,
      "M34 -4 L24 -5 Q10 -10 -8 {-22.0 - 12.0 * sway} Q-6 -8 -20 -2 L-66 1 L-20 2 Q-8 8 -14 {22.0 - 12.0 * sway} Q10 12 24 5 L34 4 L27 0",
    )
    :whale => fill_shape(
      pen,
      school.color,
      "M100 0 Q84 -20 20 -22 Q-10 -22 -30 -17 L-42 -22 L-43 -14 Q-70 -6 -92 {5.0 * sway - 3.0} l-26 -11 l8 14 l-10 12 l28 -9 Q-40 22 22 23 Q14 40 {4.0 * sway - 4.0} 56 Q30 44 42 22 Q88 18 100 0",
    )
    :jellyfish => {
      pen.scale(1.0 + 0.1 * sway, 1.0 - 0.08 * sway)
      fill_shape(pen, school.color, "M-18 0 C-18 -26 18 -26 18 0 Q0 7 -18 0")
      for root in [-11, -4, 4, 11] {
        stroke_shape(pen, school.color, 1.2, "M{root} 0 q{6.0 * sway} 16 0 28 t-3 28")
      }
    }
  }
}
