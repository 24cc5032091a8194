import ../geology/chain { volcanoes }
import ../geology/island { Island, Survey }
import ../geology/relief { reach }
import ../geology/volcano { last_eruption }

// The land among some patches that are spread over an island, and are different at each moment.
fn land_of(survey: Survey, grain: Grain, count: Int) -> List<Patch> {
  relief = Relief(survey)
  patches = List.filled_by(count, i => {
    (angle, out) = (2.4 * F64(i + survey.step), 0.8 * reach * (F64(i) + 0.5) / F64(count))
    quiet = F64(survey.step - last_eruption)
    patch_at(relief, grain, out * angle.sin(), out * angle.cos(), F64(survey.step), quiet)
  })

  patches.filter(patch => patch.height() > 0.0)
}

// Plants are green and limestone is pale. Lava and its black sand are neither.
fn looks_like_reef(color: Color) -> Bool {
  color.green >= 180.0 or (color.green >= 105.0 and color.green > color.red)
}

test "at every moment, land looks like limestone or plants unless there's dry volcano in it" {
  set_time_limit(240s)
  island = Island(volcanoes[each(1..7)])
  grain = Grain()
  var checked = 0
  for step in 0..=island.volcano.age {
    survey = island.survey(step)
    has_dry_volcano =
      survey.sides.any(side => side.any(it => it.cover == :basalt and it.ground > 0))
    for patch in land_of(survey, grain, 200) {
      if has_dry_volcano and patch.ground.basalt > 0.0 { continue }
      expect looks_like_reef(patch.land_color(patch.height()))
      checked += 1
    }
  }

  expect checked > 100
}

test "bare volcano keeps its lava, its forest and its black sand" {
  (island, step, expected) =
    each((0, 30, "77.07 69.67 62.52"), (4, 31, "78.77 72.19 63.01"), (1, 60, "75.24 91.01 65.57"))
  land = land_of(Island(volcanoes[island]).survey(step), Grain(), 4000)
  colors = land.map(patch => patch.land_color(patch.height()))
  sums = [colors.sum(it => it.red), colors.sum(it => it.green), colors.sum(it => it.blue)]
  expect sums.map(sum => (sum / F64(land.size)).to_fixed(2)).join(" ") == expected
}
