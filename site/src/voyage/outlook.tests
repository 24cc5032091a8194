import ../geology/island { Island }
import ../geology/stage { stage_of }
import ../words { meters }

fn seen_from_garland(island: IslandNumber, steps_ago: Int) -> Text {
  outlook = Outlook { nearest: 4, steps_ago, is_changing: false }
  survey = Island(volcanoes[island]).survey(outlook.step_of(island) else return "Absent")
  "{stage_of(survey).label}, {meters(survey.summit())}"
}

test "Garland's neighbors are as they were, or absent" {
  expect [650, 450, 431, 430, 400].map(steps_ago => seen_from_garland(3, steps_ago))
    == ["Absent", "Absent", "Absent", "Active volcano, 250 m", "Active volcano, 1,550 m"]
  expect seen_from_garland(2, 400) == "Absent"
  expect [650, 2].map(steps_ago => seen_from_garland(5, steps_ago))
    == ["Barrier reef, 410 m", "Stranded reef, 309 m"]
}
