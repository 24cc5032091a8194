// Which moment of its own life each island is drawn at.
import ../geology/chain { IslandNumber, volcanoes }

// She's at the `nearest` island, which the heading shows `steps_ago`. While `is_changing`, the
// slider or a replay is still moving that moment.
pub data Outlook { nearest: IslandNumber, steps_ago: Int, is_changing: Bool }

// This is none for an island that isn't drawn.
pub fn Outlook.step_of(self, island: IslandNumber) -> Int? {
  spec age = Int(volcanoes[island].age)

  // No island is shown before it formed, or at another moment than the heading's.
  claim if result is some(step) { step >= 0 and age - step == @steps_ago }

  // One that had formed is only ever left out in the distance, while the moment is changing.
  claim if result is none { age < @steps_ago or (@is_changing and island != @nearest) }

  step = volcanoes[island].age - @steps_ago
  if step < 0 or (@is_changing and island != @nearest) { return none }
  step
}
