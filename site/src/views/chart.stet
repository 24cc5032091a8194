// The whole chain in profile, with a button to sail to each island.
import icons { Icon }

import ../geology/chain { island_count, volcanoes }
import ../geology/island { Survey, side_count }
import ../geology/strata { meter }
import ../helm
import ./instruments { HelmButton }

pub view Chart() {
  live progress = (helm.voyage.pose.along + 0.5) * 100.0 / F64(island_count)

  <nav class="chart glass" aria-label="The chain, from youngest to oldest">
    <HelmButton order={:sail_back}><Icon name={icons.arrow_left}/></HelmButton>
    <div class="islands">
      for island, volcano in volcanoes key island {
        <button
          aria-label="Sail to {volcano.name}"
          aria-current={if island == helm.voyage.course.island { "location" } else { "false" }}
          on.click={helm.sail_to(island)}
        >
          <Silhouette survey={helm.surveys[island]}/>
          <span>{volcano.name}</span>
        </button>
      }
      <div class="canoe" style.left="{@progress}%"></div>
    </div>
    <button class="sunny" disabled={not helm.can_obey(:sail_on)} on.click={helm.obey(:sail_on)}>
      "Sail on" <Icon name={icons.sailboat}/>
    </button>
  </nav>
}

view Silhouette(survey: Survey) {
  <svg viewBox="28 -56 200 90" preserveAspectRatio="none" aria-hidden="true">
    <polygon class="sunken" points={outline(survey, floor: 34.0)}/>
    <polygon class="land" points={outline(survey, floor: 0.0)}/>
  </svg>
}

// The island from north to south, down to `floor`. Its shallows are deepened so that lagoons show.
fn outline(survey: Survey, floor: F64) -> Text {
  var points = ""
  for x, sounding in survey.sides[0].reversed() + survey.sides[side_count / 2] {
    depth = F64(-sounding.ground) / F64(meter)
    points.add("{x},{min(depth / 25.0 + (depth / 6.0).clamp(0.0, 7.0), floor).round_to(1)} ")
  }

  "0,{floor} {points}256,{floor}"
}
