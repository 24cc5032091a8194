// What tells the traveler where she is, and the buttons that move her.
import icons { Icon }

import ../geology/chain { volcanoes }
import ../geology/stage { stage_of }
import ../helm
import ../voyage/passage { Order }
import ../words { compass_point, meters, years }

pub view Heading() {
  live stage = stage_of(helm.survey)
  live summit = helm.survey.summit()
  live volcano = volcanoes[helm.nearest]

  <header class="heading">
    <h1>"Sailing toward older islands"</h1>
    <h2>{@volcano.name}</h2>
    <p class="stage"><strong>{@stage.label}</strong>" · {years(helm.survey.step)} old"</p>
    <p class="story">{@stage.description}</p>
    <p class="figures">
      "Volcano's peak {meters(@summit)} {if @summit > 0 { "above" } else { "below" }} the sea"
      " · sunk {meters(@volcano.sunk(helm.survey.step))}"
    </p>
  </header>
}

pub view Helm() {
  live depth = helm.voyage.pose.depth.round().to_int_clamped()
  live compass = compass_point(helm.voyage.pose.bearing)

  <div class="helm glass" role="group" aria-label="Helm">
    <HelmButton order={:rise}><Icon name={icons.chevron_up}/></HelmButton>
    <HelmButton order={:surface}><Icon name={icons.arrow_up_to_line}/></HelmButton>
    <HelmButton order={:left}><Icon name={icons.chevron_left}/></HelmButton>
    <p class="position"><strong>"{@depth} m"</strong>" {@compass} side"</p>
    <HelmButton order={:right}><Icon name={icons.chevron_right}/></HelmButton>
    <HelmButton order={:dive}><Icon name={icons.chevron_down}/></HelmButton>
  </div>
}

pub view HelmButton(order: Order, children: view()) {
  <button
    class="icon order-{order.name}"
    aria-label={order.label}
    data-tip={order.label}
    disabled={not helm.can_obey(order)}
    on.click={helm.obey(order)}
  >
    children()
  </button>
}
