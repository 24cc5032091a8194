// Winds back all the islands together, as far as the birth of the one that she's at. That shows how
// it once looked like the younger ones.
import icons { Icon }

import ../geology/chain { volcanoes }
import ../helm
import ../voyage/passage { stop_for }
import ../words { moment }

pub view Past() {
  live age = Int(volcanoes[helm.nearest].age)
  live label = if helm.replay_life.running { "Pause" } else { "Replay this island's life" }

  // A browser would round a moment between two stops to one of them, and then not move to that one.
  live step = if helm.steps_ago % helm.time_stride == 0 { helm.time_stride } else { 1 }

  <div class="past glass">
    <button
      class="icon"
      aria-label={@label}
      data-tip={@label}
      disabled={helm.is_sailing}
      on.click={if helm.replay_life.running { helm.replay_life.stop() } else { helm.replay_life() }}
    >
      <Icon name={if helm.replay_life.running { icons.pause } else { icons.history }}/>
    </button>
    <div>
      <p>"Its past" <strong>{moment(helm.steps_ago)}</strong></p>
      <input
        type="range"
        aria-label="This island's past"
        min="0"
        max={@age}
        step={@step}
        value={@age - helm.steps_ago}
        aria-valuetext={moment(helm.steps_ago)}
        disabled={helm.is_sailing}
        on.input={helm.look_back(stop_for(@age - value, helm.steps_ago, helm.time_stride))}
        on.keydown={if event.key is "ArrowLeft" | "ArrowRight" { event.stop_propagation() }}
      />
    </div>
  </div>
}
