// A find's cutaway, which can be wound back to any moment of the island's life.
import icons { Icon }
import widgets/tabs
import ./cutaway_canvas { CutawayCanvas }
import ./key { Key }

import ../cutaway/cells { Fill, Zoom, cut, frame_for, replay_steps }
import ../cutaway/ink { ink_of }
import ../cutaway/picture { picture_height, picture_width }
import ../cutaway/pin { pin_for }
import ../cutaway/probe { Probe }
import ../cutaway/shading { shading_note }
import ../geology/chain { volcanoes }
import ../geology/sea_level { sea_level }
import ../geology/spot { Spot }
import ../geology/stage { stage_of }
import ../helm
import ../words { ago, meters, moment }

// What she's reading. The pin moves with the moment and the view, and a cell's place holds still.
type Probed = pin | cell(Probe)

pub view Cutaway(spot: Spot) {
  var step = Int(volcanoes[spot.island].age)
  var zoom = Zoom.whole
  var probed: Probed? = none

  // A pointer that leaves takes only its own reading with it, and not one from the keys.
  var is_pointed_at = false

  live volcano = volcanoes[spot.island]
  live frame = frame_for(spot, helm.islands[spot.island], @zoom, @step)
  live cells = cut(helm.islands[spot.island], @frame, @step)
  live survey = helm.islands[spot.island].survey(@step)
  live pin = pin_for(spot, helm.islands[spot.island], @frame, @step)

  action replay() {
    restart if running

    for next in replay_steps(spot, helm.islands[spot.island]) {
      @step = next
      await sleep(130ms)
    }
  }

  fn point(event: PointerEvent) {
    (right, down) = (event.x / event.width, event.y / event.height)
    is_on_pin = @pin.covers(right * picture_width, down * picture_height)
    @probed = if is_on_pin { :pin } else { :cell(Probe.at_shares(right, down)) }
    @is_pointed_at = true
  }

  // The first press reads the find itself.
  fn press(event: KeyEvent) {
    if event.alt or event.ctrl or event.meta { return }
    stride = if event.shift { 10 } else { 1 }
    (right, down) = match event.key {
      "ArrowLeft" => (-stride, 0)
      "ArrowRight" => (stride, 0)
      "ArrowUp" => (0, -stride)
      "ArrowDown" => (0, stride)
      else => return
    }

    event.prevent_default()
    @is_pointed_at = false
    @probed = match @probed {
      none => :pin
      some(:pin) => :cell(@pin.foot.moved(@frame, right, down))
      some(:cell(probe)) => :cell(probe.moved(@frame, right, down))
    }
  }

  <div class="views">
    <tabs.Tabs
      id="zoom"
      aria-label="Cutaway"
      items={Zoom.all}
      selected={@zoom}
      on.select={@zoom = value}
    >
      view label(choice) { {choice.label} }
    </tabs.Tabs>
    <p class="moment">{caption(@volcano.age - @step, stage_of(@survey).label)}</p>
  </div>
  <tabs.Panel id="zoom" class="panel" on.keydown={press(event)}>
    <CutawayCanvas
      id="cutaway"
      island={spot.island}
      frame={@frame}
      step={@step}
      cells={@cells}
      pin={@pin}
      aria-label="A cutaway of {@volcano.name}"
      on.pointerdown={point(event)}
      on.pointermove={point(event)}
      on.pointerleave={if @is_pointed_at and not event.touch { @probed = none }}
    />
    if @probed is some(probed) {
      (x, y) = if probed is :cell(probe) { probe.middle() } else { @pin.head() }
      <div
        class="probe"
        style.left="{x * 100.0 / picture_width}%"
        style.top="{y * 100.0 / picture_height}%"
      ></div>
    }
  </tabs.Panel>
  <Key note={shading_note(@frame)}/>
  <p class="reading" role="status">
    if @probed is some(probed) {
      fill = if probed is :cell(probe) {
        @cells[probe.across(@frame)][probe.row]
      } else {
        @pin.fill
      }
      {describe(fill, @step, @volcano.age)}
    } else {
      "Point at a layer to date it, or use the arrow keys on the picture."
    }
  </p>
  <div class="replay">
    <button class="primary" on.click={if replay.running { replay.stop() } else { replay() }}>
      if replay.running {
        <Icon name={icons.square}/> "Stop"
      } else {
        <Icon name={icons.play}/> "Watch it form"
      }
    </button>
    <input
      type="range"
      aria-label="Time in the cutaway"
      min="0"
      max={@volcano.age}
      value={@step}
      aria-valuetext={moment(@volcano.age - @step)}
      on.input={
        replay.stop()
        @step = value
      }
    />
  </div>
}

fn caption(steps_ago: Int, stage: Str) -> Text {
  sea = if sea_level(steps_ago) == 0 { "" } else { " · sea {meters(sea_level(steps_ago))} lower" }
  "{moment(steps_ago)} · {stage}{sea}"
}

fn describe(fill: Fill, step: Int, today: Int) -> Text {
  match fill {
    :air => "Air"
    :water => "Sea"
    :rock => "Volcanic rock"
    :layer(layer) => {
      depth = meters(layer.waterline - layer.base)
      "{ink_of(layer, step).label}, laid {ago(today - layer.step)} under {depth} of water"
    }
  }
}
