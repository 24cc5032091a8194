// A find's cutaway, which can be wound back to any moment of the island's life.
import icons { Icon }
import widgets/tabs
import ./cutaway_canvas { CutawayCanvas }
import ./key { Key }

import ../cutaway/cells { Zoom, cut, frame_for, replay_steps }
import ../cutaway/picture { picture_height, picture_width }
import ../cutaway/pin { pin_for }
import ../cutaway/reading { Reading, by_keys, by_pointer, describe }
import ../cutaway/shading { shading_note }
import ../geology/chain { volcanoes }
import ../geology/sea_level { sea_level }
import ../geology/spot { Spot }
import ../geology/stage { stage_of }
import ../helm
import ../words { meters, moment }

pub view Cutaway(spot: Spot) {
  var step = Int(volcanoes[spot.island].age)
  var zoom = Zoom.whole

  live stage = stage_of(helm.islands[spot.island].survey(@step))

  <div class="views">
    <tabs.Tabs
      id="zoom"
      aria-label="Cutaway"
      items={Zoom.all}
      selected={@zoom}
      on.select={@zoom = value}
    >
      view label(choice) { {choice.label} }
    </tabs.Tabs>
    <p class="moment">{caption(volcanoes[spot.island].age - @step, @stage.label)}</p>
  </div>
  <Picture spot={spot} zoom={@zoom} step={@step}/>
  <Replay spot={spot} step={@step} on.choose={@step = value}/>
}

fn caption(steps_ago: Int, stage: Str) -> Text {
  sea = if sea_level(steps_ago) == 0 { "" } else { " · sea {meters(sea_level(steps_ago))} lower" }
  "{moment(steps_ago)} · {stage}{sea}"
}

// The picture with its key, and what she reads in it by the pointer or the keys.
view Picture(spot: Spot, zoom: Zoom, step: Int) {
  var reading: Reading? = none

  live volcano = volcanoes[spot.island]
  live frame = frame_for(spot, helm.islands[spot.island], zoom, step)
  live cells = cut(helm.islands[spot.island], @frame, step)
  live pin = pin_for(spot, helm.islands[spot.island], @frame, step)

  fn point(event: PointerEvent) {
    @reading = by_pointer(@pin, event.x / event.width, event.y / event.height)
  }

  // A mouse takes only its own reading with it, and a finger that's lifted leaves its own there.
  fn leave(event: PointerEvent) {
    if @reading?.source == :pointer and not event.touch { @reading = none }
  }

  fn press(event: KeyEvent) {
    (right, down) = cells_moved_by(event) else return
    event.prevent_default()
    @reading = by_keys(@reading, @pin, @frame, right, down)
  }

  <tabs.Panel id="zoom" class="panel" on.keydown={press(event)}>
    <CutawayCanvas
      id="cutaway"
      island={spot.island}
      frame={@frame}
      step={step}
      cells={@cells}
      pin={@pin}
      aria-label="A cutaway of {@volcano.name}"
      on.pointerdown={point(event)}
      on.pointermove={point(event)}
      on.pointerleave={leave(event)}
    />
    if @reading is some(reading) {
      (x, y) = reading.point(@pin)
      <div
        class="probe"
        style.left="{x * 100.0 / picture_width}%"
        style.top="{y * 100.0 / picture_height}%"
      ></div>
    }
  </tabs.Panel>
  <Key note={shading_note(@frame)}/>
  <p class="reading" role="status">
    if @reading is some(reading) {
      {describe(reading.fill(@pin, @frame, @cells), step, @volcano.age)}
    } else {
      "Point at a layer to date it, or use the arrow keys on the picture."
    }
  </p>
}

// How far right and down a key goes, or none if it isn't one of the picture's.
fn cells_moved_by(event: KeyEvent) -> (Int, Int)? {
  if event.alt or event.ctrl or event.meta { return none }
  stride = if event.shift { 10 } else { 1 }
  match event.key {
    "ArrowLeft" => (-stride, 0)
    "ArrowRight" => (stride, 0)
    "ArrowUp" => (0, -stride)
    "ArrowDown" => (0, stride)
    else => none
  }
}

// The button and the slider that choose the moment.
view Replay(spot: Spot, step: Int, on.choose: Int) {
  live age = volcanoes[spot.island].age

  action replay() {
    restart if running

    for next in replay_steps(spot, helm.islands[spot.island]) {
      on.choose(next)
      await sleep(130ms)
    }
  }

  <div class="replay">
    <button class="primary" on.click={if replay.running { replay.stop() } else { replay() }}>
      if replay.running {
        <Icon name={icons.square}/> "Stop"
      } else {
        <Icon name={icons.play}/> "Watch it form"
      }
    </button>
    <input
      type="range"
      aria-label="Time in the cutaway"
      min="0"
      max={@age}
      value={step}
      aria-valuetext={moment(@age - step)}
      on.input={
        replay.stop()
        on.choose(value)
      }
    />
  </div>
}
