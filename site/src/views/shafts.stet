// Cores drawn upright and to scale, with a mark on the entry that's being read.
import ../cores/core { Core, layers_in }
import ../cores/depth_scale { DepthScale, extent_of, moment_at, scale_for }
import ../cores/wording { name_of }
import ../cutaway/cells { Fill }
import ../cutaway/shading { color_of }
import ../words { meters }
import ./track { Track }

// A layer gets a line along its top if it's this many percent of the scale, or more.
const thinnest_lined = 1.2

pub view Shafts(cores: List<Core>, steps_ago: Int, on.choose: Int) {
  live scale = scale_for(cores)

  <div class="shafts">
    <p>"Depth below today's sea"</p>
    <div class="well">
      <div class="axis" aria-hidden="true">
        for depth in @scale.ticks() {
          <span style.top="{@scale.percent(depth)}%">
            "{if depth < 0 { "−" } else { "" }}{meters(depth)}"
          </span>
        }
      </div>
      for i, core in cores key i {
        <Shaft core={core} scale={@scale} steps_ago={steps_ago} on.choose={on.choose(value)}/>
      }
    </div>
    if cores.size > 1 {
      <p class="names">
        for i, core in cores key i { <span>{name_of(core.spot)}</span> }
      </p>
    }
  </div>
}

view Shaft(core: Core, scale: DepthScale, steps_ago: Int, on.choose: Int) {
  fn point(event: PointerEvent) {
    on.choose(moment_at(core, scale.depth_at(event.y / event.height)))
  }

  <Track class="shaft" follows_finger={false} on.point={point(value)}>
    <Strata core={core} scale={scale}/>
    if core.record_at(steps_ago) is :entry(at) {
      (top, base) = extent_of(core, at)
      <div
        class="mark"
        style.top="{scale.percent(top)}%"
        style.height="{scale.percent(base) - scale.percent(top)}%"
      ></div>
    }
  </Track>
}

// Its units are centimeters of depth.
view Strata(core: Core, scale: DepthScale) {
  <svg
    viewBox="0 {scale.top} 1 {scale.bottom - scale.top}"
    preserveAspectRatio="none"
    role="img"
    aria-label="The core from {name_of(core.spot)}"
  >
    <Band fill={:air} top={scale.top} base={scale.bottom} today={core.age}/>
    <Band fill={:water} top={0} base={max(0, scale.bottom)} today={core.age}/>
    <Band fill={:rock} top={core.sea - core.rock} base={scale.bottom} today={core.age}/>
    for layer in layers_in(core.entries) key layer.step {
      (top, base) = (core.sea - layer.top, core.sea - layer.base)
      <Band fill={:layer(layer)} top={top} base={base} today={core.age}/>
      if scale.percent(base) - scale.percent(top) >= thinnest_lined {
        <line x1="0" x2="1" y1={top} y2={top}/>
      }
    }
  </svg>
}

view Band(fill: Fill, top: Int, base: Int, today: Int) {
  <rect
    class.layer={fill is :layer(_)}
    y={top}
    width="1"
    height={base - top}
    fill="{color_of(fill, today, false).for_markup()}"
  />
}
