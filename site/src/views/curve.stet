// The water over a core's spot at each moment, from today on the left back to the eruptions.
import ../cores/core { Core }
import ../cores/water_scale { WaterScale, scale_for, sunlit_percent, surface_percent }
import ../geology/strata { sunlit_depth }
import ../words { meters, moment }
import ./track { Track }

// The core has to have a moment. Each is one unit wide.
pub view Curve(core: Core, steps_ago: Int, on.choose: Int) {
  live count = core.water.size
  live scale = scale_for(core.water)
  live points = points_of(core.water, @scale)

  fn point(event: PointerEvent) {
    on.choose((event.x / event.width * F64(@count)).to_int_clamped(0, @count - 1))
  }

  <div class="curve">
    <div class="levels" aria-hidden="true">
      for (depth, label) in levels(@scale) key depth {
        <span style.top="{@scale.percent(depth)}%">{label}</span>
      }
    </div>
    <Track class="plot" follows_finger={true} on.point={point(value)}>
      <svg
        viewBox="0 0 {@count} 100"
        preserveAspectRatio="none"
        role="img"
        aria-label="The water over this spot at each moment"
      >
        <rect
          class="sunlit"
          y={surface_percent}
          width={@count}
          height={sunlit_percent - surface_percent}
        />
        <rect class="dark" y={sunlit_percent} width={@count} height={100.0 - sunlit_percent}/>

        // Where the ice ages crowd together, a thick line would hide the sunlit band.
        <polyline
          points={@points}
          style.stroke-width="clamp(0.3px, {160.0 / F64(@count)}cqw, 1.4px)"
        />
        <line class="surface" x2={@count} y1={surface_percent} y2={surface_percent}/>
        <line x2={@count} y1={sunlit_percent} y2={sunlit_percent}/>
      </svg>
      if core.record_at(steps_ago) is :entry(at) {
        entry = core.entries[at]
        <div
          class="span"
          style.left="{100.0 * F64(entry.youngest) / F64(@count)}%"
          style.width="{100.0 * F64(entry.oldest + 1 - entry.youngest) / F64(@count)}%"
        ></div>
        <div
          class="dot"
          style.left="{100.0 * (F64(steps_ago) + 0.5) / F64(@count)}%"
          style.top="{@scale.percent(core.water[steps_ago])}%"
        ></div>
      }
    </Track>
    <p class="ends"><span>{moment(0)}</span><span>{moment(@count - 1)}</span></p>
  </div>
}

fn levels(scale: WaterScale) -> List<(Int, Text)> {
  [
    (-scale.highest, "{meters(scale.highest)} up"),
    (0, "Surface"),
    (sunlit_depth / 2, "Sunlit"),
    (sunlit_depth, meters(sunlit_depth)),
    (scale.deepest, meters(scale.deepest)),
  ]
}

fn points_of(water: [Int], scale: WaterScale) -> Text {
  var points = ""
  for ago, depth in water { points.add("{ago}.5,{scale.percent(depth).round_to(2)} ") }
  points
}
