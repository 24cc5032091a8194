// Where she chooses a side and a distance to drill at.
import icons { Icon }
import widgets/dialog
import ./cutaway_canvas { CutawayCanvas }
import ./stepper { Stepper }
import ./track { Track }

import ../cores/slice { slice_frame }
import ../cores/wording { name_of, water_words }
import ../cutaway/cells { cut, row_count }
import ../drilling
import ../geology/side { column_count, column_meters }
import ../geology/spot { Spot, degrees_per_side }
import ../helm
import ../words { compass_point }

pub view Rig(aim: Spot) {
  live bearing = "{aim.bearing()}° ({compass_point(F64(aim.bearing()))})"
  live ground = helm.surveys[aim.island].sides[aim.side][aim.column].ground

  <dialog.Dialog class="rig paper leaf" aria-label="Where to drill" on.close={drilling.stop_aiming()}>
    <header>
      <h2>"Where to drill"</h2>
      <button class="icon ghost" aria-label="Don't drill" on.click={drilling.stop_aiming()}>
        <Icon name={icons.x}/>
      </button>
    </header>
    <form on.submit={drilling.drill_at(aim)}>
      <Slice aim={aim}/>
      <div class="aim">
        <div>
          <h3>{name_of(aim)}</h3>
          <p>"{compass_point(F64(aim.bearing()))} side. {water_words(-@ground)}"</p>
        </div>
        <Stepper
          label="Bearing"
          less="Side before"
          more="Next side"
          chosen={aim.bearing()}
          last={360 - degrees_per_side}
          stride={degrees_per_side}
          words={@bearing}
          on.choose={drilling.aim_at(Spot { ..aim, side: value / degrees_per_side })}
        />
        <Stepper
          label="Distance from the middle"
          less="Nearer the middle"
          more="Further out"
          chosen={aim.distance()}
          last={(column_count - 1) * column_meters}
          stride={column_meters}
          words="{aim.distance().with_commas()} m"
          on.choose={drilling.aim_at(Spot { ..aim, column: value / column_meters })}
        />
        <button class="primary"><Icon name={icons.drill}/> "Drill"</button>
      </div>
    </form>
  </dialog.Dialog>
}

view Slice(aim: Spot) {
  // These don't go by the drill's distance, so a drag along the slice doesn't cut it again.
  live (island, side) = (aim.island, aim.side)
  live age = Int(helm.islands[@island].volcano.age)
  live frame = slice_frame(helm.islands[@island], @side)
  live cells = cut(helm.islands[@island], @frame, @age)

  live rock = aim.column_in(helm.islands[@island]).rock_at(@age)

  fn point(event: PointerEvent) {
    place = event.x / event.width * F64(@frame.place_count) + F64(@frame.first_place)
    drilling.aim_at(Spot { ..aim, column: place.to_int_clamped(0, column_count - 1) })
  }

  <Track class="slice" follows_finger={true} on.point={point(value)}>
    <CutawayCanvas
      id="slice"
      island={@island}
      frame={@frame}
      step={@age}
      cells={@cells}
      aria-label="A slice of the island, with the drill over {name_of(aim)}"
    />
    <div
      class="bit"
      style.left="{100.0 * (F64(aim.column - @frame.first_place) + 0.5) / F64(@frame.place_count)}%"
      style.height="{100.0 * F64(@frame.top - @rock) / F64(row_count * @frame.row_height)}%"
    ></div>
  </Track>
}
