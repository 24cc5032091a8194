// A canvas with a cutaway painted on it, for a find in the log or for the drill's slice.
import browser

import ../cutaway/cells { Fill, Frame }
import ../cutaway/painting { draw_cells, draw_pin, draw_scale }
import ../cutaway/picture { picture_height, picture_width }
import ../cutaway/pin { Pin }
import ../geology/chain { IslandNumber, volcanoes }
import ../graphics

// The canvas has this many pixels each way to a unit of the picture, to be sharp on a fine screen.
const pixels_per_unit = 2

// `cells` is the island cut by this frame at this step, and `pin` is for the same frame and step.
pub view CutawayCanvas(
  id: Literal,
  island: IslandNumber,
  frame: Frame,
  step: Int,
  cells: List<List<Fill>>,
  pin: Pin? = none,
  ...canvas,
) {
  task paint {
    restart on island, frame, step, graphics.restorations

    await next_draw()
    canvas = document.get_element_by_id(id)?.as<HTMLCanvasElement>() else return
    pen = canvas.get_context("2d") else return
    pen.set_transform(pixels_per_unit, 0, 0, pixels_per_unit, 0, 0)
    draw_cells(pen, cells, frame, step)
    draw_scale(pen, frame, volcanoes[island].sunk(step))
    if pin is some(marker) { draw_pin(pen, marker, step) }
  }

  <canvas
    id={id}
    width={picture_width * pixels_per_unit}
    height={picture_height * pixels_per_unit}
    role="img"
    ...
  ></canvas>
}
