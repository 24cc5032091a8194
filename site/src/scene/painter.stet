// Puts the whole view together, from the sky down to the deep.
import browser

import ../geology/island { Survey }
import ./camera { Camera, swell }
import ./landscape { Landscape, empty_landscape }
import ./pen { Pen }
import ./plate { Plate }
import ./raycast { Shot, whole_pixels }
import ./terrain { Side }

const air_visibility = 130_000.0

// A still view of the terrain has up to this many pixels, however large the screen is.
const most_pixels = 3_500_000.0

pub unique type Painter { landscape: Landscape, land: Plate, seabed: Plate }

pub fn Painter.new() -> Painter {
  Painter { landscape: empty_landscape(), land: Plate(), seabed: Plate() }
}

pub fn Painter.set_island(edit self, island: Int, survey: Survey, side: Side) {
  @landscape.set_island(island, survey, side)
  @land.forget()
  @seabed.forget()
}

pub fn Painter.paint(edit self, pen: Pen, camera: Camera) {
  pen.fill_style = "#bfe3f0"
  pen.fill_rect(0, 0, camera.width, camera.height)
  pen.fill_style = "#11689c"
  pen.fill_rect(0, camera.above.horizon, camera.width, camera.height * 2.0)
  @land.draw(pen, shot_of(camera, false), 0.4, @landscape)
  @seabed.draw(pen, shot_of(camera, true), 0.4, @landscape)
}

fn shot_of(camera: Camera, is_underwater: Bool) -> Shot {
  top = if is_underwater { max(0.0, camera.waterline - swell).floor() } else { 0.0 }
  bottom = if is_underwater { camera.height } else { camera.waterline + swell }
  sharpness = min(1.6, (most_pixels / (camera.width * camera.height)).sqrt())
  Shot {
    lens: if is_underwater { camera.below } else { camera.above },
    is_underwater,
    visibility: if is_underwater { camera.visibility } else { air_visibility },
    top,
    sharpness,
    columns: whole_pixels(camera.width * sharpness),
    rows: whole_pixels((bottom - top) * sharpness),
  }
}
