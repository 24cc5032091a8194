// Puts the whole view together, from the sky down to the deep.
import browser

import ../geology/island { Survey }
import ./camera { Camera, swell }
import ./landscape { Landscape, empty_landscape }
import ./pen { Pen }
import ./plate { Plate }
import ./raycast { Shot, whole_pixels }
import ./terrain { Side }

const air_visibility = 130_000.0

// A still view of the terrain has up to this many pixels, however large the screen is.
const most_pixels = 3_500_000.0

// Which moment of an island's life is in the landscape, and how finely.
data Built { step: Int, side: Side }

pub unique type Painter {
  landscape: Landscape,
  land: Plate,
  seabed: Plate,
  built: Map<Int, Built> = Map(),
  detail: F64 = 0.4,  // How sharp a moving view is, beside a still one.
}

pub fn Painter.new() -> Painter {
  Painter { landscape: empty_landscape(), land: Plate(), seabed: Plate() }
}

// Builds an island's ground, unless it's already there in enough detail.
pub fn Painter.show(edit self, island: Int, survey: Survey, is_close: Bool = false) {
  side: Side = if is_close { 704 } else { 224 }
  if @built.get(island) is some(built) and built.step == survey.step and built.side >= side {
    return
  }

  @built[island] = Built { step: survey.step, side }
  @landscape.set_island(island, survey, side)
  @land.forget()
  @seabed.forget()
}

// Trades detail for smoothness, by how long the last frame took.
pub fn Painter.keep_pace(edit self, seconds: F64) {
  if not @seabed.is_moving() { return }
  @detail = (@detail * if seconds > 0.03 { 0.95 } else { 1.005 }).clamp(0.26, 0.65)
}

pub fn Painter.paint(edit self, pen: Pen, camera: Camera) {
  pen.fill_style = "#bfe3f0"
  pen.fill_rect(0, 0, camera.width, camera.height)
  pen.fill_style = "#11689c"
  pen.fill_rect(0, camera.above.horizon, camera.width, camera.height * 2.0)
  @land.draw(pen, shot_of(camera, false), @detail, @landscape)
  @seabed.draw(pen, shot_of(camera, true), @detail, @landscape)
}

fn shot_of(camera: Camera, is_underwater: Bool) -> Shot {
  top = if is_underwater { max(0.0, camera.waterline - swell).floor() } else { 0.0 }
  bottom = if is_underwater { camera.height } else { camera.waterline + swell }
  sharpness = min(1.6, (most_pixels / (camera.width * camera.height)).sqrt())
  Shot {
    lens: if is_underwater { camera.below } else { camera.above },
    is_underwater,
    visibility: if is_underwater { camera.visibility } else { air_visibility },
    top,
    sharpness,
    columns: whole_pixels(camera.width * sharpness),
    rows: whole_pixels((bottom - top) * sharpness),
  }
}
