// Puts the whole view together, from the sky down to the deep.
import browser
import ./camera { Camera, swell }
import ./grain { Grain }
import ./pen { Pen }
import ./plate { Plate }
import ./raycast { Shot }
import ./terrain { Terrain }

const air_visibility = 62_000.0

pub type Painter { land: Plate, seabed: Plate }

pub fn Painter.new() -> Painter { Painter { land: Plate(), seabed: Plate() } }

pub fn Painter.paint(
  edit self,
  pen: Pen,
  camera: Camera,
  sharpness: F64,
  terrains: [Terrain],
  grain: Grain,
) {
  pen.fill_style = "#bfe3f0"
  pen.fill_rect(0, 0, camera.width, camera.height)
  pen.fill_style = "#11689c"
  pen.fill_rect(0, camera.above.horizon, camera.width, camera.height * 2.0)
  @land.draw(pen, shot_of(camera, false, sharpness), terrains, grain)
  @seabed.draw(pen, shot_of(camera, true, sharpness), terrains, grain)
}

fn shot_of(camera: Camera, is_underwater: Bool, sharpness: F64) -> Shot {
  top = if is_underwater { max(0.0, camera.waterline - swell).floor() } else { 0.0 }
  bottom = if is_underwater { camera.height } else { camera.waterline + swell }
  Shot {
    lens: if is_underwater { camera.below } else { camera.above },
    is_underwater,
    visibility: if is_underwater { camera.visibility } else { air_visibility },
    top,
    sharpness,
    columns: (camera.width * sharpness).ceil().to_int_clamped(1, 8192),
    rows: ((bottom - top) * sharpness).ceil().to_int_clamped(1, 8192),
  }
}
