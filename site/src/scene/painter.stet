// Puts the whole view together, from the sky down to the deep.
import browser
import ./traveler
import ./wildlife
import ./sprites { Sprites }

import ../geology/island { Island, Survey }
import ./camera { Camera, Point, point_at, stretched, swell }
import ./sky
import ./water
import ../geology/stage { stage_of }
import ../geology/strata { meter }
import ./landscape { Landscape, empty_landscape }
import ./pen { Pen }
import ./plate { Plate }
import ./raycast { Shot, whole_pixels }
import ./terrain { GridSize }

const air_visibility = 130_000.0

// A still view of the terrain has up to this many pixels, however large the screen is.
const most_pixels = 3_500_000.0

// Which moment of an island's life is in the landscape, and how finely.
data Built { step: Int, grid_size: GridSize, crater: Point? }

// The islands that are drawn.
unique type Chain { landscape: Landscape, built: Map<Int, Built> = Map() }

// There's a chain for today and one for the past, so coming back builds nothing again.
pub unique type Painter {
  chain: Chain,
  other_chain: Chain,
  is_past: Bool = false,
  sprites: Sprites,
  land: Plate,
  seabed: Plate,
  detail: F64 = 0.4,  // How sharp a moving view is, beside a still one.
}

pub fn Painter.new() -> Painter {
  sprites = Sprites()
  Painter {
    chain: Chain { landscape: empty_landscape() },
    other_chain: Chain { landscape: empty_landscape() },
    sprites,
    land: Plate(sprites),
    seabed: Plate(sprites),
  }
}

pub fn Painter.turn_to(edit self, is_past: Bool = false) {
  if is_past == @is_past { return }
  swap(edit @chain, edit @other_chain)
  @is_past = is_past
  @forget_plates()
}

// Builds an island's ground as it was at a step, unless it's already there in enough detail.
pub fn Painter.show(edit self, number: Int, island: Island, step: Int, is_close: Bool = false) {
  grid_size: GridSize = if is_close { 704 } else { 224 }
  if @chain.built.get(number) is some(built)
      and built.step == step
      and built.grid_size >= grid_size {
    return
  }

  survey = island.survey(step)
  @chain.built[number] = Built { step, grid_size, crater: crater_of(number, survey) }
  @chain.landscape.set_island(number, survey, grid_size)
  @forget_plates()
}

// Takes away an island's ground, and its smoke.
pub fn Painter.leave_out(edit self, number: Int) {
  if @chain.built.swap_remove(number) is none { return }
  @chain.landscape.remove_island(number)
  @forget_plates()
}

// Makes all the pictures that it keeps over again.
pub fn Painter.restore(edit self) {
  @sprites.draw_sheet()
  @forget_plates()
}

fn Painter.forget_plates(edit self) {
  @land.forget()
  @seabed.forget()
}

// Trades detail for smoothness, by how long the last frame took.
pub fn Painter.keep_pace(edit self, seconds: F64) {
  if not @seabed.is_moving() { return }
  @detail = (@detail * if seconds > 0.03 { 0.92 } else { 1.005 }).clamp(0.24, 0.65)
}

// `clock` is in seconds, and drives the waves and all else that moves by itself.
pub fn Painter.paint(edit self, pen: Pen, camera: Camera, clock: F64) {
  if camera.immersion < 1.0 { @paint_above(pen, camera, clock) }
  @paint_below(pen, camera, clock)
  traveler.draw_canoe(pen, camera, clock)
  water.draw_waterline(pen, camera, clock)
}

fn Painter.paint_above(edit self, pen: Pen, camera: Camera, clock: F64) {
  sky.draw_sky(pen, camera, clock)
  sky.draw_open_sea(pen, camera, clock)
  for _, built in @chain.built {
    if built.crater is some(crater) { sky.draw_plume(pen, camera, crater, clock) }
  }

  @land.draw(pen, shot_of(camera, false), @detail, @chain.landscape)
}

fn Painter.paint_below(edit self, pen: Pen, camera: Camera, clock: F64) {
  pen.save()
  water.flood(pen, camera, clock)
  water.draw_ceiling(pen, camera, clock)
  @seabed.draw(pen, shot_of(camera, true), @detail, @chain.landscape)
  water.draw_sunbeams(pen, camera, clock)
  wildlife.draw_wildlife(pen, camera, clock)
  traveler.draw_diver(pen, camera, clock)
  water.draw_specks(pen, camera, clock)
  pen.restore()
}

// Where the smoke comes from, if the island is erupting into the air.
fn crater_of(island: Int, survey: Survey) -> Point? {
  if stage_of(survey) != :erupting or survey.summit() <= 0 { return none }
  point_at(F64(island), 0.0, 0.0, 0.76 * stretched(F64(survey.summit() / meter)))
}

fn shot_of(camera: Camera, is_underwater: Bool) -> Shot {
  top = if is_underwater { max(0.0, camera.waterline - swell).floor() } else { 0.0 }
  bottom = if is_underwater { camera.height } else { camera.waterline + swell }
  sharpness = min(1.6, (most_pixels / (camera.width * camera.height)).sqrt())
  Shot {
    lens: if is_underwater { camera.below } else { camera.above },
    is_underwater,
    visibility: if is_underwater { camera.visibility } else { air_visibility },
    top,
    sharpness,
    columns: whole_pixels(camera.width * sharpness),
    rows: whole_pixels((bottom - top) * sharpness),
  }
}
