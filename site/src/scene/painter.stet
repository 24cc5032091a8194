// Puts the whole view together, from the sky down to the deep.
import browser

import ../geology/chain { IslandNumber, island_count }
import ../geology/island { Island }
import ../voyage/outlook { Outlook }
import ./camera { Camera, swell }
import ./diorama { Diorama }
import ./pen { Pen }
import ./plate { Plate }
import ./raycast { Shot, whole_pixels }
import ./sky
import ./sprites { Sprites }
import ./terrain { GridSize }
import ./traveler
import ./water
import ./wildlife

const air_visibility = 130_000.0

// A still view of the terrain has up to this many pixels, however large the screen is.
const most_pixels = 3_500_000.0

// How many cells each way the island that she's bound for has, and how many the others have.
const fine_grid: GridSize = 704
const coarse_grid: GridSize = 224

type Era = today | past

pub unique type Painter {
  // Today's islands are kept while she's in the past, so coming back builds nothing again.
  today: Diorama,
  past: Diorama,
  era: Era = :today,
  sprites: Sprites,
  land: Plate,
  seabed: Plate,
  detail: F64 = 0.4,  // How sharp a moving view is, beside a still one.
}

pub fn Painter.new() -> Painter {
  sprites = Sprites()
  Painter {
    today: Diorama(),
    past: Diorama(),
    sprites,
    land: Plate(sprites),
    seabed: Plate(sprites),
  }
}

// Makes each island ready to paint as the outlook has it. `islands` is the whole chain.
pub fn Painter.show(edit self, outlook: Outlook, islands: [Island], bound_for: IslandNumber) {
  era: Era = if outlook.steps_ago > 0 { :past } else { :today }
  if era != @era { @forget_plates() }
  @era = era
  for number in 0..island_count {
    // A fine grid is slow to build, so that waits until the moment has stopped changing.
    is_fine = number == bound_for and not outlook.is_changing
    grid_size = if is_fine { fine_grid } else { coarse_grid }
    has_changed = match outlook.step_of(number) {
      some(step) => @diorama().build(number, islands[number], step, grid_size)
      none => @diorama().remove(number)
    }

    if has_changed { @forget_plates() }
  }
}

fn Painter.diorama(self) -> edit Diorama {
  if @era == :past { @past } else { @today }
}

// Makes all the pictures that it keeps over again.
pub fn Painter.restore(edit self) {
  @sprites.draw_sheet()
  @forget_plates()
}

fn Painter.forget_plates(edit self) {
  @land.forget()
  @seabed.forget()
}

// Trades detail for smoothness, by how long the last frame took.
pub fn Painter.keep_pace(edit self, seconds: F64) {
  if not @seabed.is_moving() { return }
  @detail = (@detail * if seconds > 0.03 { 0.92 } else { 1.005 }).clamp(0.24, 0.65)
}

// `clock` is in seconds, and drives the waves and all else that moves by itself.
pub fn Painter.paint(edit self, pen: Pen, camera: Camera, clock: F64) {
  if camera.immersion < 1.0 { @paint_above(pen, camera, clock) }
  @paint_below(pen, camera, clock)
  traveler.draw_canoe(pen, camera, clock)
  water.draw_waterline(pen, camera, clock)
}

fn Painter.paint_above(edit self, pen: Pen, camera: Camera, clock: F64) {
  sky.draw_sky(pen, camera, clock)
  sky.draw_open_sea(pen, camera, clock)
  for crater in @diorama().craters() { sky.draw_plume(pen, camera, crater, clock) }
  @land.draw(pen, shot_of(camera, false), @detail, @diorama().landscape)
}

fn Painter.paint_below(edit self, pen: Pen, camera: Camera, clock: F64) {
  pen.save()
  water.flood(pen, camera, clock)
  water.draw_ceiling(pen, camera, clock)
  @seabed.draw(pen, shot_of(camera, true), @detail, @diorama().landscape)
  water.draw_sunbeams(pen, camera, clock)
  wildlife.draw_wildlife(pen, camera, clock)
  traveler.draw_diver(pen, camera, clock)
  water.draw_specks(pen, camera, clock)
  pen.restore()
}

fn shot_of(camera: Camera, is_underwater: Bool) -> Shot {
  top = if is_underwater { max(0.0, camera.waterline - swell).floor() } else { 0.0 }
  bottom = if is_underwater { camera.height } else { camera.waterline + swell }
  sharpness = min(1.6, (most_pixels / (camera.width * camera.height)).sqrt())
  Shot {
    lens: if is_underwater { camera.below } else { camera.above },
    is_underwater,
    visibility: if is_underwater { camera.visibility } else { air_visibility },
    top,
    sharpness,
    columns: whole_pixels(camera.width * sharpness),
    rows: whole_pixels((bottom - top) * sharpness),
  }
}
