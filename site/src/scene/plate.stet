// A picture of the terrain, which is kept between frames. While the view moves it's a quick sketch.
// Once the view is still, a sharp one is made a strip at a time, so that no frame is held up.
import browser
import ./sprites { Sprites }

import ../graphics { kept_canvas }
import ./camera { Lens }
import ./landscape { Landscape }
import ./pen { Pen }
import ./raycast { Shot }

const pixels_per_strip = 110_000

pub type Plate {
  sprites: Sprites,
  sketch: OffscreenCanvas,
  sharp: OffscreenCanvas,
  shot: Shot? = none,
  sketch_sharpness: F64 = 1.0,
  sharp_columns: Int = 0,
}

pub fn Plate.new(sprites: Sprites) -> Plate {
  Plate { sprites, sketch: kept_canvas(1, 1), sharp: kept_canvas(1, 1) }
}

// Call this when the ground itself has changed, or the picture has been wiped.
pub fn Plate.forget(edit self) { @shot = none }

pub fn Plate.is_moving(self) -> Bool { @sharp_columns == 0 }

// A sketch has `detail` times as many pixels each way as the shot asks for.
pub fn Plate.draw(edit self, pen: Pen, shot: Shot, detail: F64, landscape: Landscape) {
  if @shot != shot {
    rough = shot.scaled(detail)
    resize(@sketch, rough)
    expose(@sketch, rough, 0, landscape)
    @add_growths(@sketch, rough, landscape)
    (@shot, @sketch_sharpness, @sharp_columns) = (some(shot), rough.sharpness, 0)
  } else if @sharp_columns < shot.columns {
    @add_strip(shot, landscape)
  }

  // The picture is stored on its side, so this swaps its axes back.
  is_sharp = @sharp_columns >= shot.columns
  scale = 1.0 / if is_sharp { shot.sharpness } else { @sketch_sharpness }
  pen.save()
  pen.transform(0, scale, scale, 0, 0, shot.top)
  pen.draw_image(if is_sharp { @sharp } else { @sketch }, 0, 0)
  pen.restore()
}

fn Plate.add_strip(edit self, shot: Shot, landscape: Landscape) {
  if @sharp_columns == 0 { resize(@sharp, shot) }
  lens = Lens { ..shot.lens, center: shot.lens.center - F64(@sharp_columns) / shot.sharpness }
  strip = Shot { ..shot, lens, columns: (pixels_per_strip / shot.rows).clamp(1, shot.columns) }
  expose(@sharp, strip, @sharp_columns, landscape)
  @sharp_columns += strip.columns
  if @sharp_columns >= shot.columns { @add_growths(@sharp, shot, landscape) }
}

fn Plate.add_growths(self, canvas: OffscreenCanvas, shot: Shot, landscape: Landscape) {
  brush = canvas.get_context("2d") else panic("a new canvas has a 2D context")
  brush.set_transform(0, shot.sharpness, shot.sharpness, 0, -shot.top * shot.sharpness, 0)
  for seen in landscape.growths(shot) { @sprites.stamp(brush, seen) }
}

fn resize(canvas: OffscreenCanvas, shot: Shot) {
  if canvas.width != shot.rows { canvas.width = shot.rows }
  if canvas.height != shot.columns { canvas.height = shot.columns }
}

fn expose(canvas: OffscreenCanvas, shot: Shot, first_column: Int, landscape: Landscape) {
  pen = canvas.get_context("2d") else panic("a new canvas has a 2D context")
  bytes = Uint8ClampedArray(Uint32Array(landscape.pixels(shot)).buffer)
  pen.put_image_data(ImageData(bytes, shot.rows), 0, first_column)
}
