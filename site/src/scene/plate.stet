// A picture of the terrain, which is kept between frames and only repainted when the view changes.
import browser
import ./grain { Grain }
import ./raycast { Shot, cast }
import ./terrain { Terrain }

pub type Plate { canvas: OffscreenCanvas, shot: Shot? = none }

pub fn Plate.new() -> Plate { Plate { canvas: OffscreenCanvas(1, 1) } }

pub fn Plate.forget(edit self) { @shot = none }

pub fn Plate.draw(
  edit self,
  pen: CanvasRenderingContext2D,
  shot: Shot,
  terrains: [Terrain],
  grain: Grain,
) {
  if @shot != shot {
    image = ImageData(shot.rows, shot.columns)
    image.data.update((edit pixels) => cast(edit pixels, shot, terrains, grain))
    @canvas.width = shot.rows
    @canvas.height = shot.columns
    (@canvas.get_context("2d") else return).put_image_data(image, 0, 0)
    @shot = shot
  }

  // The picture is stored on its side, so this swaps its axes back.
  pen.save()
  pen.transform(0, 1.0 / shot.sharpness, 1.0 / shot.sharpness, 0, 0, shot.top)
  pen.draw_image(@canvas, 0, 0)
  pen.restore()
}
