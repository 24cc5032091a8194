// The canvas that fills the window, and the loop that paints it.
import browser
import extra/gestures

import ../graphics
import ../helm
import ../scene/camera { Camera }
import ../scene/painter { Painter }

var size = Window.size()

pub live camera = Camera(helm.voyage.pose, F64(max(@size.0, 1)), F64(max(@size.1, 1)))

task follow_window {
  loop {
    await Window.wait_for(["resize"])
    @size = Window.size()
  }
}

fn animate(canvas: HTMLCanvasElement) {
  pen = canvas.get_context("2d", alpha: false) else return
  var painter = Painter(), clock = 0.0, restorations = graphics.restorations
  var last_frame = await Window.next_frame()
  loop {
    now = await Window.next_frame()

    // A hidden tab gets no frames, so a long gap counts as a short one.
    seconds = min(now - last_frame, 500.0) / 1000.0
    last_frame = now

    // For someone who has asked for less motion, the sea holds still and each move ends at once.
    is_calm = Window.matches_media("(prefers-reduced-motion: reduce)")
    helm.advance(if is_calm { 20.0 } else { seconds })
    if not is_calm { clock += seconds }

    if restorations != graphics.restorations {
      restorations = graphics.restorations
      painter.restore()
    }

    painter.show(helm.outlook, helm.islands, helm.voyage.course.island)
    painter.keep_pace(seconds)
    fit(canvas, pen)
    painter.paint(pen, @camera, clock)
  }
}

// Gives the canvas a pixel for each of the screen's, and lets the pen go on using the page's units.
fn fit(canvas: HTMLCanvasElement, pen: CanvasRenderingContext2D) {
  ratio = min(window.device_pixel_ratio, 2.0)
  width = (@camera.width * ratio).ceil().to_int_clamped(1, 16_000)
  height = (@camera.height * ratio).ceil().to_int_clamped(1, 16_000)
  if canvas.width != width { canvas.width = width }
  if canvas.height != height { canvas.height = height }
  pen.set_transform(ratio, 0, 0, ratio, 0, 0)
}

pub view Sea() {
  var pointers = gestures.Pointers.new()

  <canvas
    id="sea"
    class="sea"
    tabindex="-1"
    role="img"
    aria-label="{helm.islands[helm.nearest].volcano.name}, above and below the water"
    on.mount={await animate(element)}
    on.pointerdown={@pointers.press(event)}
    on.pointermove={if @pointers.move(event) is some(motion) { helm.drag(motion.dx, motion.dy) }}
    on.pointerup={@pointers.lift(event)}
    on.pointercancel={@pointers.cancel(event)}
    on.wheel={if not event.ctrl { helm.drag(-event.dx * 0.5, -event.dy * 0.5) }}
  ></canvas>
}
