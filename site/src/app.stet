import browser
import site
import ./geology/chain { volcanoes }
import ./geology/island { Island }
import ./scene/camera { Camera }
import ./scene/painter { Painter }
import ./voyage/pose { Pose }

const config = site.Config { wasm: ["site/src/scene/landscape"] }

fn paint(canvas: HTMLCanvasElement) {
  pen = canvas.get_context("2d") else return
  var painter = Painter()
  for i, volcano in volcanoes { painter.set_island(i, Island(volcano).today(), 256) }
  painter.paint(pen, Camera(Pose {}, 1280.0, 800.0))
}

view Page() {
  <canvas
    class="sea"
    width="1280"
    height="800"
    role="img"
    aria-label="The islands"
    on.mount={paint(element)}
  ></canvas>
}
