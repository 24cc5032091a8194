import browser
import ./geology/chain { volcanoes }
import ./geology/island { Island }
import ./scene/camera { Camera }
import ./scene/grain { Grain }
import ./scene/painter { Painter }
import ./scene/terrain { Terrain }
import ./voyage/pose { Pose }

fn paint(canvas: HTMLCanvasElement) {
  pen = canvas.get_context("2d") else return
  grain = Grain()
  terrains = volcanoes.map(it => Terrain(Island(it).today(), grain, 512, F64(it.age)))
  var painter = Painter()
  painter.paint(pen, Camera(Pose {}, 1280.0, 800.0), 1.0, terrains, grain)
}

view Page() {
  <canvas
    class="sea"
    width="1280"
    height="800"
    role="img"
    aria-label="The islands"
    on.mount={paint(element)}
  ></canvas>
}
