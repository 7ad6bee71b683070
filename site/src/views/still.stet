// A small picture of an egg, after one of its steps.
import browser
import ../art/camera { Camera, Coat, Framing }
import ../art/palette { palette_after }
import ../art/pattern { Pattern }
import ./canvas { show_pixels }

// Many pictures have the same framing, and a camera takes longer to make than to use.
var cameras = List<Frozen<Camera>>()

fn camera_for(framing: Framing) -> Frozen<Camera> {
  if @cameras.first_where(it => it.framing == framing) is some(camera) { return camera }
  camera = Frozen.of(Camera(framing))
  @cameras.push(camera)
  camera
}

// `height` is in the canvas's own pixels, and the style sheet should show it at half of that or
// less.
pub view Still(pattern: Frozen<Pattern>, step: Int, height: Int, label: Str) {
  var canvas: HTMLCanvasElement? = none

  task draw {
    restart on @canvas is none, pattern.design, step

    target = @canvas else return
    camera = camera_for(Framing { height, tilt: 0.2, row_count: pattern.surface.rows.size })
    coat = Coat { colors: palette_after(pattern, step) }
    show_pixels(target, camera.shoot(pattern.surface, coat, 0.0), camera.framing.width())
  }

  <canvas class="still" role="img" aria-label={label} on.mount={@canvas = element}></canvas>
}
