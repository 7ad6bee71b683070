// A small picture of an egg, after one of its steps.
import browser
import ../art/camera { Camera, Coat, Framing }
import ../art/palette { palette_after }
import ../art/pattern { Pattern }
import ../art/viewpoints { resting_tilt }
import ../canvas { show_halved }

// Many pictures have the same framing, and a camera takes longer to make than to use.
var cameras = List<Frozen<Camera>>()

fn camera_for(framing: Framing) -> Frozen<Camera> {
  if @cameras.first_where(it => it.framing == framing) is some(camera) { return camera }
  camera = Frozen.of(Camera(framing))
  @cameras.push(camera)
  camera
}

// `height` is the picture's on the page. It's taken at four times that, so that fine lines survive.
pub view Still(
  pattern: Frozen<Pattern>,
  step: Int,
  height: Int,
  label: Str,
  tilt: F64 = resting_tilt,
  turns: F64 = 0.0,
) {
  var canvas: HTMLCanvasElement? = none

  task draw {
    restart on @canvas is none, pattern.design, step, tilt, turns

    target = @canvas else return
    camera = camera_for(Framing { height: 4 * height, tilt, row_count: pattern.surface.rows.size })
    coat = Coat { colors: palette_after(pattern, step) }
    show_halved(target, camera.shoot(pattern.surface, coat, turns), camera.framing.width())
  }

  <canvas
    class="still"
    role="img"
    aria-label={label}
    style.height="{height}px"
    on.mount={@canvas = element}
  ></canvas>
}
