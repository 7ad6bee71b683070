import browser
import ./art/camera { Camera, Coat, Framing }
import ./art/palette { palette_after }
import ./art/pattern { Pattern }
import ./starters { Starter }
import ./views/canvas { show_pixels }

fn draw(canvas: HTMLCanvasElement, starter: Starter) {
  pattern = Pattern(starter.design(), 1200)
  camera = Camera(Framing { height: 780, tilt: 0.25, row_count: 1200 })
  coat = Coat { inside: palette_after(pattern, pattern.last_step()) }
  show_pixels(canvas, camera.shoot(pattern.surface, coat, 0.0), camera.framing.width())
}

view Page() {
  <main>
    for starter in Starter.all {
      <canvas
        role="img"
        aria-label={starter.title}
        style.height="390px"
        on.mount={draw(element, starter)}
      ></canvas>
    }
  </main>
}
