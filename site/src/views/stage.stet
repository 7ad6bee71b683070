// The large egg, which turns by itself and can be turned by hand.
import browser
import icons { Icon }
import extra/gestures
import ../art/camera { Camera, Coat, Framing }
import ../art/coats { during, spotlit }
import ../art/pointing { fill_under }
import ../state/player
import ../state/bench
import ../rules/design { Design }
import ../state/studio
import ../state/turntable
import ../canvas { show_pixels }
import ./timeline { Timeline }

// The canvas has two pixels for each of the page's, which smooths its lines.
const most_pixels_tall = 1200

// Everything that a frame depends on.
data Shot { design: Design, framing: Framing, coat: Coat, turns: F64 }

live coat = if bench.point_out.running {
  spotlit(studio.pattern, bench.band.id)
} else {
  during(studio.pattern, player.step, player.progress)
}

fn choose_band_under(event: PointerEvent) {
  (x, y) = ((event.x - event.width / 2.0) / event.height, event.y / event.height - 0.5)
  (id, slot) = fill_under(studio.pattern, turntable.tilt, turntable.turns, x, y) else return
  bench.point_out(id, slot)
}

fn animate(canvas: HTMLCanvasElement) {
  var camera = Camera(framing_for(canvas))
  var drawn: Shot? = none
  var last_frame = await Window.next_frame()
  loop {
    shot = Shot {
      design: studio.design,
      framing: framing_for(canvas),
      coat: @coat,
      turns: turntable.turns,
    }

    if drawn != shot {
      if camera.framing != shot.framing { camera = Camera(shot.framing) }
      show_pixels(
        canvas,
        camera.shoot(studio.pattern.surface, shot.coat, shot.turns),
        shot.framing.width(),
      )
      drawn = shot
    }

    // A hidden tab gets no frames, so a long gap counts as a short one.
    now = await Window.next_frame()
    seconds = min(now - last_frame, 100.0) / 1000.0
    turntable.advance(seconds)
    player.advance(seconds)
    last_frame = now
  }
}

// Each new tilt needs a new camera, so a coarser one is used while the egg is held.
fn framing_for(canvas: HTMLCanvasElement) -> Framing {
  height = (2 * canvas.client_height).clamp(100, most_pixels_tall)
  Framing {
    height: if turntable.is_held { height / 2 } else { height },
    tilt: turntable.tilt,
    row_count: studio.map_rows,
  }
}

table push_of_key(key: Str) -> (F64, F64)? {
  "ArrowLeft"  => some((-0.1, 0.0))
  "ArrowRight" => some((0.1, 0.0))
  "ArrowUp"    => some((0.0, -0.1))
  "ArrowDown"  => some((0.0, 0.1))
  else         => none
}

pub view Stage() {
  <section class="stage" aria-label="Your egg">
    <div class="stand"><TurningEgg/></div>
    <button class="spin ghost small" on.click={turntable.toggle_turning()}>
      if turntable.is_turning {
        <Icon name={icons.pause}/>"Hold still"
      } else {
        <Icon name={icons.rotate_cw}/>"Turn"
      }
    </button>
    <Timeline/>
  </section>
}

view TurningEgg() {
  var pointers = gestures.Pointers.new()

  <canvas
    id="egg"
    role="img"
    aria-label="The egg. Drag it, or use the arrow keys, to turn it."
    tabindex="0"
    class.held={turntable.is_held}
    on.mount={await animate(element)}
    on.pointerdown={@pointers.press(event)}
    on.pointermove={
      motion = @pointers.move(event) else return
      turntable.hold(true)
      turntable.push(motion.dx / event.height, motion.dy / event.height)
    }
    on.pointerup={
      if @pointers.lift(event) { choose_band_under(event) }
      turntable.hold(false)
    }
    on.pointercancel={
      @pointers.cancel(event)
      turntable.hold(false)
    }
    on.keydown={
      (right, down) = push_of_key(event.key) else return
      event.prevent_default()
      turntable.push(right, down)
    }
  ></canvas>
}
