// A slider that changes the egg, where a whole drag is one step, and a scroll is none.
import browser
import ../state/studio

// In pixels. A finger may waver this far before the browser decides whether to scroll.
const most_waver = 15.0

// What a finger on the slider is doing. Until that's known, this has where it landed.
type Finger =
  | away
  | undecided(x: F64, y: F64)
  | braking(x: F64, y: F64)  // It stopped the coasting panel, so it may drag but isn't tapping.
  | dragging
  | scrolling

fn touches_in(handle: EventHandle) -> TouchEvent? { browser.event_of(handle)?.as<TouchEvent>() }

pub view Slider(setting: Int, on.slide: Int, ...input) {
  var finger = Finger.away

  // The browser moves the thumb as soon as a finger lands. Its value waits here, and only reaches
  // the egg if that turns out to be a tap or a sideways drag.
  var held: Int? = none
  live shown = @held else setting

  // With no finger on the slider, the value is from a mouse or a key.
  fn hear_value(number: Int) {
    if @finger is :away | :dragging { on.slide(number) } else { @held = number }
  }

  fn let_through() {
    if @held.take() is some(number) { on.slide(number) }
  }

  fn land(touches: TouchEvent) {
    if @finger != :away { return }
    touch = touches.changed_touches[0]
    @finger = :undecided(touch.client_x, touch.client_y)
  }

  fn hear_scroll_end() {
    if @finger is :undecided(x, y) { @finger = :braking(x, y) }
  }

  fn move(touches: TouchEvent) {
    (:undecided(x, y) | :braking(x, y)) = @finger else return
    touch = touches.changed_touches[0]
    is_sideways = (touch.client_x - x).abs() > max((touch.client_y - y).abs(), most_waver)
    if is_sideways and touches.touches.size == 1 {
      @finger = :dragging
      let_through()
    }
  }

  // The browser takes a touch away when it starts to scroll, or when it's interrupted.
  fn lose_touch() {
    if @finger == :away { return }
    @finger = :scrolling
    @held = none
    studio.take_back_slide()
  }

  // A finger that lifts while it's still undecided has tapped.
  fn lift(touches: TouchEvent) {
    if not touches.target_touches.is_empty() { return }
    if @finger is :undecided(_, _) { let_through() }
    @finger = :away
    @held = none
    studio.stop_sliding()
  }

  // A slider that's let go where it began sends no change, so lifting the pointer ends a drag too.
  <input
    type="range"
    value={@shown}
    on.mount={document.on_scrollend(_ => hear_scroll_end(), capture: true)}
    on.input={hear_value(value)}
    on.change={studio.stop_sliding()}
    on.pointerup={studio.stop_sliding()}
    on.touchstart={land(touches_in(event.handle) else return)}
    on.touchmove={move(touches_in(event.handle) else return)}
    on.pointercancel={lose_touch()}
    on.touchend={lift(touches_in(event.handle) else return)}
    on.touchcancel={lift(touches_in(event.handle) else return)}
    ...
  />
}
