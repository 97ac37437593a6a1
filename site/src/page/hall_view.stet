// The canvas, which passes the pointer and the keys to the current tool or to the lens.
import browser
import shading { Vec2 }
import extra/gestures
import ./drafting
import ./reading
import ./session

// An arrow key moves the view by a tenth of this many pixels, which is fine enough to aim with.
const key_frame = 120.0

var pointers = gestures.Pointers.new()

// The keyboard points with a sight in the middle of the window, and moves the hall under it.
var is_aiming = false

fn place_of(event: PointerEvent) -> Vec2 { session.lens.place_under(event.x, event.y) }

// A second finger or another mouse button moves the view, whichever tool is in hand.
fn press(event: PointerEvent) {
  @pointers.press(event)
  @is_aiming = false
  is_drawing = drafting.tool != :look and event.button == 0 and @pointers.count() == 1
  if is_drawing { drafting.press(place_of(event)) } else { drafting.abandon() }
}

// There's no motion while a press may still be a tap.
fn move(event: PointerEvent) {
  if @pointers.move(event) is some(motion) {
    if drafting.is_drawing { drafting.drag_to(place_of(event)) } else { session.move_lens(motion) }
  }

  drafting.point(place_of(event))
}

fn lift(event: PointerEvent) {
  is_tap = @pointers.lift(event) and event.button == 0
  if is_tap and drafting.tool == :look { reading.look_at(place_of(event)) }
  drafting.release()
}

fn cancel(event: PointerEvent) {
  @pointers.cancel(event)
  drafting.abandon()
}

fn press_key(event: KeyEvent) {
  // 0 is the page's own key for resetting the view.
  if @pointers.count() > 0 or event.key == "0" { return }
  match event.key {
    "Enter" | " " => if not event.repeat { use_tool(is_click: event.key == "Enter") }
    "Escape" if drafting.is_drawing => drafting.abandon()
    else => session.nudge_lens(gestures.key(event, key_frame, key_frame) else return)
  }

  event.prevent_default()
  @is_aiming = true
  drafting.point(session.lens.middle())
  drafting.drag_to(session.lens.middle())
}

// Clicks at the sight, or starts or ends a drag there.
fn use_tool(is_click: Bool) {
  if drafting.tool == :look { return reading.look_at(session.lens.middle()) }
  if drafting.is_drawing { return drafting.release() }
  drafting.press(session.lens.middle())
  if is_click { drafting.release() }
}

fn stop_aiming() {
  @is_aiming = false
  drafting.abandon()
  drafting.point(none)
}

pub view Hall() {
  <canvas
    class.drafting={drafting.tool != :look}
    role="application"
    tabindex="0"
    aria-label="A cloakroom seen from above, where thousands of coats circle on revolving rails."
    on.mount={session.draw_on(element)}
    on.pointerdown={press(event)}
    on.pointermove={move(event)}
    on.pointerup={lift(event)}
    on.pointercancel={cancel(event)}
    on.pointerleave={drafting.point(none)}
    on.keydown={press_key(event)}
    on.keyup={if event.key == "Tab" { @is_aiming = true }}
    on.blur={stop_aiming()}
    on.contextmenu.prevent={}
    on.wheel.prevent={session.move_lens(gestures.wheel(event, always_zooms: true))}
  ></canvas>
  if reading.loop_shades is some(loop_shades) { <Pins places={loop_shades.pins}/> }
  if @is_aiming {
    <div class="sight"></div>
    <p class="sight-keys">
      "Arrows move, + and - zoom, Enter clicks, and Space starts and ends a drag."
    </p>
  }
}

// The numbers of the slowest loops. Each has a corner on its loop.
view Pins(places: List<Vec2>) {
  for index, place in places key index {
    (x, y) = session.lens.pixel_of(place)
    <span class="rank pin" aria-hidden="true" style.left="{x}px" style.top="{y}px">
      "{index + 1}"
    </span>
  }
}
