// The canvas, which passes the pointer to the current tool or to the lens.
import browser
import shading { Vec2 }
import extra/gestures
import ./drafting
import ./session

var pointers = gestures.Pointers.new()

fn place_of(event: PointerEvent) -> Vec2 { session.lens.place_under(event.x, event.y) }

// A second finger or another mouse button moves the view, whichever tool is in hand.
fn press(event: PointerEvent) {
  @pointers.press(event)
  is_drawing = drafting.tool != :look and event.button == 0 and @pointers.count() == 1
  if is_drawing { drafting.press(place_of(event)) } else { drafting.abandon() }
}

// There's no motion while a press may still be a tap.
fn move(event: PointerEvent) {
  if @pointers.move(event) is some(motion) {
    if drafting.is_drawing { drafting.drag_to(place_of(event)) } else { session.move_lens(motion) }
  }

  drafting.point(place_of(event))
}

fn lift(event: PointerEvent) {
  is_tap = @pointers.lift(event) and event.button == 0
  if is_tap and drafting.tool == :look { session.send(:pick(place_of(event))) }
  drafting.release()
}

fn cancel(event: PointerEvent) {
  @pointers.cancel(event)
  drafting.abandon()
}

pub view Hall() {
  <canvas
    class.drafting={drafting.tool != :look}
    role="img"
    aria-label="A cloakroom seen from above, where thousands of coats circle on revolving rails."
    on.mount={session.draw_on(element)}
    on.pointerdown={press(event)}
    on.pointermove={move(event)}
    on.pointerup={lift(event)}
    on.pointercancel={cancel(event)}
    on.pointerleave={drafting.point(none)}
    on.contextmenu.prevent={}
    on.wheel.prevent={session.move_lens(gestures.wheel(event, always_zooms: true))}
  ></canvas>
}
