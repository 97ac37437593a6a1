// The page: the hall fills the window, with its controls round the edges.
import browser
import extra/gestures
import widgets/tooltips
import ./page/dashboard { Delegations, Notes, TopBar }
import ./page/session
import ./page/toolbar { Toolbar }

view Page() {
  <main class="dark">
    <Hall/>
    <TopBar/>
    <Notes/>
    <Delegations/>
    <Toolbar/>
    if session.has_gpu == false {
      <p class="alert no-gpu">"This page needs WebGPU to draw the hall."</p>
    }
    <tooltips.Tooltips/>
  </main>
}

view Hall() {
  var pointers = gestures.Pointers.new()

  <canvas
    role="img"
    aria-label="A cloakroom seen from above, where thousands of coats circle on revolving rails."
    on.mount={session.draw_on(element)}
    on.pointerdown={@pointers.press(event)}
    on.pointermove={if @pointers.move(event) is some(motion) { session.move_lens(motion) }}
    on.pointerup={
      if @pointers.lift(event) {
        session.send(:pick(session.lens.place_under(event.x, event.y)))
      }
    }
    on.pointercancel={@pointers.cancel(event)}
    on.wheel.prevent={session.move_lens(gestures.wheel(event, always_zooms: true))}
  ></canvas>
}
