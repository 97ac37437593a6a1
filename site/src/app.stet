// The page. It runs the world, and draws it on each frame.
import browser
import gpu
import graphics
import extra/gestures
import ./crowd/program { ticks_per_second }
import ./lens { Lens }
import ./plan/presets { Preset }
import ./world { World }

// The first evening is already well under way when the page opens, so that there's plenty to see.
const head_start = 58 * ticks_per_second

var screen: HTMLCanvasElement? = none
var has_gpu: Bool? = none
var lens = Lens.new()
var pointers = gestures.Pointers.new()

// A browser may take its GPU away, as after a long sleep, and then have none for a while.
task find_gpu {
  loop {
    @has_gpu = await gpu.start()
    if @has_gpu == true {
      await gpu.lost()
      @has_gpu = none
    }

    await sleep(2s)
  }
}

task play {
  var world = World.new(Preset.peacock.plan(), 1, head_start: head_start)
  var last_frame = await Window.next_frame()
  loop {
    now = await Window.next_frame()

    // A hidden tab gets no frames, so the gap is limited.
    seconds = F32(min(now - last_frame, 100.0) / 1000.0)
    last_frame = now
    if @has_gpu == true and @screen is some(canvas) {
      world.advance(seconds)
      graphics.resize_to_display(canvas)
      @lens.resize(F64(canvas.client_width), F64(canvas.client_height))
      world.scene.draw(canvas, @lens.camera())
    }
  }
}

view Page() {
  <main>
    <canvas
      role="img"
      aria-label="A cloakroom seen from above, where thousands of coats circle on revolving rails."
      on.mount={@screen = element}
      on.pointerdown={@pointers.press(event)}
      on.pointermove={if @pointers.move(event) is some(motion) { @lens.follow(motion) }}
      on.pointerup={@pointers.lift(event)}
      on.pointercancel={@pointers.cancel(event)}
      on.wheel.prevent={@lens.follow(gestures.wheel(event, always_zooms: true))}
    ></canvas>
    if @has_gpu == false { <p>"This page needs WebGPU."</p> }
  </main>
}
