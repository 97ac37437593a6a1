// Runs the world, and is the page's only way to reach it. The world is large and changes on every
// frame, so it's a local of the task. The page sends it commands, and reads a summary back.
import browser
import gpu
import graphics
import page
import shading { Vec2 }
import extra/gestures { Motion }
import ../crowd/program { ticks_per_second }
import ../lens { Lens }
import ../world { Command, World }
import ./drafting
import ./reading
import ./status { Status }

// The first evening is already well under way when the page opens, so that there's plenty to see.
const head_start = 56 * ticks_per_second

// Figures that changed on every frame couldn't be read.
const milliseconds_between_statuses = 150.0

// Everything that can cover part of the hall.
const panels = [
  ".bar.top", ".bar.bottom", ".notes", ".delegations", ".trial-buttons", ".trial-panel",
]

pub table Speed | label: Str     | pace: F32 {
  paused        | "Pause"        | 0
  slow          | "Slow motion"  | 0.1
  normal        | "Play"         | 1
  fast          | "Fast forward" | 5
}

pub var has_gpu: Bool? = none
pub var lens = Lens.new()
pub var speed = Speed.normal
pub var status = Status {}

var screen: HTMLCanvasElement? = none
var commands: List<Command> = []

pub fn draw_on(canvas: HTMLCanvasElement) { @screen = canvas }

// A hidden tab obeys nothing till it's shown, and by then only the latest plan matters.
pub fn send(take command: Command) {
  if command is :switch_to(_) { @commands.retain(it => it is not :switch_to(_) | :build(_)) }
  @commands.push(command)
}

pub fn set_speed(chosen: Speed) { @speed = chosen }

pub fn move_lens(motion: Motion) { @lens.follow(motion) }

pub fn nudge_lens(motion: Motion) { @lens.nudge(motion) }

pub fn bring_into_view(places: [Vec2]) {
  @lens.frame(places, panels.filter_map(selector => page.rect(selector)))
}

pub fn reset_view() { @lens.reset() }

// A browser may take its GPU away, as after a long sleep, and then have none for a while.
task find_gpu {
  loop {
    @has_gpu = await gpu.start()
    if @has_gpu == true {
      await gpu.lost()
      @has_gpu = none
    }

    await sleep(2s)
  }
}

task play {
  var world = World.new(drafting.plan, head_start: head_start)
  var last_frame = await Window.next_frame(), next_status = 0.0
  loop {
    now = await Window.next_frame()
    for command in take replace(edit @commands, []) { world.obey(command) }

    // A hidden tab gets no frames, so the gap is limited.
    world.advance(F32(min(now - last_frame, 100.0) / 1000.0), @speed.pace)
    last_frame = now
    if now >= next_status {
      (@status, next_status) = (Status.of(world), now + milliseconds_between_statuses)
    }

    canvas = @screen else continue
    @lens.resize(F64(canvas.client_width), F64(canvas.client_height))
    if @has_gpu == true {
      graphics.resize_to_display(canvas)
      ghost = drafting.preview?.strokes(drafting.plan) else []
      world.scene.draw(canvas, @lens.camera(), reading.outlines + ghost, reading.loop_shades)
    }
  }
}
