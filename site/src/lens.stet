// Which part of the hall the window shows. Window positions are in CSS pixels.
import shading { Camera2d, Vec2, vec2 }
import extra/gestures { Motion, Placement }
import ./plan/hall

// The bars along the top and bottom of the page cover about this much of it.
const bar_height = 62.0

// Scales are in pixels to a meter. A narrow window starts with only the middle of the hall in view,
// since the coats would be specks if it showed the whole.
const least_opening_scale = 4.0
const greatest_scale = 70.0

const hall_width = F64(hall.half_width) * 2.0 + 3.0
const hall_depth = F64(hall.depth) + 5.0

// `moved` is none until the viewer pans or zooms, and till then the hall follows the window's size.
pub type Lens { width: F64 = 1.0, height: F64 = 1.0, moved: Placement? = none }

pub fn Lens.new() -> Lens { Lens {} }

pub fn Lens.resize(edit self, width: F64, height: F64) {
  (@width, @height) = (max(width, 1.0), max(height, 1.0))
}

pub fn Lens.reset(edit self) { @moved = none }

// The scale that just fits the whole hall between the bars.
fn Lens.fitting_scale(self) -> F64 {
  min(@width / hall_width, max(@height - 2.0 * bar_height, @height / 2.0) / hall_depth)
}

fn Lens.placement(self) -> Placement {
  if @moved is some(placement) { return placement }
  scale = if @width < @height {
    max(@fitting_scale(), least_opening_scale)
  } else {
    @fitting_scale()
  }

  Placement { x: @width / 2.0, y: @height / 2.0 + (hall_depth / 2.0 - 3.5) * scale, scale }
}

// Pans and zooms, but keeps some of the hall in the middle of the window.
pub fn Lens.follow(edit self, motion: Motion) {
  var placement = @placement()
  least_scale = min(@fitting_scale() * 0.8, greatest_scale)
  placement.follow(motion, min_scale: least_scale, max_scale: greatest_scale)
  reach = hall_width / 2.0 * placement.scale
  placement.x = placement.x.clamp(@width / 2.0 - reach, @width / 2.0 + reach)
  placement.y = placement.y.clamp(@height / 2.0, @height / 2.0 + hall_depth * placement.scale)
  @moved = placement
}

pub fn Lens.place_under(self, x: F64, y: F64) -> Vec2 {
  (across, down) = @placement().point_under(x, y)
  vec2(F32(across), F32(down))
}

pub fn Lens.middle(self) -> Vec2 { @place_under(@width / 2.0, @height / 2.0) }

// The same as `follow`, but it zooms about the middle of the window.
pub fn Lens.nudge(edit self, motion: Motion) {
  @follow(Motion { ..motion, x: @width / 2.0, y: @height / 2.0 })
}

pub fn Lens.camera(self) -> Camera2d {
  top_left = @place_under(0.0, 0.0)
  Camera2d { top_left, size: @place_under(@width, @height) - top_left }
}
