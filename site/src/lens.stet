// Which part of the hall the window shows. Window positions are in CSS pixels.
import page { Rect }
import shading { Camera2d, Vec2, vec2 }
import extra/gestures { Motion, Placement }
import ./plan/hall

// The bars along the top and bottom of the page cover about this much of it.
const bar_height = 62.0

// Scales are in pixels to a meter. A narrow window starts with only the middle of the hall in view,
// since the coats would be specks if it showed the whole.
const least_opening_scale = 4.0
const greatest_scale = 70.0

// What's brought into view has some of the hall round it, and this many pixels for a loop's number.
const greatest_framing_scale = 10.0
const framing_margin = 26.0

const hall_width = F64(hall.half_width) * 2.0 + 3.0
const hall_depth = F64(hall.depth) + 5.0

// `moved` is none until the viewer pans or zooms, and till then the hall follows the window's size.
pub type Lens { width: F64 = 1.0, height: F64 = 1.0, moved: Placement? = none }

pub fn Lens.new() -> Lens { Lens {} }

pub fn Lens.resize(edit self, width: F64, height: F64) {
  (@width, @height) = (max(width, 1.0), max(height, 1.0))
}

pub fn Lens.reset(edit self) { @moved = none }

// The scale that just fits the whole hall between the bars.
fn Lens.fitting_scale(self) -> F64 {
  min(@width / hall_width, max(@height - 2.0 * bar_height, @height / 2.0) / hall_depth)
}

fn Lens.placement(self) -> Placement {
  if @moved is some(placement) { return placement }
  scale = if @width < @height {
    max(@fitting_scale(), least_opening_scale)
  } else {
    @fitting_scale()
  }

  Placement { x: @width / 2.0, y: @height / 2.0 + (hall_depth / 2.0 - 3.5) * scale, scale }
}

pub fn Lens.follow(edit self, motion: Motion) {
  var placement = @placement()
  least_scale = min(@fitting_scale() * 0.8, greatest_scale)
  placement.follow(motion, min_scale: least_scale, max_scale: greatest_scale)
  @move_to(placement)
}

// Keeps some of the hall in the middle of the window.
fn Lens.move_to(edit self, take placement: Placement) {
  reach = hall_width / 2.0 * placement.scale
  placement.x = placement.x.clamp(@width / 2.0 - reach, @width / 2.0 + reach)
  placement.y = placement.y.clamp(@height / 2.0, @height / 2.0 + hall_depth * placement.scale)
  @moved = placement
}

// Shows all of these places, in the best part of the window that no panel covers.
pub fn Lens.frame(edit self, places: [Vec2], panels: [Rect]) {
  require not places.is_empty()

  var low = places[0], high = places[0]
  for place in places { (low, high) = (low.min(place), high.max(place)) }
  var spaces: List<Rect> = [Rect { x: 0.0, y: 0.0, width: @width, height: @height }]
  for panel in panels { spaces = spaces.flat_map(space => beside(panel, space)) }

  // If the panels fill the window, there's no better view to move to.
  space = spaces
      .filter(it => min(it.width, it.height) > 2.0 * framing_margin)
      .max_by(it => (scale_to_fit(high - low, it), it.width * it.height))
    else return
  (scale, middle) = (scale_to_fit(high - low, space), low.mix(high, 0.5))
  @move_to(Placement {
    x: space.x + space.width / 2.0 - F64(middle.x) * scale,
    y: space.y + space.height / 2.0 - F64(middle.y) * scale,
    scale,
  })
}

// What's left of a space on each side of a panel.
fn beside(panel: Rect, space: Rect) -> List<Rect> {
  if not panel.overlaps(space) { return [space] }
  (right, bottom) = (panel.x + panel.width, panel.y + panel.height)
  sides: List<Rect> = [
    Rect { ..space, width: panel.x - space.x },
    Rect { ..space, height: panel.y - space.y },
    Rect { ..space, x: right, width: space.x + space.width - right },
    Rect { ..space, y: bottom, height: space.y + space.height - bottom },
  ]
  sides.filter(side => side.width > 0.0 and side.height > 0.0)
}

fn scale_to_fit(size: Vec2, space: Rect) -> F64 {
  across = (space.width - 2.0 * framing_margin) / F64(size.x)
  down = (space.height - 2.0 * framing_margin) / F64(size.y)
  min(min(across, down), greatest_framing_scale)
}

pub fn Lens.pixel_of(self, place: Vec2) -> (F64, F64) {
  Placement { x, y, scale } = @placement()
  (x + F64(place.x) * scale, y + F64(place.y) * scale)
}

pub fn Lens.place_under(self, x: F64, y: F64) -> Vec2 {
  (across, down) = @placement().point_under(x, y)
  vec2(F32(across), F32(down))
}

pub fn Lens.middle(self) -> Vec2 { @place_under(@width / 2.0, @height / 2.0) }

// The same as `follow`, but it zooms about the middle of the window.
pub fn Lens.nudge(edit self, motion: Motion) {
  @follow(Motion { ..motion, x: @width / 2.0, y: @height / 2.0 })
}

pub fn Lens.camera(self) -> Camera2d {
  top_left = @place_under(0.0, 0.0)
  Camera2d { top_left, size: @place_under(@width, @height) - top_left }
}
