// Helpers for tests that open the page, and look at its picture.
import json
import shading { Vec2, vec2 }
import test_tabs { BrowserTab, TestColor, css, open_blank_tab, wait }
import ./crowd/program { Delegation }
import ./lens { Lens }
import ./plan/plan { Plan }

// Drawing is slow, so it's off until a test calls `develop`.
pub fn open_hall(plan: Plan? = none, has_touch_screen: Bool = false) -> BrowserTab {
  tab = open_blank_tab()
  if has_touch_screen { tab.add_touch_screen() }
  tab.add_gpu()
  tab.resize(1170, 742)
  if plan is some(saved) { tab.store(:local, "floor plan", json.encode(saved)) }
  tab.visit("/")
  tab.set_gpu_drawing(false)
  tab.set_frame_rate(10)
  wait(300ms)
  tab
}

// Pauses the evening, and skips to the start of one of its parts.
pub fn pause_at(tab: BrowserTab, part: Str) {
  tab.click("Pause")
  tab.click(part)
  wait(12s)
}

// Plays on for this long, at five times the usual pace, and pauses.
pub fn fast_forward(tab: BrowserTab, time: Duration) {
  tab.click("Fast forward")
  wait(time / 5)
  tab.click("Pause")
  wait(300ms)
}

pub fn develop(tab: BrowserTab) {
  tab.set_gpu_drawing(true)
  wait(200ms)
}

pub fn figures(tab: BrowserTab) -> List<Text> { tab.texts(css(".figures dd")) }

// In a window of this size a meter is six pixels, and the lectern is at (585, 659).
fn pixel_of(place: Vec2) -> (F64, F64) { (585.0 + F64(place.x) * 6.0, 659.0 + F64(place.y) * 6.0) }

pub fn at_pixel(x: F32, y: F32) -> Vec2 { vec2(x - 585, y - 659) / 6 }

// Where a place is in a window of any other size, until the view is moved.
pub fn in_window(tab: BrowserTab, place: Vec2) -> (F64, F64) {
  canvas = tab.bounding_box(css("canvas"))
  var lens = Lens.new()
  lens.resize(canvas.width, canvas.height)
  share = (place - lens.camera().top_left) / lens.camera().size
  (F64(share.x) * canvas.width, F64(share.y) * canvas.height)
}

pub fn point_at(tab: BrowserTab, place: Vec2) {
  (x, y) = pixel_of(place)
  tab.point_at(css("canvas"), x, y)
}

pub fn click_at(tab: BrowserTab, place: Vec2) {
  point_at(tab, place)
  tab.pointer_down()
  tab.pointer_up()
  wait(300ms)
}

pub fn drag_through(tab: BrowserTab, places: [Vec2]) {
  point_at(tab, places[0])
  tab.pointer_down()
  for place in places[1..] { point_at(tab, place) }
  tab.pointer_up()
  wait(300ms)
}

pub fn finger_down(tab: BrowserTab, place: Vec2, finger: Int = 1) {
  (x, y) = pixel_of(place)
  tab.finger_down(css("canvas"), x, y, finger: finger)
}

pub fn finger_move(tab: BrowserTab, place: Vec2, finger: Int = 1) {
  (x, y) = pixel_of(place)
  tab.finger_move(css("canvas"), x, y, finger: finger)
}

pub fn tap_at(tab: BrowserTab, place: Vec2) {
  finger_down(tab, place)
  tab.finger_up()
  wait(300ms)
}

pub fn color_at(tab: BrowserTab, place: Vec2) -> TestColor {
  (x, y) = pixel_of(place)
  tab.color_at(css("canvas"), x, y)
}

// A thin line may fall between pixels, so this takes the brightest of the four round a place.
pub fn brightest_at(tab: BrowserTab, place: Vec2) -> TestColor {
  corners =
    [vec2(-1, -1), vec2(1, -1), vec2(-1, 1), vec2(1, 1)].map(it => color_at(tab, place + it / 12))
  corners.max_by(it => it.r + it.g + it.b) else panic("there are four")
}

pub fn is_dark(color: TestColor) -> Bool { max(color.r, max(color.g, color.b)) < 80 }

// The delegation whose color this is most like, however brightly it's lit.
pub fn delegation_of(color: TestColor) -> Delegation? {
  if is_dark(color) { return none }
  seen = shading.vec3(F32(color.r), F32(color.g), F32(color.b)).normalize_or_zero()
  Delegation.all.max_by(it => {
    shading.vec3(F32(it.color >> 16), F32((it.color >> 8) & 255), F32(it.color & 255))
      .normalize_or_zero()
      .dot(seen)
  })
}
