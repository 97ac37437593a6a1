// The picture. It only ever reads the evening, so nothing here can affect what happens in it.
import browser
import gpu
import graphics { Frame }
import shading { Camera2d, Vec2, transparent, white }
import ../crowd/program { Delegation }
import ../evening { Evening }
import ../plan/plan { Plan }
import ../rules/cloakroom { Guest }
import ./coat
import ./silhouette
import ./fixtures { Fixtures }
import ./floor
import ./ink { Cloths }
import ./lamps { Lamp }
import ./people { People }
import ./shades { Shades }
import ./spin { Spin }
import ./strokes { Stroke }
import ./wardrobe { Wardrobe }

// A scene keeps nothing on the GPU between frames, so it survives losing one.
pub type Scene {
  fixtures: Fixtures,
  spins: List<Spin> = [],
  wardrobe: Wardrobe,
  people: People,
  lamps: List<Lamp> = [],
  pub followed: Guest? = none,
  pub highlighted: Delegation? = none,
}

pub fn Scene.new(evening: Evening, plan: Plan) -> Scene {
  built = Fixtures.of(plan)
  Scene {
    people: People.new(evening, built.desks),
    fixtures: built,
    wardrobe: Wardrobe.new(evening.delegations.size),
  }
}

// Call this when something has been added to the plan.
pub fn Scene.survey(edit self, plan: Plan) { @fixtures = Fixtures.of(plan) }

// `seconds` are real ones, and `pace` is how many of the evening's pass in each.
pub fn Scene.follow(edit self, evening: Evening, plan: Plan, seconds: F32, pace: F32) {
  for index, rail in evening.room.rails.all {
    if index == @spins.size { @spins.push(Spin { turned: F32(rail.turned) }) }
    @spins[index].follow(rail, seconds, pace)
    @spins[index].is_in_use = evening.controller.routes.depths[index] is not none
  }

  cloths = Cloths.new(@highlighted)
  @people.follow(evening, @fixtures.desks, cloths, seconds * pace)
  @wardrobe.follow(evening, plan, @spins, @people, cloths, seconds)
  @lamps = lamps.light(evening, @wardrobe, @spins)
}

// The guest whose coat is seen at a place. If there's none, it's the nearest guest or hook.
pub fn Scene.guest_near(self, place: Vec2) -> Guest? {
  if @wardrobe.coat_under(place) is some(owner) { return owner }
  var nearest: Guest? = none, reach: F32 = 3
  for guest in 0..@people.count() {
    for seen in [@wardrobe.place_of(guest), @people.place_of(guest)] {
      distance = ((seen else continue) - place).length()
      if distance < reach { (nearest, reach) = (guest, distance) }
    }
  }

  nearest
}

// A ring round the guest who's being followed and another round their coat, with a thread between.
fn Scene.follower_marks(self, grain: F32) -> List<Stroke> {
  guest = @followed else return []
  ends = [@people.place_of(guest), @wardrobe.place_of(guest)].filter_map(end => end)
  var marks = ends.flat_map(end => strokes.ring(end, max(1.2, grain * 10), white.opaque()))
  if ends is [owner, hook] {
    marks.push(Stroke { from: owner, to: hook, color: white.with_alpha(0.3) })
  }

  marks
}

pub fn Scene.draw(
  self,
  canvas: HTMLCanvasElement,
  camera: Camera2d,
  overlay: [Stroke],
  loop_shades: Shades?,
) {
  var frame = Frame.new(canvas)
  grain = camera.size.y / F32(frame.height)
  css_pixel = camera.size.y / F32(max(canvas.client_height, 1))
  coats = gpu.Buffer.of(@wardrobe.looks)
  glow = frame.render_to_texture(160, 100, transparent, (edit pass) => {
    pass.camera = camera
    coat.draw_glow(edit pass, coats)
  })

  frame.render_to_screen(ink.night, (edit pass) => {
    pass.camera = camera
    pass.fill(
      pixel => floor.color_at(pixel.position_2d(), grain, pixel.sample(glow, pixel.uv).rgb())
    )
    silhouette.draw(edit pass, @people.silhouettes, grain)
    @fixtures.draw_desks(edit pass, grain)
    @fixtures.draw_rails(edit pass, @spins, grain)
    coat.draw(edit pass, coats, grain, if loop_shades is none { 1 } else { shades.coat_light })
    @fixtures.draw_bridges(edit pass, grain)
    lamps.draw(edit pass, @lamps, grain, css_pixel)
    if loop_shades is some(shaded) { shaded.draw(edit pass, grain, css_pixel) }
    strokes.draw(edit pass, @follower_marks(grain) + overlay, grain)
  })
}
