// The picture. It only ever reads the evening, so nothing here can affect what happens in it.
import browser
import gpu
import graphics { Frame }
import shading { Camera2d, transparent }
import ../evening { Evening }
import ../plan/plan { Plan }
import ./coat
import ./figure
import ./fixtures { Fixtures }
import ./floor
import ./ink
import ./lamps { Lamp }
import ./people { People }
import ./spin { Spin }
import ./wardrobe { Wardrobe }

// A scene keeps nothing on the GPU between frames, so it survives losing one.
pub type Scene {
  fixtures: Fixtures,
  spins: List<Spin> = [],
  wardrobe: Wardrobe,
  people: People,
  lamps: List<Lamp> = [],
}

pub fn Scene.new(evening: Evening, plan: Plan) -> Scene {
  built = Fixtures.of(plan)
  Scene {
    people: People.new(evening, built.desks),
    fixtures: built,
    wardrobe: Wardrobe.new(evening.delegations.size),
  }
}

// `seconds` are real ones, and `pace` is how many of the evening's pass in each.
pub fn Scene.follow(edit self, evening: Evening, plan: Plan, seconds: F32, pace: F32) {
  for index, rail in evening.room.rails.all {
    if index == @spins.size { @spins.push(Spin { turned: F32(rail.turned) }) }
    @spins[index].follow(rail, seconds, pace)
  }

  @people.follow(evening, @fixtures.desks, seconds * pace)
  @wardrobe.follow(evening, plan, @spins, @people, seconds)
  @lamps = lamps.light(evening, @wardrobe, @spins)
}

pub fn Scene.draw(self, canvas: HTMLCanvasElement, camera: Camera2d) {
  var frame = Frame.new(canvas)
  grain = camera.size.y / F32(frame.height)
  coats = gpu.Buffer.of(@wardrobe.looks)
  glow = frame.render_to_texture(160, 100, transparent, (edit pass) => {
    pass.camera = camera
    coat.draw_glow(edit pass, coats)
  })

  frame.render_to_screen(ink.night, (edit pass) => {
    pass.camera = camera
    pass.fill(
      pixel => floor.color_at(pixel.position_2d(), grain, pixel.sample(glow, pixel.uv).rgb())
    )
    figure.draw(edit pass, @people.figures, grain)
    @fixtures.draw_desks(edit pass, grain)
    @fixtures.draw_rails(edit pass, @spins, grain)
    coat.draw(edit pass, coats, grain)
    @fixtures.draw_bridges(edit pass, grain)
    lamps.draw(edit pass, @lamps, grain)
  })
}
