// What a coat looks like. Each is drawn as if it were laid flat, hanging outward from its hook, so
// the coats of a rail overlap like feathers.
import gpu
import graphics { Fragment, RenderPass }
import shading { Quad, Rgb, Rgba, Vec2, exp, fract, random, smoothstep, vec2 }
import ./ink { brass, cover, line }

const length: F32 = 2.1
const half_width: F32 = 0.56

// `hang` goes from the hook toward the hem, and is 1 long for a coat at its full size. `cut` is a
// number from 0 to 1 that sets its length and style.
pub data Look { coat: u32, hook: Vec2, hang: Vec2, color: Rgb, cut: F32 }

// No two coats of a delegation are quite the same shade.
pub fn Look.of(coat: Size, color: Rgb, hook: Vec2, hang: Vec2) -> Look {
  shade = color * (0.72 + 0.36 * random(coat))
  Look { coat: u32(coat), hook, hang, color: shade, cut: random(coat + 50_000) }
}

pub fn Look.covers(self, place: Vec2) -> Bool {
  offset = (place - @hook) / @hang.length_squared()
  (body, sleeve) = @edges(offset.cross(@hang).abs(), offset.dot(@hang))
  min(body, sleeve) <= 0
}

pub fn draw(edit pass: RenderPass, looks: gpu.Buffer<Look>, grain: F32, light: F32) {
  pass.draw_quads(
    looks,
    :alpha,
    look => Quad {
      center: look.hook + look.hang * (length / 2),
      across: look.hang.perpendicular() * -half_width,
      down: look.hang * (length / 2),
    },
    (pixel, look) => look.color_at(pixel, grain, light),
  )
}

// Soft spots of each coat's color, which add up to the light that they cast on the floor.
pub fn draw_glow(edit pass: RenderPass, looks: gpu.Buffer<Look>) {
  pass.draw_quads(
    looks,
    :add,
    look => Quad.square(look.hook + look.hang, 4.5),
    (pixel, look) => look.color.with_alpha(0.0022 * smoothstep(0.5, 0, (pixel.uv - 0.5).length())),
  )
}

// How far a point is outside the coat's body, and outside its sleeve. x is in meters from the
// coat's middle, and y from its hook.
fn Look.edges(self, x: F32, y: F32) -> (F32, F32) {
  hem = 1.74 + @cut * 0.28
  shoulder = 0.2 + x * 0.42 - y
  body = max(max(x - 0.25 - max(y - 0.8, 0) * 0.14, shoulder), y - hem + x * x * 0.4)
  sleeve = max(max(x - 0.33 - y * 0.15, shoulder), y - 1.2 + x * 0.2)
  (body, sleeve)
}

fn Look.color_at(self, pixel: Fragment, grain: F32, light: F32) -> Rgba? {
  (side, y) = ((pixel.uv.x * 2 - 1) * half_width, pixel.uv.y * length)
  x = side.abs()
  (body, sleeve) = @edges(x, y)
  outside = min(body, sleeve)
  hanger = line(x, 0.014, grain) * cover(y - 0.22, grain)
  opacity = max(cover(outside, grain), hanger)
  if opacity == 0 { return none }

  // The tailoring only shows from close up, since it would shimmer from far away.
  closeness = smoothstep(0.16, 0.05, grain)
  shaded = @color * ((1.12 - y * 0.2) * (1 - 0.5 * closeness * exp(min(outside, 0) * 22)))
  tailored = shaded * (1 - 0.55 * closeness * @seams(side, y, body, grain))
  button = cover(vec2(side - 0.07, (fract(y * 5) - 0.5) / 5).length() - 0.028, grain)
    * cover((y - 0.9).abs() - 0.3, grain)
  (tailored.mix(brass, max(button * closeness, hanger)) * light).with_alpha(opacity)
}

// The lapels, the opening, the sleeves' edges and, on some coats, a belt.
fn Look.seams(self, side: F32, y: F32, body: F32, grain: F32) -> F32 {
  x = side.abs()
  neck = cover(x - (0.5 - y) * 0.36, grain)
  lapel = line(x - (0.66 - y) * 0.55, 0.012, grain)
  opening = line(side, 0.01, grain)
  arm = line(body, 0.012, grain) * cover(0.5 - y, grain)
  belt = if fract(@cut * 7) < 0.4 { line(y - 0.98, 0.035, grain) * cover(body, grain) } else { 0 }
  max(max(neck, lapel), max(max(opening, arm), belt))
}
