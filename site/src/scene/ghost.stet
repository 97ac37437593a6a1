// The outline of something that the player is about to build.
import shading { Rgba, Vec2, srgb, white }
import ../plan/plan { Bridge, Piece, Plan }
import ./strokes { Stroke }

const allowed_color: Rgba = srgb(0x7dffc4).opaque()
const refused_color: Rgba = srgb(0xff5040).opaque()

pub type Ghost = scribble(List<Vec2>) | allowed(Piece) | refused(Piece)

pub fn Ghost.strokes(self, plan: Plan) -> List<Stroke> {
  match self {
    :scribble(places) => List.filled_by(max(places.size - 1, 0), k => Stroke {
      from: places[k],
      to: places[k + 1],
      color: white.opaque(),
    })
    :allowed(piece) => outline_of(piece, plan, allowed_color)
    :refused(piece) => outline_of(piece, plan, refused_color)
  }
}

fn outline_of(piece: Piece, plan: Plan, color: Rgba) -> List<Stroke> {
  match piece {
    :rail(track) => strokes.around(track.points, color)
    :transfer(transfer) => {
      Bridge { from, to } = plan.bridge_of(transfer)
      strokes.ring(from, 0.5, color) + strokes.ring(to, 0.5, color) + [Stroke { from, to, color }]
    }
    :counter(station) => strokes.around(plan.desk_of(station).box(), color)
  }
}
