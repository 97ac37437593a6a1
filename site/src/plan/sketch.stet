// Turns what the player draws into pieces for a plan. A rough loop is smoothed, and eased away from
// the walls and the other loops, so that it fits if it can.
import shading { Vec2 }
import ../rules/rails { Station }
import ./hall
import ./outline
import ./plan { Bridge, Piece, Plan, Refusal, Transfer }
import ./track { Track, lane_width, point_spacing }

// How far from a track a press still counts as being on it.
const reach: F32 = 4

// A loop through the places that the pointer passed.
pub fn drawn_loop(stroke: [Vec2], plan: Plan) -> Piece {
  rough = Track.around(without_overlap(stroke)) else fail Refusal.too_small
  var shape = copy rough.points
  for _ in 0..12 {
    eased = outline.smoothed(shape).map(point => hall.keep_inside(out_of_the_way(point, plan)))
    shape = outline.evenly_spaced(eased, point_spacing)
  }

  :rail(Track.around(shape) else fail Refusal.too_small)
}

// A hand that's closing a loop often goes on past where it began. This cuts the stroke where its
// two ends are closest.
fn without_overlap(stroke: [Vec2]) -> List<Vec2> {
  var start = 0, end = stroke.size - 1
  for early in 0..stroke.size / 4 {
    for late in stroke.size * 3 / 4..stroke.size {
      if (stroke[early] - stroke[late]).length() < (stroke[start] - stroke[end]).length() {
        (start, end) = (early, late)
      }
    }
  }

  stroke[start..end + 1].map(point => point)
}

// Moves a place out of the lane of the nearest track.
fn out_of_the_way(place: Vec2, plan: Plan) -> Vec2 {
  station = plan.stations_near(place, lane_width * 1.2).first() else return place
  on_track = plan.pose(station).at
  on_track
    + (place - on_track).normalize_or_zero() * max((place - on_track).length(), lane_width * 1.1)
}

// The loop that a tap asks for. Inside another loop it takes the next free lane, and on open floor
// it's a circle.
pub fn tapped_loop(place: Vec2, plan: Plan) -> Piece {
  smallest_first = plan.tracks.sorted_by(it => it.hook_count())
  parent = smallest_first.first_where(it => outline.surrounds(it.points, place))
    else return circle_at(place, plan)
  nest = plan.tracks.filter(it => it == parent or outline.surrounds(parent.points, it.points[0]))
  for track in nest.sorted_by(it => -it.hook_count()) {
    piece = Piece.rail(track.next_inside() else continue)
    if plan.refusal(piece) is none { return piece }
  }

  circle_at(place, plan)
}

fn circle_at(place: Vec2, plan: Plan) -> Piece {
  if not hall.can_build_at(place) { fail Refusal.off_the_floor }
  var radius = min(hall.room_around(place) - 0.5, 13)
  for track in plan.tracks {
    radius = min(radius, track.nearest(place).1 - lane_width * 1.1)
  }

  :rail(Track.around(outline.circle(place, max(radius, 0))) else fail Refusal.no_room)
}

pub fn drawn_transfer(from: Vec2, to: Vec2, plan: Plan) -> Piece {
  :transfer(Transfer { one_end: station_at(from, plan), other_end: station_at(to, plan) })
}

// A tap joins the two loops that are nearest to it.
pub fn tapped_transfer(place: Vec2, plan: Plan) -> Piece {
  [one_end, other_end, ..] = plan.stations_near(place, reach * 2) else fail Refusal.needs_two_loops
  :transfer(Transfer { one_end, other_end })
}

pub fn tapped_counter(place: Vec2, plan: Plan) -> Piece { :counter(station_at(place, plan)) }

fn station_at(place: Vec2, plan: Plan) -> Station {
  plan.stations_near(place, reach).first() else fail Refusal.no_loop_here
}

// The piece that's under a place. Counters and transfer points lie over loops, so they come first.
pub fn piece_at(place: Vec2, plan: Plan) -> Piece? {
  if counter_at(place, plan) is some(station) { return :counter(station) }
  for transfer in plan.transfers {
    Bridge { from, to } = plan.bridge_of(transfer)
    if outline.distance_to_segment(place, from, to) < 0.8 { return :transfer(transfer) }
  }

  :rail(plan.tracks[(try plan.stations_near(place, lane_width).first()).rail])
}

// A later desk is drawn over an earlier one. A press that only just misses a desk counts too.
fn counter_at(place: Vec2, plan: Plan) -> Station? {
  if plan.counters.last_where(it => plan.desk_of(it).outside(place) <= 0) is some(station) {
    return station
  }

  plan.counters.first_where(it => plan.desk_of(it).is_barely_missed(place))
}

// What Look gives figures for: a loop or a counter, by its place in the plan.
pub type Subject = rail(Size) | counter(Size)

// The loop or the counter that's nearest to a place, if one is within reach.
pub fn subject_at(place: Vec2, plan: Plan) -> Subject? {
  var found = List<(F32, Subject)>()
  for index, track in plan.tracks { found.push((track.nearest(place).1, :rail(index))) }
  for index, station in plan.counters {
    found.push((plan.desk_of(station).distance_for_look(place), :counter(index)))
  }

  (distance, subject) = try found.min_by(it => it.0)
  if distance <= reach { subject } else { none }
}
