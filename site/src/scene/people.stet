// Where each guest is drawn. The crowd only knows who is in which line, so this gives everyone a
// spot to stand on and walks them to it.
import shading { Vec2, direction, random }
import ../evening { Evening }
import ../plan/desk { Desk }
import ../rules/cloakroom { Guest }
import ./silhouette { Silhouette }
import ./ink { Cloths }
import ./walker { Spot, doorstep, scatter, seat }

// A crowd at a counter fans out this far to each side, in radians, and gives each guest this many
// square meters.
const fan_spread: F32 = 1.05
const standing_room: F32 = 0.2

// `spots` is none for a guest who's out in the street.
pub type People { spots: List<Spot?>, pub readonly silhouettes: List<Silhouette> = [] }

// Everyone starts where they belong, as the evening may be well under way.
pub fn People.new(evening: Evening, desks: [Desk]) -> People {
  People { spots: goals(evening, desks) }
}

pub fn People.count(self) -> Size { @spots.size }

pub fn People.place_of(self, guest: Guest) -> Vec2? { @spots[guest]?.place() }

// `seconds` are the evening's.
pub fn People.follow(edit self, evening: Evening, desks: [Desk], cloths: Cloths, seconds: F32) {
  @silhouettes.clear()
  for guest, goal in goals(evening, desks) {
    before = @spots[guest] else doorstep(guest, goal else continue)
    target = goal else doorstep(guest, before)
    var spot = before
    spot.walk_toward(target, guest, seconds)
    has_left = goal is none and (spot.angle - target.angle).abs() < 0.02
    @spots[guest] = if has_left { none } else { spot }
    @silhouettes.push(Silhouette {
      at: spot.place(),
      color: cloths.worn_by(evening.delegations[guest]) * (0.7 + 0.4 * random(guest)),
      has_coat: evening.room.rails.places[guest] is none,
    })
  }
}

// Where each guest wants to be, or none for the street.
fn goals(evening: Evening, desks: [Desk]) -> List<Spot?> {
  stages = evening.crowd.stages
  var spots: List<Spot?> = List.filled_by(stages.size, guest => if stages[guest] == :seated {
    some(seat(guest, stages.size))
  } else {
    none
  })

  // Those who've handed in their tickets stand nearest to a counter.
  var standing = List.filled(desks.size, 0)
  for guest in evening.room.waiting {
    counter = evening.room.tickets[guest]?.counter else continue
    spots[guest] = next_spot(guest, desks[counter], edit standing[counter])
  }

  for counter, lines in evening.crowd.lines {
    for guest in lines.collecting {
      spots[guest] = next_spot(guest, desks[counter], edit standing[counter])
    }

    for guest in lines.checking_in {
      spots[guest] = next_spot(guest, desks[counter], edit standing[counter])
    }
  }

  spots
}

// Each guest keeps to one bearing from the desk, and so shuffles straight in as the crowd thins.
fn next_spot(guest: Guest, desk: Desk, edit standing: Int) -> Spot {
  standing += 1
  distance = (F32(standing) * standing_room / fan_spread + 7).sqrt()
  bearing = desk.outward.rotate(direction((scatter(guest) * 2 - 1) * fan_spread))
  Spot.of(desk.middle - desk.outward * 1.6 + bearing * distance)
}
