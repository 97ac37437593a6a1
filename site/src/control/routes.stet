// The way from each rail to each counter, by the fewest transfers.
import ../rules/cloakroom { Cloakroom }
import ../rules/rails { Rails }

// `exits` lists the crossings that leave each rail. `transfers` has a row for each counter, with
// each rail's distance from it, and `depths` has each rail's distance from the nearest counter. A
// distance is none if there's no way through.
pub type Routes {
  pub readonly exits: List<List<Size>>,
  pub readonly transfers: List<List<Size?>>,
  pub readonly depths: List<Size?>,
}

pub fn Routes.of(room: Cloakroom) -> Routes {
  var exits = List.filled(room.rails.all.size, List<Size>())
  for index, crossing in room.rails.crossings { exits[crossing.from.rail].push(index) }

  Routes {
    transfers: room.counters.map(counter => distances_from([counter.rail], room.rails, exits)),
    depths: distances_from(room.counters.map(counter => counter.rail), room.rails, exits),
    exits,
  }
}

// True if a coat that goes from one rail to the other is then nearer to this counter.
pub fn Routes.leads_toward(self, counter: Size, from: Size, to: Size) -> Bool {
  @transfers[counter][from] is some(before)
    and @transfers[counter][to] is some(after)
    and after < before
}

fn distances_from(starts: [Size], rails: Rails, exits: [List<Size>]) -> List<Size?> {
  var distances = List<Size?>.filled(rails.all.size, none)
  var frontier = Deque<(Size, Size)>.of(starts.map(rail => (rail, 0)))
  while frontier.pop_front() is some((rail, distance)) {
    if distances[rail] is not none { continue }
    distances[rail] = distance
    for exit in exits[rail] {
      frontier.push_back((rails.crossings[exit].to.rail, distance + 1))
    }
  }

  distances
}
