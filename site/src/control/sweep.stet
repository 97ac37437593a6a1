// Choosing which way a rail turns, and where it turns back, to serve several requests at once.
import ../rules/rails { Direction }

// How many steps forward, or else backward, would bring a wanted coat to a place where it can leave
// its rail.
pub data Stop { ahead: Size, behind: Size }

// By the shorter way round.
pub fn Stop.distance(self) -> Size { min(@ahead, @behind) }

// A rail's plan to visit every position from `behind` steps back to `ahead` steps on.
pub data Sweep { ahead: Size = 0, behind: Size = 0 }

// The shorter side goes first, since that's the one that has to be crossed twice.
pub fn Sweep.steps(self) -> Int { @ahead + @behind + min(@ahead, @behind) }

pub fn Sweep.direction(self) -> Direction? {
  claim (result is none) == (@steps() == 0)
  claim if result is none { self == Sweep {} }

  if @ahead == 0 and @behind == 0 { return none }
  if @behind == 0 or 0 < @ahead <= @behind { :forward } else { :backward }
}

// What's left of the sweep once the rail has turned one step. It may have been turned the other way
// for a more pressing errand.
pub fn Sweep.after(self, turn: Direction) -> Sweep {
  claim if @direction() == turn { result.steps() == @steps() - 1 }

  // A stop that it was still to pass stays in reach, so a rail that follows it misses none.
  claim every stop: Stop {
    if stop.ahead > 0 and stop.behind > 0 and reaches(self, stop.ahead, stop.behind) {
      reaches(result, stop.ahead - turn.step, stop.behind + turn.step)
    }
  }

  Sweep { ahead: left_to_go(@ahead, turn.step), behind: left_to_go(@behind, -turn.step) }
}

fn left_to_go(distance: Size, step: Int) -> Size {
  if distance == 0 { 0 } else { distance - step }
}

spec fn serves_all(sweep: Sweep, stops: [Stop]) -> Bool {
  every stop in stops { reaches(sweep, stop.ahead, stop.behind) }
}

spec fn reaches(sweep: Sweep, ahead: Int, behind: Int) -> Bool {
  ahead <= sweep.ahead or behind <= sweep.behind
}

// The quickest sweep that passes every stop.
pub fn shortest(stops: [Stop]) -> Sweep {
  claim serves_all(result, stops)
  claim every other: Sweep {
    if serves_all(other, stops) { result.steps() <= other.steps() }
  }

  // Whatever isn't reached by going forward has to be reached by going backward. So this tries
  // going forward as far as each stop in turn, and leaves the farther ones to the backward leg.
  farthest_first = stops.sorted_by(stop => -stop.ahead)
  var best: Sweep? = none, behind: Size = 0
  for at, stop in farthest_first {
    invariant every earlier in 0..at { farthest_first[earlier].behind <= behind }
    invariant if best is some(known) { serves_all(known, farthest_first) }
    invariant every other: Sweep {
      if serves_all(other, farthest_first) and other.behind < behind {
        best is some(known) and known.steps() <= other.steps()
      }
    }

    best = quicker(best, Sweep { ahead: stop.ahead, behind })
    behind = max(behind, stop.behind)
  }

  quicker(best, Sweep { behind })
}

fn quicker(best: Sweep?, sweep: Sweep) -> Sweep {
  if best is some(known) and known.steps() <= sweep.steps() { known } else { sweep }
}
