// What a trial found. The figures never travel without the plan that they're of.
import json { Json }
import ../crowd/program { ticks_per_second }
import ../crowd/tally { Share, Tally, guests_at, ticks_at }
import ../plan/plan { Plan }
import ../plan/sketch { Subject }

pub const evening_numbers = [1, 2, 3, 4]

pub type Report { pub readonly plan: Plan, pub readonly evenings: List<Tally> }
  where evenings.size == evening_numbers.size
    and evenings.all(evening => evening.loops.all((rail, _) => rail < plan.tracks.size))

pub Report is Json

// `evenings` has the tally of each of `evening_numbers`, on this plan.
pub fn Report.new(take plan: Plan, take evenings: List<Tally>) -> Report {
  Report { plan, evenings }
}

pub fn Report.overall(self) -> Tally {
  claim sums_up(result, @evenings)

  var overall = Tally.new()
  for at, evening in @evenings {
    invariant sums_up(overall, @evenings[..at])

    overall.add(evening)
  }

  overall
}

spec fn sums_up(overall: Tally, evenings: [Tally]) -> Bool {
  overall.kept == evenings.sum(it => it.kept)
    and overall.served == evenings.sum(it => it.served)
    and overall.overdue == evenings.sum(it => it.overdue)
    and overall.long_waits == evenings.sum(it => it.long_waits)
    and overall.total_wait == evenings.sum(it => it.total_wait)
    and evenings.all(it => it.longest_wait <= overall.longest_wait)
    and (overall.longest_wait == 0 or evenings.any(it => it.longest_wait == overall.longest_wait))
    and every at: Size {
      guests_at(at, overall.loops) == evenings.sum(it => guests_at(at, it.loops))
        and ticks_at(at, overall.loops) == evenings.sum(it => ticks_at(at, it.loops))
        and guests_at(at, overall.counters) == evenings.sum(it => guests_at(at, it.counters))
        and ticks_at(at, overall.counters) == evenings.sum(it => ticks_at(at, it.counters))
    }
}

// The three loops with the longest average fetch time, slowest first. Loops are numbered in the
// order that they were built, which settles a tie.
pub fn Report.slowest(self) -> List<(Size, Share)> {
  var loops = @overall().loops.map((rail, share) => (rail, share))
  loops.sort_with(
    (one, other) => other.1.is_quicker_than(one.1)
      or (not one.1.is_quicker_than(other.1) and one.0 < other.0)
  )
  loops.truncate(3)
  loops
}

pub fn Report.figures_at(self, subject: Subject) -> Text {
  overall = @overall()
  match subject {
    :rail(index) => "This loop: {described(overall.loops.get(index), "to fetch")}"
    :counter(index) => "This counter: {described(overall.counters.get(index), "in line")}"
  }
}

pub fn described(share: Share?, doing: Str) -> Text {
  used = share else return "unused, with no guests"
  "{used.guests.with_noun("guest", "guests")}, {average(used)} {doing}"
}

// The average time of some guests, in tenths of a second. A half is rounded up.
pub fn tenths(share: Share) -> Int? {
  claim (result is none) == (share.guests <= 0)

  // A tenth of a second is eight ticks.
  claim if result is some(rounded) {
    (rounded * 8 - 4) * share.guests <= share.ticks < (rounded * 8 + 4) * share.guests
  }

  if share.guests <= 0 { return none }
  (share.ticks * 20 + share.guests * ticks_per_second).floor_div(
    share.guests * ticks_per_second * 2
  )
}

// The same in seconds, as the page shows it, or a dash if there were no guests.
pub fn average(share: Share, unit: Str = " s") -> Text {
  rounded = tenths(share) else return "–"
  "{(rounded / 10).with_commas()}.{rounded % 10}{unit}"
}

pub table Figure | label: Str {
  kept           | "Kept on"
  average        | "Average wait"
  in_line        | "Time in line"
  fetch          | "Fetch time"
  longest        | "Longest wait"
  overdue        | "Overdue"
  long_waits     | "30 s or more"
}

// `unit` follows a time.
pub fn Figure.of(self, tally: Tally, unit: Str = " s") -> Text {
  match self {
    :kept => tally.kept.with_commas()
    :average => average(tally.waits(), unit: unit)
    :in_line => average(tally.time_in_line(), unit: unit)
    :fetch => average(tally.fetch_time(), unit: unit)
    :longest =>
      average(Share { guests: min(tally.served, 1), ticks: tally.longest_wait }, unit: unit)
    :overdue => tally.overdue.with_commas()
    :long_waits => tally.long_waits.with_commas()
  }
}
