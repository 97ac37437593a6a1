import shading { vec2 }
import ../plan/presets { Preset }
import ../plan/sketch
import ../rules/cloakroom { Ticket }
import ./rehearsal { Rehearsal }

fn tried(plan: Plan) -> Report {
  Report.new(plan, evening_numbers.map(number => {
    :over(tally) = Rehearsal.new(plan, number).play(3_600 * ticks_per_second) else panic("it ends")
    tally
  }))
}

fn row(tally: Tally) -> Text {
  [Figure.kept, :average, :longest, :overdue, :long_waits]
    .map(it => it.of(tally, unit: ""))
    .join(" ")
}

fn split(tally: Tally) -> Text { "{Figure.in_line.of(tally)} + {Figure.fetch.of(tally)}" }

fn told(share: Share?) -> Text {
  found = share else return "unused"
  "{found.guests} {average(found)}"
}

// The full-size figures in this file were recorded from the program. Only a change to the crowd or
// the controller should need new ones.
const rainbow_overall = "8,400 160.6 272.1 11,404 27,780"

// The Rainbow's arcs are built from the front row to the back, and from left to right.
test "the Rainbow's report has the figures that were recorded, and its back arcs are the slowest" {
  set_time_limit(5m)
  report = tried(Preset.rainbow.plan())
  expect report.evenings.map(row) == [
    "2,100 185.8 272.1 3,222 7,437",
    "2,100 140.2 216.2 2,925 7,136",
    "2,100 159.9 246.5 2,604 6,298",
    "2,100 156.7 234.1 2,653 6,909",
  ]

  overall = report.overall()
  expect row(overall) == rainbow_overall and split(overall) == "112.0 s + 48.6 s"
  expect report.slowest().map(it => "{it.0}: {told(it.1)}")
    == ["20: 2354 95.4 s", "19: 2446 92.4 s", "18: 2475 85.4 s"]
  expect told(overall.loops.get(1)) == "734 3.7 s"
  expect told(overall.counters.get(4)) == "3515 113.4 s"
  expect overall.loops.values().sum(it => it.guests) == 31_600
  expect overall.counters.values().sum(it => it.guests) == 31_600
}

test "without its back arcs, the Rainbow is quicker and keeps more coats on" {
  set_time_limit(5m)
  var plan = Preset.rainbow.plan()
  for _ in 0..3 { plan.remove(:rail(plan.tracks[18])) }
  expect row(tried(plan).overall()) == "14,580 116.4 234.7 9,983 18,288"
}

test "a loop that's joined to nothing changes no figure, and has no guests" {
  set_time_limit(5m)
  var plan = Preset.rainbow.plan()
  plan.add(sketch.tapped_loop(vec2(84, -86), plan))
  overall = tried(plan).overall()
  expect row(overall) == rainbow_overall and told(overall.loops.get(21)) == "unused"
}

test "the Peacock's and the Clockwork's reports have the figures that were recorded" {
  set_time_limit(5m)
  peacock = tried(Preset.peacock.plan()).overall()
  expect row(peacock) == "0 8.3 33.6 2 28" and split(peacock) == "3.1 s + 5.2 s"
  expect row(tried(Preset.clockwork.plan()).overall()) == "0 65.8 154.6 6,043 23,453"
}

test "with nobody served, the times are dashes and no loop is the slowest" {
  report = tried(Plan.empty())
  expect Figure.all.map(it => it.of(report.overall())) == ["40,000", "–", "–", "–", "–", "0", "0"]
  expect report.slowest().is_empty()
}

// A tenth of a second is eight ticks.
test average {
  Share { guests: 1, ticks: 0 }, " s"          => "0.0 s"
  Share { guests: 1, ticks: 3 }, " s"          => "0.0 s"
  Share { guests: 1, ticks: 4 }, " s"          => "0.1 s"
  Share { guests: 1, ticks: 20 }, " s"         => "0.3 s"
  Share { guests: 1_000, ticks: 19_999 }, " s" => "0.2 s"
  Share { guests: 2, ticks: 1_592 }, ""        => "10.0"
  Share { guests: 1, ticks: 98_760 }, " s"     => "1,234.5 s"
}

// An evening in which each of these loops gave up a coat after this many ticks.
fn fetching(times: [(Size, Int)]) -> Tally {
  var tally = Tally.new()
  for (hung_on, ticks) in times {
    tally.count_served(Ticket { counter: 0, since: 0, hung_on }, 0, ticks, false)
  }

  tally
}

test "averages are over guests and not evenings, and a tie goes to the loop that was built first" {
  report = Report.new(Preset.rainbow.plan(), [
    fetching([(7, 800), (2, 80), (2, 80), (2, 80)]),
    fetching([(2, 2_000), (5, 800)]),
    fetching([(9, 801), (6, 800)]),
    fetching([]),
  ])
  expect report.slowest().map(it => it.0) == [9, 5, 6]
  expect told(report.overall().loops.get(2)) == "4 7.0 s"
  expect row(report.overall()) == "0 8.5 25.0 0 0"
}
