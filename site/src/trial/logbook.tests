import shading { vec2 }
import ../rules/cloakroom { Ticket }
import ../samples { round_loop }

// Each number has a plan of its own. These figures are made up: it keeps `number % 2` coats on, and
// the waits of numbers that are near each other differ by far less than a tenth of a second.
fn report_of(number: Int) -> Report {
  var plan = Plan.empty(), tally = Tally.new()
  plan.add(:rail(round_loop(vec2(F32(number), -50), 3)))
  if number % 2 == 1 { tally.count_kept() }
  for wait in [800, 800, 800 - number / 4] {
    tally.count_served(Ticket { counter: 0, since: 0, hung_on: 0 }, 0, wait, false)
  }

  Report.new(plan, [tally, Tally.new(), Tally.new(), Tally.new()])
}

const reports = List.filled_by(10, number => report_of(number))

// These stand for the ready-made plans. 8 ranks first of all.
const ready_made = [8, 6, 1]

fn number_of(entry: Entry) -> Size { reports.find(entry.report) else panic("it's one of these") }

fn try_plan(edit book: Logbook, number: Int) {
  book.put(book.entry_for(reports[number], none))
  for entry in book.surplus(ready_made.map(it => reports[it].plan)) { book.remove(entry.id) }
}

fn name(edit book: Logbook, number: Int, title: Str) {
  entry = book.entry_of(reports[number].plan) else return
  book.put(Entry { ..entry, title, is_named: true })
}

fn titles(book: Logbook) -> List<Text> { book.entries.map(entry => entry.title) }

test "a named plan stays, and of the others the six that were tried last" {
  var book = Logbook {}
  try_plan(edit book, 0)
  name(edit book, 0, "Mine")
  for number in [1, 2, 3, 4, 5, 6, 1, 7] { try_plan(edit book, number) }
  expect book.entries.map(number_of).sorted() == [0, 1, 3, 4, 5, 6, 7]
}

test "the player's best stays until a better one of their own is tried, and then two may go" {
  var book = Logbook {}
  for number in [0, 8, 1, 3, 5, 7, 9] { try_plan(edit book, number) }
  expect book.entries.map(number_of).sorted() == [0, 1, 3, 5, 7, 8, 9]
  try_plan(edit book, 4)
  expect book.entries.map(number_of).sorted() == [1, 3, 4, 5, 7, 9]
}

test "a plan gets its ready-made title, or a number that no entry has, and keeps it" {
  var book = Logbook {}
  book.put(book.entry_for(reports[0], "Rainbow"))
  try_plan(edit book, 1)
  expect titles(book) == ["Rainbow", "Plan 2"]

  name(edit book, 0, "Plan 3")
  name(edit book, 1, "4")
  try_plan(edit book, 2)
  book.put(book.entry_for(reports[0], "Rainbow"))
  expect titles(book) == ["4", "Plan 5", "Plan 3"]
}

type Number = Int where 0 <= it <= 9
type Step = try_three(Number, Number, Number) | name(Number) | remove(Number)

fn best_first(earliest: [Int], recent: [Int]) -> List<Int> {
  earliest.filter(it => recent.has(it)).sorted_by(it => (it % 2, -(it / 4)))
}

// The model has the plans' numbers in the order that they were last tried, and first tried.
test "the logbook agrees with plain lists" (steps: List<Step>) {
  var book = Logbook {}, recent = List<Int>(), earliest = List<Int>(), named = Set<Int>()
  for step in steps {
    match step {
      :try_three(first, second, third) => for number in [first, second, third] {
        try_plan(edit book, number)
        if not recent.has(number) { earliest = earliest.filter(it => it != number) + [number] }
        recent = recent.filter(it => it != number) + [number]
        unnamed = recent.filter(it => not named.has(it))
        best = best_first(earliest, recent).first_where(it => not ready_made.has(it))
        recent.retain(it => it == best or not unnamed[..max(unnamed.size - 6, 0)].has(it))
      }
      :name(number) => if recent.has(number) {
        name(edit book, number, "Plan {number + 9}")
        named.add(number)
      }
      :remove(number) => if book.entry_of(reports[number].plan) is some(entry) {
        book.remove(copy entry.id)
        recent.retain(it => it != number)
        named.swap_remove(number)
      }
    }

    expect book.ranked().map(it => Int(number_of(it.0))) == best_first(earliest, recent)
    for place, number in recent {
      entry = book.entry_of(reports[number].plan) else panic("it's listed")
      expect book.tried_before(entry).map(it => Int(number_of(it))) == recent[..place].last()
      expect entry.is_named
        or book.entries.count(it => not it.is_named and it.title == entry.title) == 1
    }
  }
}

test "an entry reads back as it was written" {
  entry = Logbook {}.entry_for(reports[3], none)
  expect json.decode<Entry>(json.encode(entry)) == entry
}

test "a stored entry can't be read if its figures are of loops that its plan hasn't got" {
  text = json.encode(Logbook {}.entry_for(reports[3], none))
  expect json.try_decode<Entry>(text.replace(`"loops":[[0,`, `"loops":[[1,`)) is none
}
