import ../crowd/tally { Tally }
import ../plan/plan { Plan }
import ./logbook { Entry }
import ./report { Report }

fn book_of(titles: [Str]) -> Logbook {
  report = Report.new(Plan.empty(), List.filled(4, Tally.new()))
  Logbook {
    entries: titles.map(title => Entry { id: title, report, title, first_tried: 1, last_tried: 1 }),
  }
}

test "the message names the plans in the order that they left, but for one that's listed again" {
  full = book_of(["Plan 4", "Rainbow", "Plan 1"])
  var losses = Losses.new(), book = copy full
  expect losses.message(book) is none
  for (id, message) in [
    ("Plan 1", "Plan 1 has left the list."),
    ("Rainbow", "Plan 1 and Rainbow have left the list."),
    ("Plan 4", "Plan 1, Rainbow and Plan 4 have left the list."),
  ] {
    losses.note(book, book.without(id))
    book.remove(id)
    expect losses.message(book) == message
  }

  expect losses.message(book_of(["Rainbow"])) == "Plan 1 and Plan 4 have left the list."
  expect losses.message(full) is none
}
