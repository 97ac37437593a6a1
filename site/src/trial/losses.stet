// The plans that have left the list without the player's asking, and the message that names them.
import ./logbook { Logbook }

// `titles` are by id, in the order that the plans left.
pub type Losses { titles: Map<Text, Text> = Map() }

pub fn Losses.new() -> Losses { Losses {} }

// Notes each plan that a change takes off the list.
pub fn Losses.note(edit self, before: Logbook, after: Logbook) {
  claim every entry in before.entries { after.get(entry.id) is not none or @titles.has(entry.id) }

  for entry in before.entries {
    if after.get(entry.id) is none { @titles[entry.id] = entry.title }
  }
}

// Another tab may have tried a lost plan again, so none that's in `book` is named.
pub fn Losses.message(self, book: Logbook) -> Text? {
  titles = @titles.filter((id, _) => book.get(id) is none).values()
  last = try titles.last()
  if titles.size == 1 { return "{last} has left the list." }
  "{titles[..titles.size - 1].join(", ")} and {last} have left the list."
}
