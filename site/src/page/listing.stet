// Keeps the list of plans tried in the browser, the same for every tab. Each entry is a file of its
// own, so tabs that change different entries can't undo each other's work, and a long list takes no
// room from the floor plan. The list only shows a change once it has been stored.
import browser
import json
import storage
import widgets/toasts
import ../plan/presets { Preset }
import ../trial/logbook { Entry, Logbook }
import ../trial/report { Report }
import ./reading

const folder = "tried plans/"

pub var book = Logbook {}

// The titles of the plans that have left the list, by id, unless the player removed them in this
// tab. They're kept until the panel is closed or the next trial ends, since nobody may be watching.
var departures = Map<Text, Text>()
pub live departed = @departures.filter((id, _) => @book.get(id) is none).values()

live other_tabs = storage.watch(folder, on.outside_change: update(:refresh))

task load { update(:refresh) }

pub type Change = refresh | add(Report) | name(id: Text, title: Text) | remove(id: Text)

// Each change starts from what's stored, since a tab that was asleep may have missed another's.
pub action update(change: Change) {
  queue if running

  if change is :add(_) { forget_departures() }
  stored = await read_all()
  if stored is some(found) {
    for entry in @book.entries {
      if found.get(entry.id) is none { announce_departure(entry.id, entry.title) }
    }

    @book = found
  }

  match change {
    :refresh => {}
    :add(tried) => {
      entry = @book.entry_for(tried, Preset.of(tried.plan)?.title)
      if stored is not none and await add(entry) {
        reading.deliver(:listed(entry.id))
      } else {
        reading.deliver(:unstored(entry))
      }
    }
    :name(id, title) => {
      entry = @book.get(id) else return complain("That plan is no longer listed.")
      is_stored = stored is not none and await store(Entry { ..entry, title, is_named: true })
      if not is_stored { complain("The browser couldn't store that name.") }
    }
    :remove(id) => if not await erase(id) { complain("The browser couldn't remove that plan.") }
  }
}

fn complain(message: Str) { toasts.show(message, kind: :error) }

fn announce_departure(id: Str, title: Str) { @departures[id] = title }

pub fn forget_departures() { @departures.clear() }

// Nothing makes way for an entry until it has been stored.
fn add(entry: Entry) -> Bool {
  claim before erase(_) { store(_) returned true }
  claim after erase(id) returned true { announce_departure(id, _) called }

  if not await store(entry) { return false }
  for unwanted in @book.surplus(Preset.all.map(it => it.plan())) {
    if await erase(unwanted.id) { announce_departure(unwanted.id, unwanted.title) }
  }

  true
}

// Returns none if the browser refuses. A file that's damaged is left alone, and isn't listed.
fn read_all() -> Logbook? {
  var found = Logbook {}
  for (name, file) in try await Storage.files(folder) {
    entry = json.try_decode<Entry>(await Files.read_text(file) else continue) else continue
    if name == folder + entry.id { found.put(entry) }
  }

  found
}

fn store(entry: Entry) -> Bool {
  claim if result { Storage.set_file returned true }

  is_stored = await Storage.set_file(folder + entry.id, File([json.encode(entry)], "entry.json"))
  if is_stored { @book.put(entry) }
  is_stored
}

fn erase(id: Str) -> Bool {
  is_erased = await Storage.set_file(folder + id, none)
  if is_erased { @book.remove(id) }
  is_erased
}
