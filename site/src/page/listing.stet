// Keeps the list of plans tried in the browser, the same for every tab. Each entry is a file of its
// own, so tabs that change different entries can't undo each other's work, and a long list takes no
// room from the floor plan. The list only shows a change once it has been stored.
//
// The functions that wait mustn't overlap, so the rest of the page asks list_changes for them. Each
// returns false if the browser refuses.
import browser
import json
import ../plan/presets { Preset }
import ../trial/logbook { Entry, Logbook }
import ../trial/losses { Losses }

pub const folder = "tried plans/"

pub var book = Logbook {}

var lost = Losses.new()
pub live loss_message = @lost.message(@book)

pub fn dismiss_loss_message() { @lost = Losses.new() }

// Takes this as the list, and notes any plan that has gone from it.
fn adopt(take next: Logbook) {
  @lost.note(@book, next)
  @book = next
}

// A file that's damaged is left alone, and isn't listed.
pub fn reload() -> Bool {
  var found = Logbook {}
  for (name, file) in await Storage.files(folder) else return false {
    entry = json.try_decode<Entry>(await Files.read_text(file) else continue) else continue
    if name == folder + entry.id { found.put(entry) }
  }

  adopt(found)
  true
}

// Nothing makes way for an entry until it has been stored.
pub fn add(entry: Entry) -> Bool {
  claim before erase(_) { store(_) returned true }
  claim after erase(id) returned true { push_off(id) called }

  if not await store(entry) { return false }
  for unwanted in @book.surplus(Preset.all.map(it => it.plan())) {
    if await erase(unwanted.id) { push_off(unwanted.id) }
  }

  true
}

fn push_off(id: Str) {
  claim Losses.note called

  adopt(@book.without(id))
}

// The player asked for this, so it's no loss.
pub fn remove(id: Str) -> Bool {
  is_erased = await erase(id)
  if is_erased { @book.remove(id) }
  is_erased
}

pub fn store(entry: Entry) -> Bool {
  claim if result { Storage.set_file returned true }

  is_stored = await Storage.set_file(folder + entry.id, File([json.encode(entry)], "entry.json"))
  if is_stored { @book.put(entry) }
  is_stored
}

fn erase(id: Str) -> Bool { await Storage.set_file(folder + id, none) }
