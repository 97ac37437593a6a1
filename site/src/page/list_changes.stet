// Makes the changes to the list of plans tried, one at a time, and shows the player how each went.
import storage
import widgets/toasts
import ../plan/presets { Preset }
import ../trial/logbook { Entry }
import ../trial/report { Report }
import ./listing
import ./reading

pub type Change = refresh | add(Report) | name(id: Text, title: Text) | remove(id: Text)

live other_tabs = storage.watch(listing.folder, on.outside_change: make(:refresh))

task load { make(:refresh) }

// Each change starts from what's stored, since a tab that was asleep may have missed another's.
pub action make(change: Change) {
  queue if running

  match change {
    :refresh => _ = await listing.reload()
    :add(report) => await add(report)
    :name(id, title) => await name(id, title)
    :remove(id) => await remove(id)
  }
}

// Nobody may be watching when a plan leaves the list, so the message that names it stays until the
// panel is closed, or until `add` has the next trial's report.
task dismiss_message_on_closing {
  run while not reading.is_open

  listing.dismiss_loss_message()
}

fn add(report: Report) {
  listing.dismiss_loss_message()
  is_current = await listing.reload()
  entry = listing.book.entry_for(report, Preset.of(report.plan)?.title)
  is_listed = is_current and await listing.add(entry)
  reading.deliver(if is_listed { :listed(entry.id) } else { :unstored(entry) })
}

fn name(id: Str, title: Str) {
  is_current = await listing.reload()
  entry = listing.book.get(id) else return complain("That plan is no longer listed.")
  is_stored = is_current and await listing.store(Entry { ..entry, title, is_named: true })
  if not is_stored { complain("The browser couldn't store that name.") }
}

fn remove(id: Str) {
  _ = await listing.reload()
  if not await listing.remove(id) { complain("The browser couldn't remove that plan.") }
}

fn complain(message: Str) { toasts.show(message, kind: :error) }
