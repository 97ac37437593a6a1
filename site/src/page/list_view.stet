// The list of plans tried, as it's shown in the panel.
import unicode
import widgets/dialog
import ../crowd/tally { Tally }
import ../trial/logbook { Entry }
import ../trial/report { Figure }
import ./drafting
import ./list_changes
import ./listing
import ./reading { turn_to }

// The entry that the player is thinking of a name for.
var naming: Entry? = none

action ask_to_remove(entry: Entry) {
  skip if running

  is_sure = await dialog.confirm(
    "Remove {entry.title}?",
    detail: "Its plan and its report leave the list in every tab, and Undo can't bring them back.",
    accept: "Remove",
    decline: "Keep it",
    is_destructive: true,
  )
  if is_sure { list_changes.make(:remove(entry.id)) }
}

pub view ListView() {
  live ranking = listing.book.ranked()

  <div class="scroller">
    if @ranking.is_empty() {
      <p>"Nothing yet. Try this plan, to see how it does over four evenings."</p>
    } else {
      <ol class="entries">
        for (entry, standing) in @ranking key entry.id {
          <Listed entry={entry} overall={standing.overall}/>
        }
      </ol>
      <p class="muted">
        "The best of your own plans stays, named or not. So does any plan that you name, and so do the six unnamed ones that you tried last."
      </p>
    }
  </div>
}

view Listed(entry: Entry, overall: Tally) {
  plan = entry.report.plan

  <li>
    <h3>{entry.title}</h3>
    if plan == drafting.plan { <span class="badge">"In the hall"</span> }
    <p class="pieces">
      "{plan.tracks.size.with_noun("loop", "loops")}, "
      "{plan.transfers.size.with_noun("transfer point", "transfer points")}, "
      {plan.counters.size.with_noun("counter", "counters")}
    </p>
    <p class="score">
      "{Figure.kept.of(overall)} kept on, average wait {Figure.average.of(overall)}"
    </p>
    <div class="actions">
      <button
        class="small"
        aria-label="Report on {entry.title}"
        on.click={turn_to(:listed(entry.id))}
      >
        "Report"
      </button>
      <button class="small" aria-label="Open {entry.title}" on.click={drafting.load(plan)}>
        "Open"
      </button>
      <button class="small" aria-label="Name {entry.title}" on.click={@naming = entry}>
        "Name"
      </button>
      <button class="small" aria-label="Remove {entry.title}" on.click={ask_to_remove(entry)}>
        "Remove"
      </button>
    </div>
  </li>
}

// This is drawn outside the list, which a trial that ends meanwhile would replace with its report.
pub view NameDialog() {
  if @naming is some(entry) {
    <dialog.Dialog aria-label="Name this plan" on.close={@naming = none}>
      <NameForm key={entry.id} entry={entry}/>
    </dialog.Dialog>
  }
}

view NameForm(entry: Entry) {
  var typed = if entry.is_named { entry.title } else { "" }
  live title = Text(unicode.trim(@typed))

  fn save() {
    list_changes.make(:name(entry.id, @title))
    @naming = none
  }

  <form on.submit={save()}>
    <label>
      "Name"
      <input autofocus autocomplete="off" placeholder={entry.title} value={edit @typed}/>
      <small>"A plan that you name stays in the list until you remove it."</small>
    </label>
    <footer>
      <button type="button" on.click={@naming = none}>"Cancel"</button>
      <button class="primary" disabled={@title.is_empty()}>"Save"</button>
    </footer>
  </form>
}
