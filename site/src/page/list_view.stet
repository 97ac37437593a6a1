// The list of plans tried, as it's shown in the panel.
import ../crowd/tally { Tally }
import ../trial/logbook { Entry }
import ../trial/report { Figure }
import ./drafting
import ./listing
import ./trial_panel { turn_to }

pub view ListView() {
  live ranking = listing.book.ranked()

  <div class="scroller">
    if @ranking.is_empty() {
      <p>"Nothing yet. Try this plan, to see how it does over four evenings."</p>
    } else {
      <ol class="entries">
        for (entry, overall) in @ranking key entry.id { <Listed entry={entry} overall={overall}/> }
      </ol>
      <p class="muted">"A plan that you name stays. So do the six others that you tried last."</p>
    }
  </div>
}

view Listed(entry: Entry, overall: Tally) {
  plan = entry.report.plan

  <li>
    <h3>{entry.title}</h3>
    if plan == drafting.plan { <span class="badge">"In the hall"</span> }
    <p class="pieces">
      "{plan.tracks.size.with_noun("loop", "loops")}, "
      "{plan.transfers.size.with_noun("transfer point", "transfer points")}, "
      {plan.counters.size.with_noun("counter", "counters")}
    </p>
    <p class="score">
      "{Figure.kept.of(overall)} kept on, average wait {Figure.average.of(overall)}"
    </p>
    <div class="actions">
      <button
        class="small"
        aria-label="Report on {entry.title}"
        on.click={turn_to(:listed(entry.id))}
      >
        "Report"
      </button>
    </div>
  </li>
}
