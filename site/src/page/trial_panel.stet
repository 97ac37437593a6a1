// The buttons that try a plan and list those tried, and the panel that opens above them.
import icons { Icon }
import ./icon_button { IconButton }
import ./list_view { ListView }
import ./listing
import ./reading { turn_to }
import ./report_view { ReportView }
import ./trying

pub view TrialButtons() {
  is_running = trying.try_plan.running

  <div class="trial-buttons">
    <button
      id="try-plan"
      class="small"
      on.click={if is_running { trying.try_plan.stop() } else { trying.try_plan() }}
    >
      if is_running { "Stop the trial" } else { "Try this plan" }
    </button>
    if is_running {
      <progress aria-label="The trial" max="100" value={trying.percent_done}></progress>
    }
    <button
      id="plans-tried"
      class="small"
      aria-expanded={reading.showing == :list}
      on.click={turn_to(if reading.showing == :list { :nothing } else { :list })}
    >
      "Plans tried"
    </button>
  </div>
}

pub view TrialPanel() {
  <section
    id="trial-panel"
    class="trial-panel"
    class.folded={reading.is_folded}
    tabindex="-1"
    aria-labelledby="trial-title"
    on.keydown.escape={turn_to(:nothing)}
  >
    <header>
      if reading.entry is some(entry) {
        <IconButton label="Back to the list" on.press={turn_to(:list)}>
          <Icon name={icons.chevron_left}/>
        </IconButton>
        <h2 id="trial-title">{listing.book.get(entry.id)?.title else "Unlisted plan"}</h2>
        <button class="ghost small" on.click={reading.fold_or_unfold()}>
          <Icon name={if reading.is_folded { icons.chevron_up } else { icons.chevron_down }}/>
          if reading.is_folded { "Unfold" } else { "Fold" }
        </button>
      } else {
        <h2 id="trial-title">"Plans tried, best first"</h2>
      }
      <IconButton label="Close the panel" on.press={turn_to(:nothing)}>
        <Icon name={icons.x}/>
      </IconButton>
    </header>
    if listing.loss_message is some(message) { <p class="losses" role="alert">{message}</p> }
    if reading.entry is some(entry) {
      <ReportView key={entry.id} entry={entry}/>
    } else {
      <ListView/>
    }
  </section>
}
