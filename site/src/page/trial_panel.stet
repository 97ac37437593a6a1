// The button that tries a plan, and the panel that opens above it.
import icons { Icon }
import ./reading
import ./report_view { ReportView }
import ./toolbar { IconButton }
import ./trying

pub view Trials() {
  <div class="trial-buttons">
    <button class="small try" on.click={if trying.try_plan.running { trying.try_plan.stop() } else { trying.try_plan() }}>
      if trying.try_plan.running { "Stop the trial" } else { "Try this plan" }
    </button>
    if trying.try_plan.running {
      <progress aria-label="The trial" max="100" value={trying.percent_done}></progress>
    }
  </div>
  if reading.open_report is some(open) {
    <section class="trial-panel" aria-label="Report">
      <header>
        <h2>"Report"</h2>
        <IconButton label="Close" on.press={reading.close()}><Icon name={icons.x}/></IconButton>
      </header>
      <ReportView report={open}/>
    </section>
  }
}
