// The bar along the top of the page, and the notes under it.
import ../crowd/program { keynote_ends, keynote_starts }
import ../evening { Phase }
import ../scene/ink { channels }
import ../scene/lamps { Signal }
import ./session
import ./status { Story, in_seconds, summary }

// The parts of an evening, and the ticks that they start at.
const parts: List<(Phase, Int)> = [
  (:check_in, 0),
  (:keynote, keynote_starts),
  (:rush, keynote_ends),
]

pub view TopBar() {
  report = session.report

  <header class="bar top">
    <h1>"Ten Thousand Coats"</h1>
    <Timeline/>
    <dl class="figures">
      <div><dt>"Room for"</dt><dd>{report.capacity.with_commas()}</dd></div>
      <div><dt>"Coats hung"</dt><dd>{report.hanging.with_commas()}</dd></div>
      <div><dt>"Waiting"</dt><dd>{report.waiting.with_commas()}</dd></div>
      <div><dt>"In line"</dt><dd>{report.in_line.with_commas()}</dd></div>
      <div>
        <dt>"Average wait"</dt>
        <dd>
          if report.tally.average_wait() is some(ticks) { {in_seconds(ticks)} } else { "–" }
        </dd>
      </div>
      <div class.alarm={report.overdue > 0}>
        <dt>"Overdue"</dt><dd>{report.overdue.with_commas()}</dd>
      </div>
    </dl>
  </header>
}

view Timeline() {
  report = session.report

  <nav class="timeline" aria-label="Skip to a part of the evening">
    for (phase, starts) in parts key phase {
      is_now = phase == report.phase
      percent = if is_now {
        report.percent_done
      } else if Int(phase) < Int(report.phase) {
        100
      } else {
        0
      }
      <button class="plain" aria-current={is_now} on.click={session.send(:skip_to(starts))}>
        {phase.title}
        <span class="gauge"><span style.width="{percent}%"></span></span>
      </button>
    }
  </nav>
}

pub view Notes() {
  report = session.report

  <aside class="notes">
    <h2>"Evening {report.evening_number}"</h2>
    <p class="caption">{report.caption}</p>
    if report.advice is some(advice) { <p class="advice">{advice}</p> }
    if report.waiting > 0 { <LampKey/> }
    if report.followed is some(story) { <Followed story={story}/> }
    if report.last_result is some(result) {
      <h2>
        if report.phase == :closed { "Tonight" } else { "Last time" }
      </h2>
      <p class="result">{summary(result)}</p>
    }
  </aside>
}

view Followed(story: Story) {
  is_hurried = story.haste == :hurried

  <div class="followed">
    <h2>
      {story.title}
      if is_hurried { ", being hurried" }
    </h2>
    <p class="story">{story.news}</p>
    if story.haste != :off_the_rails {
      <button
        class="hurry small"
        class.primary={is_hurried}
        on.click={session.send(if is_hurried { :stop_hurrying } else { :hurry(story.guest) })}
      >
        if is_hurried { "Stop hurrying" } else { "Hurry this coat" }
      </button>
    }
  </div>
}

view LampKey() {
  <ul class="lamp-key" aria-label="The lamps on coats that have been asked for">
    for signal in Signal.all {
      (core, rim) = (channels(signal.core), channels(signal.rim))
      <li>
        <span
          class="lamp"
          style.background-color="rgb({core.0} {core.1} {core.2})"
          style.border-color="rgb({rim.0} {rim.1} {rim.2})"
        ></span>
        {signal.label}
      </li>
    }
  </ul>
}
