// The bar along the top of the page, and the notes under it.
import ../crowd/program { keynote_ends, keynote_starts }
import ../evening { Phase }
import ../scene/ink { channels }
import ../scene/lamps { Signal }
import ./session
import ./status { Story, in_seconds, summary }

// The parts of an evening, and the ticks that they start at.
const parts: List<(Phase, Int)> = [
  (:check_in, 0),
  (:keynote, keynote_starts),
  (:rush, keynote_ends),
]

pub view TopBar() {
  status = session.status

  <header class="bar top">
    <h1>"Ten Thousand Coats"</h1>
    <Timeline/>
    <dl class="figures">
      <div><dt>"Room for"</dt><dd>{status.capacity.with_commas()}</dd></div>
      <div><dt>"Coats hung"</dt><dd>{status.hanging.with_commas()}</dd></div>
      <div><dt>"Waiting"</dt><dd>{status.waiting.with_commas()}</dd></div>
      <div><dt>"In line"</dt><dd>{status.in_line.with_commas()}</dd></div>
      <div>
        <dt>"Average wait"</dt>
        <dd>
          if status.tally.average_wait() is some(ticks) { {in_seconds(ticks)} } else { "–" }
        </dd>
      </div>
      <div class.alarm={status.overdue > 0}>
        <dt>"Overdue"</dt><dd>{status.overdue.with_commas()}</dd>
      </div>
    </dl>
  </header>
}

view Timeline() {
  status = session.status

  <nav class="timeline" aria-label="Skip to a part of the evening">
    for (phase, starts) in parts key phase {
      is_now = phase == status.phase
      percent = if is_now {
        status.percent_done
      } else if Int(phase) < Int(status.phase) {
        100
      } else {
        0
      }
      <button class="plain" aria-current={is_now} on.click={session.send(:skip_to(starts))}>
        {phase.title}
        <span class="gauge"><span style.width="{percent}%"></span></span>
      </button>
    }
  </nav>
}

pub view Notes() {
  status = session.status

  <aside class="notes">
    <h2>"Evening {status.evening_number}"</h2>
    <p class="caption">{status.caption}</p>
    if status.advice is some(advice) { <p class="advice">{advice}</p> }
    if status.waiting > 0 { <LampKey/> }
    if status.followed is some(story) { <Followed story={story}/> }
    if status.last_result is some(result) {
      <h2>
        if status.phase == :closed { "Tonight" } else { "Last time" }
      </h2>
      <p class="result">{summary(result)}</p>
    }
  </aside>
}

view Followed(story: Story) {
  is_hurried = story.haste == :hurried

  <div class="followed">
    <h2>
      {story.title}
      if is_hurried { ", being hurried" }
    </h2>
    <p class="story">{story.news}</p>
    if story.haste != :off_the_rails {
      <button
        class="hurry small"
        class.primary={is_hurried}
        on.click={session.send(if is_hurried { :stop_hurrying } else { :hurry(story.guest) })}
      >
        if is_hurried { "Stop hurrying" } else { "Hurry this coat" }
      </button>
    }
  </div>
}

view LampKey() {
  <ul class="lamp-key" aria-label="The lamps on coats that have been asked for">
    for signal in Signal.all {
      (core, rim) = (channels(signal.core), channels(signal.rim))
      <li>
        <span
          class="lamp"
          style.background-color="rgb({core.0} {core.1} {core.2})"
          style.border-color="rgb({rim.0} {rim.1} {rim.2})"
        ></span>
        {signal.label}
      </li>
    }
  </ul>
}
