// The sheet that explains the cloakroom.
import widgets/dialog
import ../evening { patience }
import ./status { in_seconds }

var is_open = false

pub fn open() { @is_open = true }

// The children go at its end.
pub view Help(children: view()) {
  if @is_open {
    <dialog.Dialog class="help" aria-label="How it works" on.close={@is_open = false}>
      // The focus would otherwise go to Close, and scroll past the start.
      <h2 tabindex="-1" autofocus>"How it works"</h2>
      <p>
        "Ten thousand guests check their coats, hear a keynote, and all want to leave at once. Build them a cloakroom that has room for every coat, and keeps the wait short."
      </p>
      <ul>
        <li>
          "A loop turns as a whole, so fetching one coat moves every other coat on it nearer or farther away. Small loops come round sooner."
        </li>
        <li>
          "A hook holds one coat. A coat changes loops only at a transfer point, when it lines up with an empty hook. A long transfer point can reach over other loops."
        </li>
        <li>
          "A ticket is overdue after {in_seconds(patience)}. Nobody who asked later is then served, at any counter, until its coat has come."
        </li>
        <li>
          "Guests stand in line until a clerk takes their ticket. Clerks take tickets in rounds, and take none while one is overdue. A ticket's {in_seconds(patience)} start only when it's taken, so time in line makes nobody overdue."
        </li>
        <li>"In a quiet spell, loops that are joined sort each other's coats into bands."</li>
      </ul>
      <h3>"Hurrying a coat"</h3>
      <ul>
        <li>
          "Click a coat with Look to follow it, and press \"Hurry this coat\" under its story. Its owner still walks to the counter, and takes their turn in line."
        </li>
        <li>
          "Once their ticket is taken, their coat comes first. Its loop turns the shorter way to the counter, or to the nearest transfer point that leads there, and the next loop holds out an empty hook. The other loops carry on."
        </li>
        <li>
          "Even a hurried coat waits for an older ticket that's overdue, and for room on the next loop."
        </li>
        <li>
          "Hurrying ends when the coat is handed back, when you stop it or stop following that coat, or when the evening starts again. The guest counts in the evening's figures, but a trial is never hurried."
        </li>
      </ul>
      <h3>"Trying a plan out"</h3>
      <ul>
        <li>
          "One evening says little, since the crowds differ. \"Try this plan\" plays evenings 1 to 4 unseen, without your meddling. Changing the plan stops the trial."
        </li>
        <li>
          "Its report splits the average wait into time in line, and fetch time, which starts when the ticket is taken. The plan that you tried before is shown beside it."
        </li>
        <li>
          "While the report is open, the loops are shaded by the fetch time of the coats that hung on them when their tickets were taken, and the three slowest are numbered. Look then gives a loop's or a counter's figures. Fold the report to see more of the hall."
        </li>
        <li>
          "\"Plans tried\" ranks your plans by fewest coats kept on, and then by average wait. It keeps the best of your own plans, those that you name, and the six unnamed ones that you tried last."
        </li>
      </ul>
      <p>"To play by keyboard, press Tab until a sight appears in the middle of the hall."</p>
      children()
      <footer>
        <button class="primary" on.click={@is_open = false}>"Close"</button>
      </footer>
    </dialog.Dialog>
  }
}
