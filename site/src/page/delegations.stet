// The list of delegations. Pointing at one or tabbing to it picks out its coats, and pressing it
// sends it home early. A finger can't point, so its tap only picks one out or lets go of it, and
// another button sends it home.
import icons { Icon }
import ../crowd/program { Delegation }
import ../scene/ink { channels }
import ./session

// A window that has room shows the list whether it's open or not.
pub var is_open = false

// The mouse or the keyboard is on one, and a finger has tapped the other.
var pointed_at: Delegation? = none
var tapped: Delegation? = none
live picked_out = if @pointed_at is none { @tapped } else { @pointed_at }

// Not every browser's click says whether a finger made it, so this is noted as the press begins.
var is_touching = false

task show_picked_out {
  restart on @picked_out

  session.send(:highlight(@picked_out))
}

fn let_go() { (@pointed_at, @tapped) = (none, none) }

fn open_or_close() {
  @is_open = not @is_open
  let_go()
}

fn press(delegation: Delegation, event: PointerEvent) {
  // A key's click has a count of 0.
  is_tap = event.touch or (@is_touching and event.click_count > 0)
  if not is_tap { return session.send(:send_home(delegation)) }
  was_tapped = @tapped == delegation
  let_go()
  if not was_tapped { @tapped = delegation }

  // If a tablet is then turned upright, the finger still needs the list, to let go.
  @is_open = true
}

fn send_home(delegation: Delegation) {
  session.send(:send_home(delegation))
  let_go()
}

pub view Delegations() {
  <button class="ghost list-opener" aria-expanded={@is_open} on.click={open_or_close()}>
    <Icon name={if @is_open { icons.chevron_down } else { icons.users }}/>
    "Delegations"
  </button>
  <aside class="delegations" on.pointerdown={@is_touching = event.touch}>
    <h2>"Send home early"</h2>
    for delegation in Delegation.all { <Name delegation={delegation}/> }
    if @tapped is some(delegation) {
      <button class="primary small send" on.click={send_home(delegation)}>
        "Send the {delegation.title} home"
      </button>
    } else {
      <p class="tap-hint">"Tap one to pick out its coats."</p>
    }
  </aside>
}

view Name(delegation: Delegation) {
  (red, green, blue) = channels(delegation.color)

  <button
    class="plain name"
    aria-current={@tapped == delegation}
    on.pointerenter={if not event.touch { @pointed_at = delegation }}
    on.pointerleave={@pointed_at = none}
    on.keyup={if event.key == "Tab" { @pointed_at = delegation }}
    on.blur={@pointed_at = none}
    on.click={press(delegation, event)}
  >
    <span class="swatch" style.background-color="rgb({red} {green} {blue})"></span>
    {delegation.title}
  </button>
}
