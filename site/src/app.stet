// The page: the hall fills the window, with its controls round the edges.
import widgets/dialog
import widgets/toasts
import widgets/tooltips
import ./control/controller { Controller }
import ./page/dashboard { Notes, TopBar }
import ./page/delegations
import ./page/hall_view { Hall }
import ./page/help { Help }
import ./page/keys { Shortcuts }
import ./page/list_changes
import ./page/list_view { NameDialog }
import ./page/listing
import ./page/reading
import ./page/session
import ./page/toolbar { Toolbar }
import ./rules/cloakroom { Cloakroom }

// The claims on Controller.step limit how far a rail turns in a tick, and nothing goes round them.
claim never uses Cloakroom.turn except [Controller.step]

// Changes to the list of plans tried wait their turn, and nothing goes round that.
claim never uses listing.reload except [list_changes.make]
claim never uses listing.add except [list_changes.make]
claim never uses listing.store except [list_changes.make]
claim never uses listing.remove except [list_changes.make]

// The classes say what's open, for "The layouts" in style.css.
view Page() {
  <main
    class="dark"
    class.delegations-open={delegations.is_open}
    class.panel-open={reading.is_open}
    class.panel-unfolded={reading.is_open and not reading.is_folded}
    class.panel-in-front={reading.is_open and not delegations.is_open}
    on.keydown={keys.run_shortcut(event)}
  >
    <Hall/>
    <TopBar/>
    <Notes/>
    <Toolbar/>
    if session.has_gpu == false {
      <p class="alert no-gpu">"This page needs WebGPU to draw the hall."</p>
    }
    <Help><Shortcuts/></Help>
    <NameDialog/>
    <dialog.ConfirmDialog/>
    <toasts.ToastList/>
    <tooltips.Tooltips/>
  </main>
}
