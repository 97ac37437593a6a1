// What the trials' panel is showing.
import page
import shading { Vec2 }
import ../plan/sketch { Subject }
import ../scene/shades { Shades }
import ../scene/strokes { Stroke }
import ../trial/logbook { Entry }
import ../trial/report { Report }
import ./drafting
import ./listing
import ./session

// The last two are reports. An `unstored` one is of a trial that the browser couldn't keep.
pub type Showing = nothing | list | listed(id: Text) | unstored(Entry)

pub var showing = Showing.nothing
pub live is_open = @showing != :nothing

// A folded report is still open, but has only its key and the figures that Look gives.
pub var is_folded = false

// The entry whose report is open.
pub live entry: Entry? = match @showing {
  :nothing | :list => none
  :listed(id) => listing.book.get(id)
  :unstored(unlisted) => unlisted
}

// The open report, if it's of the plan in the hall. Nothing else is ever shown there.
pub live present: Report? = if @entry is some(open) and open.report.plan == drafting.plan {
  open.report
} else {
  none
}

pub live loop_shades = @present.map(open => Shades.of(open))

// The part of the open report's plan that the player has asked about.
pub var subject: Subject? = none

pub live outlines = if @present is some(open) and @subject is some(chosen) {
  shades.outline_of(chosen, open.plan)
} else {
  List<Stroke>()
}

fn show(take chosen: Showing) { (@showing, @subject, @is_folded) = (chosen, none, false) }

// What was pressed may be about to go, so the focus moves to the panel.
pub fn turn_to(take chosen: Showing) {
  show(chosen)
  Window.focus(if @is_open { "trial-panel" } else { "plans-tried" })
}

// A trial ends by itself, so its report only takes the focus from the button that started it.
pub fn deliver(take finished: Showing) {
  show(finished)
  if page.exists("#try-plan:focus") { Window.focus("trial-panel") }
}

pub fn fold_or_unfold() { @is_folded = not @is_folded }

// While the loops are shaded, Look gives figures and sends for no coat.
pub fn look_at(place: Vec2) {
  open = @present else return session.send(:pick(place))
  @subject = sketch.subject_at(place, open.plan)
}

// Another tab may remove the entry that's being read.
task leave_a_lost_report {
  run while @showing is :listed(_) and @entry is none

  show(:list)
}

pub fn point_out(rail: Size) {
  open = @present else return
  @subject = :rail(rail)
  session.bring_into_view(open.plan.tracks[rail].points)
}
