// What the trials' panel is showing.
import ../scene/shades { Shades }
import ../trial/logbook { Entry }
import ../trial/report { Report }
import ./drafting
import ./listing

// The last two are reports. An `unstored` one is of a trial that the browser couldn't keep.
pub type Showing = nothing | list | listed(id: Text) | unstored(Entry)

pub var showing = Showing.nothing

// The entry whose report is open.
pub live entry: Entry? = match @showing {
  :nothing | :list => none
  :listed(id) => listing.book.get(id)
  :unstored(unlisted) => unlisted
}

// The open report, if it's of the plan in the hall. Nothing else is ever shown there.
pub live present: Report? = if @entry is some(open) and open.report.plan == drafting.plan {
  open.report
} else {
  none
}

pub live shading = @present.map(open => Shades.of(open))

pub fn show(take chosen: Showing) { @showing = chosen }

// Another tab may remove the entry that's being read.
task leave_a_lost_report {
  run while @showing is :listed(_) and @entry is none

  @showing = :list
}
