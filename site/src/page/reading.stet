// What the trials' panel is showing.
import ../trial/logbook { Entry }
import ./drafting
import ./listing

// The last two are reports. An `unstored` one is of a trial that the browser couldn't keep.
pub type Showing = nothing | list | listed(id: Text) | unstored(Entry)

pub var showing = Showing.nothing

// The entry whose report is open.
pub live entry: Entry? = match @showing {
  :nothing | :list => none
  :listed(id) => listing.book.get(id)
  :unstored(unlisted) => unlisted
}

pub live is_of_present_plan = @entry is some(open) and open.report.plan == drafting.plan

pub fn show(take chosen: Showing) { @showing = chosen }

// Another tab may remove the entry that's being read.
task leave_a_lost_report {
  run while @showing is :listed(_) and @entry is none

  @showing = :list
}
