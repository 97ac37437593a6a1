// Which report the player is reading.
import ../trial/report { Report }
import ./drafting

pub var open_report: Report? = none

pub live is_of_present_plan = @open_report is some(open) and open.plan == drafting.plan

pub fn read(take chosen: Report) { @open_report = chosen }

pub fn close() { @open_report = none }
