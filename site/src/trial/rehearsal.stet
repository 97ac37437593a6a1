// One evening of a trial. Nobody sees it, and nothing outside this file can touch it.
import ../crowd/program { Program, keynote_ends }
import ../crowd/tally { Tally }
import ../evening { Evening }
import ../plan/plan { Plan }

pub type Rehearsal { evening: Evening }
  claim @evening.room.hurried is none

// `number` picks the crowd, as it does for the evening on show.
pub fn Rehearsal.new(plan: Plan, number: Int) -> Rehearsal {
  Rehearsal { evening: Evening.new(plan, Program.new(number)) }
}

pub type Progress = playing(percent: Int) | over(Tally)

// Plays on for this many ticks, or until the last guest has gone.
pub fn Rehearsal.play(edit self, ticks: Int) -> Progress {
  claim never uses Evening.send_home except [Evening.step]
  claim never uses Evening.build

  for _ in 0..ticks {
    if @evening.phase() == :closed { return :over(@evening.crowd.tally) }
    @evening.step()
  }

  // The rush has no set length, and is about half the work.
  (now, crowd) = (@evening.room.now, @evening.crowd)
  :playing(min(now, keynote_ends) * 50 / keynote_ends + crowd.gone_count * 50 / crowd.stages.size)
}
