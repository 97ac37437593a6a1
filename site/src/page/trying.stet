// Runs a trial of the present plan. Each evening has a worker of its own, which gets a copy of the
// plan and can reach nothing else, so the page carries on meanwhile.
import worker
import widgets/toasts
import ../crowd/tally { Tally }
import ../plan/plan { Plan }
import ../trial/rehearsal { Rehearsal }
import ../trial/report { Report, evening_numbers }
import ./drafting
import ./list_changes
import ./session

const ticks_between_updates = 500

// How far each evening has got, by its number.
var percents = Map<Int, Int>()
pub live percent_done = @percents.values().sum() / evening_numbers.size

pub action try_plan() {
  skip if running

  // These are the only ways to reach the evening on show, and to change the plan. The exception is
  // another tab's doing, which the compiler counts wherever the plan is read.
  claim never uses session.send except [drafting.follow_other_tab]
  claim never uses drafting.commit

  plan = drafting.plan
  if plan.counters.is_empty() {
    return toasts.show("This plan needs a counter before it can be tried.")
  }

  @percents.clear()
  outcomes = await all_of(evening_numbers, number => await rehearse(plan, number))
  if outcomes.has(none) {
    return toasts.show(
      "The trial couldn't be loaded. Reload the page, and try again.",
      kind: :error,
    )
  }

  list_changes.make(:add(Report.new(plan, outcomes.filter_map(outcome => outcome))))
}

// Returns none if the browser couldn't start a worker.
fn rehearse(plan: Plan, number: Int) -> Tally? {
  var kept = try await worker.keep(() => Rehearsal.new(plan, number))
  loop {
    match await kept.run((edit rehearsal) => rehearsal.play(ticks_between_updates)) {
      :playing(percent) => @percents[number] = percent
      :over(tally) => {
        @percents[number] = 100
        return tally
      }
    }
  }
}

task stop_when_plan_changes {
  restart on drafting.plan

  if try_plan.running {
    try_plan.stop()
    toasts.show("The plan has changed, so its trial was stopped.")
  }
}
