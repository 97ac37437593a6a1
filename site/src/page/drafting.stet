// The player's floor plan, and the tools that change it.
import shading { Vec2 }
import storage
import extra/undo
import widgets/dialog
import widgets/toasts
import ../plan/plan { Piece, Plan, Refusal }
import ../plan/presets { Preset }
import ../plan/sketch
import ../scene/ghost { Ghost }
import ../world { Command }
import ./listing
import ./session

pub table Tool | label: Str | hint: Str {
  look         | "Look"     | "Click a coat to send for it. Drag to move, and scroll to zoom."
  rail         | "Loop"     | "Draw a loop, or click for a circle. Click inside one to nest another."
  transfer     | "Transfer" | "Click between two loops, or drag from one to another."
  counter      | "Counter"  | "Click beside a loop, where there's room for a crowd."
  erase        | "Erase"    | "Click a piece to remove it. The evening is then played again without it."
}

live saved = storage.slot<Plan?>("floor plan", none, on.outside_change: follow_other_tab())

pub var plan = @saved.value else Preset.peacock.plan()
pub var tool = Tool.look

var history = undo.History<Plan>.new(max_steps: 50)
pub live can_undo = @history.can_undo()
pub live can_redo = @history.can_redo()

// The places that the pointer has passed since it was pressed, and where it is when it's not.
var stroke: List<Vec2> = []
var hovering: Vec2? = none

pub live is_drawing = not @stroke.is_empty()

// What the tool would do if the pointer were let go, or clicked, now.
pub live preview = preview_of(@tool, @stroke, @hovering, @plan)

pub fn choose(chosen: Tool) { (@tool, @stroke) = (chosen, []) }

pub fn press(place: Vec2) { @stroke = [place] }

pub fn point(place: Vec2?) { @hovering = place }

pub fn drag_to(place: Vec2) {
  if @stroke.last() is some(last) and (place - last).length() > 0.4 { @stroke.push(place) }
}

pub fn abandon() { @stroke = [] }

pub fn release() {
  drawn = replace(edit @stroke, [])
  last = drawn.last() else return
  if @tool == :erase { return erase(sketch.piece_at(last, @plan) else return) }
  {
    piece = proposal(@tool, drawn, @plan) else return
    @history.change(edit @plan, it => it.add(piece))
    commit(:build(piece))
  } catch reason {
    toasts.show(reason.message, duration: 3s)
  }
}

fn erase(piece: Piece) {
  @history.change(edit @plan, it => it.remove(piece))
  commit(:switch_to(@plan))
}

// The player is asked before a plan is replaced, unless they can choose it again.
pub action load(chosen: Plan) {
  skip if running

  if listing.book.entry_of(@plan) is none and Preset.of(@plan) is none {
    is_sure = await dialog.confirm(
      "Replace your plan?",
      detail: "Undo can bring it back, but only until you leave this page.",
      accept: "Replace",
      decline: "Keep mine",
      is_destructive: true,
    )
    if not is_sure { return }
  }

  @history.change(edit @plan, it => it = copy chosen)
  commit(:switch_to(@plan))
  if chosen == Plan.empty() { choose(:rail) }
}

pub fn take_back() {
  if @history.undo(edit @plan) { commit(:switch_to(@plan)) }
}

pub fn put_back() {
  if @history.redo(edit @plan) { commit(:switch_to(@plan)) }
}

// All tabs share one plan. This tab's history is cleared, or Undo would erase the other's work.
fn follow_other_tab() {
  @plan = @saved.value else return
  @history.clear()
  session.send(:switch_to(@plan))
}

// Saves a change to the plan, and tells the world about it.
fn commit(take change: Command) {
  @saved.set(@plan)
  session.send(change)
}

// A hand that only meant to click may still move a little.
fn is_tap(drawn: [Vec2]) -> Bool { drawn.all(place => (place - drawn[0]).length() < 1.2) }

fn proposal(with_tool: Tool, drawn: [Vec2], on_plan: Plan) -> Piece? fails Refusal {
  (first, last) = (try drawn.first(), try drawn.last())
  match with_tool {
    :look | :erase => none
    :rail if is_tap(drawn) => sketch.tapped_loop(first, on_plan)
    :rail => sketch.drawn_loop(drawn, on_plan)
    :transfer if is_tap(drawn) => sketch.tapped_transfer(first, on_plan)
    :transfer => sketch.drawn_transfer(first, last, on_plan)
    :counter => sketch.tapped_counter(last, on_plan)
  }
}

fn preview_of(with_tool: Tool, drawn: [Vec2], pointer: Vec2?, on_plan: Plan) -> Ghost? {
  // A loop that's half drawn can't be judged yet.
  if with_tool == :rail and not is_tap(drawn) { return :scribble(drawn) }
  gesture: List<Vec2> = if drawn.is_empty() { [try pointer] } else { copy drawn }
  if with_tool == :erase {
    return :refused(try sketch.piece_at(try gesture.last(), on_plan))
  }

  piece = try (proposal(with_tool, gesture, on_plan) catch _ {
    return if is_tap(gesture) { none } else { :scribble([gesture[0], try gesture.last()]) }
  })

  if on_plan.refusal(piece) is none { :allowed(piece) } else { :refused(piece) }
}
