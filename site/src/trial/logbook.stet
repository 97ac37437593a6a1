// The list of plans that have been tried.
import codec
import json { Json }
import sha256
import ../crowd/tally { Tally }
import ../plan/plan { Plan }
import ./report { Report }

const most_unnamed = 6

// `first_tried` and `last_tried` count trials, so a clock that's put back can't upset their order.
// `is_named` says that the title came from the player.
pub data Entry {
  key id: Text,
  report: Report,
  title: Text,
  is_named: Bool = false,
  first_tried: Int,
  last_tried: Int,
}

pub Entry is Json { is_saved = true }

pub data Logbook { entries: List<Entry> = [] }

pub fn Logbook.get(self, id: Str) -> read Entry? { @entries.first_where(entry => entry.id == id) }

pub fn Logbook.entry_of(self, plan: Plan) -> read Entry? {
  @entries.first_where(entry => entry.report.plan == plan)
}

// The entry to list for a trial that has just ended. Only a ready-made plan has a
// `ready_made_title`.
pub fn Logbook.entry_for(self, take report: Report, ready_made_title: Str?) -> Entry {
  claim identical(result.report, report)
  claim every other in @entries { other.last_tried < result.last_tried }

  // A plan that's listed keeps its entry, and no other entry's title is handed to a new one.
  claim if @entries.any(other => other.report.plan == report.plan) {
    any other in @entries {
      other.report.plan == report.plan
        and other.id == result.id
        and other.title == result.title
        and other.is_named == result.is_named
        and other.first_tried == result.first_tried
    }
  } else {
    not result.is_named and match ready_made_title {
      some(title) => result.title == title
      none => every other in @entries { other.title != result.title }
    }
  }

  trial = (@entries.map(entry => entry.last_tried).max() else 0) + 1
  if @entry_of(report.plan) is some(listed) { return Entry { ..listed, report, last_tried: trial } }
  title = if ready_made_title is some(given) { Text(given) } else { @numbered_title(trial) }
  Entry { id: id_of(report.plan), report, title, first_tried: trial, last_tried: trial }
}

// Two tabs that try one plan at the same moment give it the same id, so it's still listed once.
fn id_of(plan: Plan) -> Text { codec.hex(sha256.sha256(json.encode(plan))) }

// The player may have named an entry "Plan 7", or just "7".
fn Logbook.numbered_title(self, least: Int) -> Text {
  var number = least
  while @entries.any(entry => entry.title == "Plan {number}" or entry.title == "{number}") {
    number += 1
  }

  "Plan {number}"
}

// Adds an entry, in place of any that has its id.
pub fn Logbook.put(edit self, take entry: Entry) {
  @remove(entry.id)
  @entries.push(entry)
}

pub fn Logbook.remove(edit self, id: Str) { @entries.retain(entry => entry.id != id) }

pub fn Logbook.without(self, id: Str) -> Logbook {
  Logbook { entries: @entries.filter(entry => entry.id != id) }
}

// The entries that have to go: those with no name, apart from the six that were tried last and the
// best of the player's own. Every plan is the player's own, unless it's in `ready_made_plans`.
pub fn Logbook.surplus(self, ready_made_plans: [Plan]) -> List<Entry> {
  // One of the player's own plans only goes if another of their own ranks above it.
  claim every gone in result {
    ready_made_plans.has(gone.report.plan) or any other in @entries {
      not ready_made_plans.has(other.report.plan) and other.standing().is_above(gone.standing())
    }
  }

  // 6 is written out, and isn't `most_unnamed`, so that a slip in that fails the proof.
  claim every gone in result {
    not gone.is_named
      and @entries.count(it => not it.is_named and it.last_tried > gone.last_tried) >= 6
  }

  claim every entry in @entries {
    can_be_spared = ready_made_plans.has(entry.report.plan) or any other in @entries {
      not ready_made_plans.has(other.report.plan) and other.standing().is_above(entry.standing())
    }

    if not entry.is_named
        and @entries.count(it => not it.is_named and it.last_tried > entry.last_tried) >= 6
        and can_be_spared {
      result.any(gone => gone.id == entry.id)
    }
  }

  @entries.filter(
    entry => not entry.is_named
      and @entries.count(it => not it.is_named and it.last_tried > entry.last_tried) >= most_unnamed
      and not @is_players_best(entry, ready_made_plans)
  )
}

fn Logbook.is_players_best(self, entry: Entry, ready_made_plans: [Plan]) -> Bool {
  not ready_made_plans.has(entry.report.plan)
    and not @entries.any(
      other => not ready_made_plans.has(other.report.plan)
        and other.standing().is_above(entry.standing())
    )
}

// The other plan whose latest trial came last before this entry's.
pub fn Logbook.tried_before(self, entry: Entry) -> Entry? {
  claim if result is some(found) {
    any other in @entries { identical(other, found) }
  }

  claim if result is some(found) { found.id != entry.id and found.last_tried < entry.last_tried }
  claim every other in @entries {
    if other.id != entry.id and other.last_tried < entry.last_tried {
      result is some(found) and other.last_tried <= found.last_tried
    }
  }

  @entries
    .filter(other => other.id != entry.id and other.last_tried < entry.last_tried)
    .max_by(other => other.last_tried)
}

// ## Ranking

// What an entry is ranked by.
pub data Standing { overall: Tally, first_tried: Int }

fn Entry.standing(self) -> Standing {
  Standing { overall: @report.overall(), first_tried: @first_tried }
}

fn Standing.is_above(self, other: Standing) -> Bool {
  if @overall.kept != other.overall.kept { return @overall.kept < other.overall.kept }
  (waits, other_waits) = (@overall.waits(), other.overall.waits())
  if waits.is_quicker_than(other_waits) { return true }
  not other_waits.is_quicker_than(waits) and @first_tried < other.first_tried
}

// Each entry with its standing, best first.
pub fn Logbook.ranked(self) -> List<(Entry, Standing)> {
  var ranking = @entries.map(entry => (entry, entry.standing()))
  ranking.sort_with((one, other) => one.1.is_above(other.1))
  ranking
}
