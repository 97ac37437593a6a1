// The evening's program: who is coming, and when they arrive and leave.
import random
import ../rules/cloakroom { Guest }

pub const guest_count = 10_000
pub const ticks_per_second = 80

pub const keynote_starts = 75 * ticks_per_second
pub const keynote_ends = 165 * ticks_per_second

// Delegations set off in turn, and each takes longer than its turn, so that several are mixed up
// together at any time.
const arrival_turn = 5 * ticks_per_second
const arrival_spread = 12 * ticks_per_second
const departure_turn = 2 * ticks_per_second
const departure_spread = 5 * ticks_per_second

pub table Delegation | title: Str      | color: u32 {
  astronomers        | "Astronomers"   | 0x4f6bff
  beekeepers         | "Beekeepers"    | 0xffc41f
  cartographers      | "Cartographers" | 0x12b5a0
  dentists           | "Dentists"      | 0xf3ecdc
  entomologists      | "Entomologists" | 0x9bd42c
  florists           | "Florists"      | 0xff8fb8
  geologists         | "Geologists"    | 0xb9713c
  horologists        | "Horologists"   | 0x9b5cf0
  illustrators       | "Illustrators"  | 0xff7a22
  jugglers           | "Jugglers"      | 0xe8304a
  knitters           | "Knitters"      | 0x62c9ff
  librarians         | "Librarians"    | 0xd636b8
}

// Some guests with consecutive numbers, who set off at the same tick.
pub data Party { first: Guest, size: Size, sets_off: Int }

// `delegations` says which each guest belongs to. Those in one delegation have consecutive numbers.
// The arrivals and departures are in order of time.
pub data Program { delegations: List<Delegation>, arrivals: List<Party>, departures: List<Party> }

pub fn Program.new(seed: Int, guests: Size = guest_count) -> Program {
  var rng = random.new(seed)
  var program = Program { delegations: [], arrivals: [], departures: [] }
  (arrival_turns, departure_turns) = (shuffled_turns(edit rng), shuffled_turns(edit rng))
  for index, size in delegation_sizes(edit rng, guests) {
    first = program.delegations.size
    program.delegations.grow_by(size, Delegation.all[index])
    arriving = Party { first, size, sets_off: arrival_turns[index] * arrival_turn }
    leaving = Party {
      first,
      size,
      sets_off: keynote_ends + departure_turns[index] * departure_turn,
    }

    program.arrivals.append(split(arriving, arrival_spread, edit rng))
    program.departures.append(split(leaving, departure_spread, edit rng))
  }

  // A few people always slip out during the keynote.
  for _ in 0..guests / 1000 {
    sets_off = rng.between(keynote_starts, keynote_ends)
    program.departures.push(Party { first: rng.below(guests), size: 1, sets_off })
  }

  program.arrivals.sort_by(party => party.sets_off)
  program.departures.sort_by(party => party.sets_off)
  program
}

fn shuffled_turns(edit rng: random.Rng) -> List<Int> {
  var turns = List.filled_by(Delegation.all.size, turn => Int(turn))
  rng.shuffle(edit turns)
  turns
}

fn delegation_sizes(edit rng: random.Rng, guests: Size) -> List<Size> {
  weights = Delegation.all.map(_ => rng.between(60, 140))
  var sizes: List<Size> = weights.map(weight => guests * weight / weights.sum())
  sizes[0] += guests - sizes.sum()
  sizes
}

// Breaks a delegation into small parties, which set off over `spread` ticks.
fn split(whole: Party, spread: Int, edit rng: random.Rng) -> List<Party> {
  var parties = List<Party>(), placed: Size = 0
  while placed < whole.size {
    size = min(rng.between(3, 14), whole.size - placed)
    parties.push(Party {
      first: whole.first + placed,
      size,
      sets_off: whole.sets_off + rng.below(spread),
    })

    placed += size
  }

  parties
}
