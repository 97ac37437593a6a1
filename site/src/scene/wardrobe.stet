// Where each coat is drawn. A coat that has changed hooks is shown hopping from the old to the new.
import shading { Vec2, direction, smoothstep, vec2 }
import ../evening { Evening }
import ../plan/plan { Plan }
import ../rules/rails { Coat, Hook }
import ./coat { Look }
import ./ink { Cloths }
import ./people { People }
import ./spin { Spin }

const hop_seconds: F32 = 0.22

// `hook` is where the coat hung when it was last drawn, and `at` is the place that it was drawn at.
// `hop` runs from 0 to 1 as it comes from `from`.
data Trail { hook: Hook? = none, at: Vec2, from: Vec2, hop: F32 = 1 }

pub type Wardrobe { trails: List<Trail>, pub readonly looks: List<Look> = [] }

pub fn Wardrobe.new(coat_count: Size) -> Wardrobe {
  Wardrobe { trails: List.filled(coat_count, Trail { at: Vec2.zero(), from: Vec2.zero() }) }
}

// Where a coat's hook was last drawn, or none if it isn't on the rails.
pub fn Wardrobe.place_of(self, coat: Coat) -> Vec2? {
  if @trails[coat].hook is none { none } else { @trails[coat].at }
}

// The coat that's drawn on top at a place.
pub fn Wardrobe.coat_under(self, place: Vec2) -> Coat? {
  (try @looks.last_where(look => look.covers(place))).coat
}

pub fn Wardrobe.follow(
  edit self,
  evening: Evening,
  plan: Plan,
  spins: [Spin],
  people: People,
  cloths: Cloths,
  seconds: F32,
) {
  @looks.clear()
  var hopping = List<Look>()
  for index, rail in evening.room.rails.all {
    (turned, lean) = (spins[index].turned, direction(-spins[index].lean))
    for number, load in rail.hooks {
      coat = load else continue
      pose = plan.tracks[index].pose(F32(number) + turned)
      edit trail = @trails[coat]
      trail.head_for(Hook { rail: index, number }, pose.hook_place(), seconds)
      look = Look.of(
        coat,
        cloths.worn_by(evening.delegations[coat]),
        trail.at,
        pose.outward().rotate(lean),
      )
      if trail.hop < 1 { hopping.push(look) } else { @looks.push(look) }
    }
  }

  // A coat that has been handed back shrinks as it flies to its owner, who's then drawn wearing it.
  for coat, edit trail in @trails {
    if evening.room.rails.places[coat] is not none or (trail.hook is none and trail.hop == 1) {
      continue
    }

    trail.head_for(none, people.place_of(coat) else trail.at, seconds)
    hang = vec2(0, 1 - trail.hop * 0.8)
    hopping.push(Look.of(coat, cloths.worn_by(evening.delegations[coat]), trail.at, hang))
  }

  // Coats in the air are drawn last, over the others.
  @looks.append(hopping)
}

fn Trail.head_for(edit self, hook: Hook?, place: Vec2, seconds: F32) {
  if hook != @hook {
    (@from, @hop) = (if @hook is none { place } else { @at }, 0)
  }

  @hook = hook
  @hop = min(@hop + seconds / hop_seconds, 1)
  @at = @from.mix(place, smoothstep(0, 1, @hop))
}
