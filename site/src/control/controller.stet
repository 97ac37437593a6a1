// The controller decides, tick by tick, how each rail turns and which coats cross. It can only act
// through the Cloakroom, so a mistake here can make guests wait but can't break a rule.
import ../crowd/program { Delegation }
import ../rules/cloakroom {
  Cloakroom, has_same_fixtures, hurries_until_handed_back, is_next_moment,
}
import ../rules/rails { is_unturned, is_within_one_hook }
import ./errand { Errand, accounts_for }
import ./fetching { Haul }
import ./routes { Routes }
import ./steering { Orders }
import ./stowing
import ./tidying { Tidying }

// What the rails do when they have no coats to fetch.
pub type Chore = rest | stow | tidy

pub type Controller {
  pub readonly routes: Routes,
  pub readonly hauls: List<Haul> = [],
  pub readonly tidying: Tidying,
}

// `delegations` says who arrived together.
pub fn Controller.new(room: Cloakroom, delegations: [Delegation]) -> Controller {
  Controller { routes: Routes.of(room), tidying: Tidying.new(delegations) }
}

// Call this whenever something has been built in the cloakroom.
pub fn Controller.survey(edit self, room: Cloakroom) { @routes = Routes.of(room) }

// Runs the cloakroom for one tick, and returns the errands that it finished.
pub fn Controller.step(edit self, edit room: Cloakroom, chore: Chore = :rest) -> List<Errand> {
  claim is_next_moment(old room, room)
  claim accounts_for(result, old room, room)
  claim hurries_until_handed_back(old room, room)

  // A rail is turned at most once, so it can't go far and come back within the tick.
  claim before Cloakroom.turn(_, rail, _) { not Cloakroom.turn(rail: rail) called }

  served = fetching.hand_on(edit room, @routes)
  var orders = Orders.new(room.rails.all.size)
  fetching.steer(edit @hauls, edit orders, room, @routes)
  match chore {
    :rest => {}
    :stow => {
      stowing.pass_back(edit room, @routes)
      stowing.keep_turning(edit orders, room, @routes)
    }
    :tidy => @tidying.work(edit room, @routes, edit orders)
  }

  // A rail with nothing to do ticks over at a quarter of its speed.
  if room.now % 4 == 0 { stowing.keep_turning(edit orders, room, @routes) }

  for rail, order in orders.by_rail {
    invariant every later: Size { later < rail or not Cloakroom.turn(rail: later) called }

    // The rails that have had their orders have turned by at most a hook, and the rest not at all.
    invariant every index, before in old room.rails.all {
      if index < rail {
        is_within_one_hook(before, room.rails.all[index])
      } else {
        is_unturned(before, room.rails.all[index])
      }
    }

    if order is some(:turn(direction)) { room.turn(rail, direction) }
  }

  room.tick()
  served
}
