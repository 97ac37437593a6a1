// The controller decides, tick by tick, how each rail turns and which coats cross. It can only act
// through the Cloakroom, so a mistake here can make guests wait but can't break a rule.
import ../rules/cloakroom { Cloakroom }
import ./errand { Errand }
import ./fetching { Haul }
import ./routes { Routes }
import ./steering { Orders }
import ./stowing

// What the rails do when they have no coats to fetch.
pub type Chore = rest | stow

pub type Controller { pub readonly routes: Routes, pub readonly hauls: List<Haul> = [] }

// A cloakroom needs a new controller whenever something is built in it.
pub fn Controller.of(room: Cloakroom) -> Controller { Controller { routes: Routes.of(room) } }

// Runs the cloakroom for one tick, and returns the errands that it finished.
pub fn Controller.step(edit self, edit room: Cloakroom, chore: Chore = :rest) -> List<Errand> {
  served = fetching.hand_on(edit room, @routes)
  var orders = Orders.new(room.rails.all.size)
  fetching.steer(edit @hauls, edit orders, room, @routes)
  match chore {
    :rest => {}
    :stow => {
      stowing.pass_back(edit room, @routes)
      stowing.steer(edit orders, room, @routes)
    }
  }

  for rail, order in orders.by_rail {
    if order is some(:turn(direction)) { room.turn(rail, direction) }
  }

  room.tick()
  served
}
