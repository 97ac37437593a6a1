// Which coats have been gathered into a band of their delegation's color, and which are still
// loose.
import ../crowd/program { Delegation }
import ../rules/rails { Coat, Rail }

pub type Bands { delegations: List<Delegation>, is_banded: List<Bool> }

pub fn Bands.new(take delegations: List<Delegation>) -> Bands {
  Bands { is_banded: List.filled(delegations.size, false), delegations }
}

pub fn Bands.add(edit self, coat: Coat) { @is_banded[coat] = true }

// The delegation of the coat on a hook, or none if the hook is empty or its coat is in a band.
pub fn Bands.loose_color(self, load: Coat?) -> Delegation? {
  coat = try load
  if @is_banded[coat] { none } else { @delegations[coat] }
}

pub fn Bands.loose_count(self, rail: Rail) -> Int {
  rail.hooks.count(load => @loose_color(load) is not none)
}

pub fn Bands.commonest_loose_color(self, rail: Rail) -> Delegation? {
  var counts = List.filled(Delegation.all.size, 0)
  for load in rail.hooks {
    if @loose_color(load) is some(color) { counts[Int(color)] += 1 }
  }

  Delegation.all.filter(color => counts[Int(color)] > 0).max_by(color => counts[Int(color)])
}
