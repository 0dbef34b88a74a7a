// Finds the largest group of supporters whose conditions are all met together.

pub const max_needed = 999

// How many signers there must be, counting the supporter, before the supporter is named.
pub type Needed = Int where 1 <= it <= max_needed, "Choose a number from 1 to 999."

// Each supporter's number, by their id.
pub type Pledges = Map<Text, Needed>

// The size of the largest group, which is 0 if there's none. `named` is how many names are on the
// letter already. They count toward everyone's number, but aren't part of the group.
//
// This starts from everyone, and drops those who need more signers than are left, until nobody
// does. Building a group up one at a time would miss ten people who each ask for ten.
pub fn largest_size(pledges: Pledges, named: Size = 0) -> Int {
  claim willing_at(pledges, named + result) == result
  claim every size: Int {
    if size > result and size <= pledges.size { willing_at(pledges, named + size) < size }
  }

  var size: Int = pledges.size
  loop {
    invariant willing_at(pledges, named + size) <= size <= pledges.size
    invariant every larger: Int {
      if larger > size and larger <= pledges.size { willing_at(pledges, named + larger) < larger }
    }

    willing = willing_at(pledges, named + size)
    if willing == size { return size }
    size = willing
  }
}

// How many supporters would sign a letter that had this many signers.
fn willing_at(pledges: Pledges, size: Int) -> Int { pledges.count((_, needed) => needed <= size) }

pub fn largest_group(pledges: Pledges, named: Size = 0) -> Pledges {
  claim result.size == largest_size(pledges, named)

  // Nobody is named without a pledge, or among fewer signers than they asked for.
  claim every id, needed in result { pledges.get(id) == needed and needed <= named + result.size }

  total = named + largest_size(pledges, named)
  pledges.filter((_, needed) => needed <= total)
}

// Take any group at all whose conditions are met together. Everyone in it is in the largest group.
pub proof fn nobody_is_left_out(pledges: Pledges, named: Size, group: Pledges) {
  require every id, needed in group { pledges.get(id) == needed and needed <= named + group.size }
  claim every id, _ in group { largest_group(pledges, named).has(id) }

  // They're all among those who would sign at the group's size, so there are enough of those.
  willing = pledges.entry_list().filter(entry => entry.value <= named + group.size)
  pigeonhole(group.entry_list(), entry => entry.key, willing.map(entry => entry.key))
  prove group.size <= willing_at(pledges, named + group.size)
  prove group.size <= largest_size(pledges, named)
}
