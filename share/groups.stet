// Finds the largest group of supporters whose conditions are all met together.

pub const max_needed = 999

// How many signers there must be, counting the supporter, before the supporter is named.
pub type Needed = Int where 1 <= it <= max_needed, "Choose a number from 1 to 999."

// Each supporter's number, by their id.
pub type Pledges = Map<Text, Needed>

// The size of the largest group, which is 0 if there's none.
//
// This starts from everyone, and drops those who need more signers than are left, until nobody
// does. Building a group up one at a time would miss ten people who each ask for ten.
pub fn largest_size(pledges: Pledges) -> Int {
  claim willing_at(pledges, result) == result
  claim every size: Int {
    if size > result { willing_at(pledges, size) < size }
  }

  var size: Int = pledges.size
  loop {
    invariant willing_at(pledges, size) <= size
    invariant every larger: Int {
      if larger > size { willing_at(pledges, larger) < larger }
    }

    willing = willing_at(pledges, size)
    if willing == size { return size }
    size = willing
  }
}

// How many supporters would sign a letter that had this many signers.
fn willing_at(pledges: Pledges, size: Int) -> Int { pledges.count((_, needed) => needed <= size) }

pub fn largest_group(pledges: Pledges) -> Pledges {
  claim result.size == largest_size(pledges)

  // Nobody is named without a pledge, or among fewer signers than they asked for.
  claim every id, needed in result { pledges.get(id) == needed and needed <= result.size }

  size = largest_size(pledges)
  pledges.filter((_, needed) => needed <= size)
}

// Take any group at all whose conditions are met together. Everyone in it is in the largest group.
pub proof fn nobody_is_left_out(pledges: Pledges, group: Pledges) {
  require every id, needed in group { pledges.get(id) == needed and needed <= group.size }
  claim every id, _ in group { largest_group(pledges).has(id) }

  // They're all among those who would sign at the group's size, so there are enough of those.
  willing = pledges.entry_list().filter(entry => entry.value <= group.size)
  pigeonhole(group.entry_list(), entry => entry.key, willing.map(entry => entry.key))
  prove group.size <= willing_at(pledges, group.size)
  prove group.size <= largest_size(pledges)
}
