// How an open letter is doing, as one resident sees it. Like a notice, this has no field that could
// hold anyone else's name or number.
import ../share/groups { Needed }
import ./letter { OpenLetter }

pub data Gathering {
  key id: Text,
  closes_at: Moment,
  last_pledged_at: Moment?,
  pledged: Int,  // and not yet named
  ready: Int,    // how many could be added now
  my_number: Needed?,
  my_take_backs: Int,
  may_add: Bool,
}

// `named` is how many names are on the letter.
pub fn Gathering.new(id: Str, letter: OpenLetter, named: Size, reader_id: Str) -> Gathering {
  // The page offers to add names, and says that a number is met, just when the reader is in the
  // group.
  claim result.may_add == groups.largest_group(letter.support.pledges, named).has(reader_id)

  // Their next pledge brings this back, to show which of their take-backs it follows.
  claim result.my_take_backs == letter.support.take_backs_by(reader_id)

  support = letter.support
  (ready, my_number) = (groups.largest_size(support.pledges, named), support.number_of(reader_id))
  Gathering {
    id,
    closes_at: letter.closes_at,
    last_pledged_at: letter.last_pledged_at,
    pledged: support.pledges.size,
    ready,
    my_number,
    my_take_backs: support.take_backs_by(reader_id),
    may_add: my_number is some(needed) and needed <= named + ready,
  }
}
