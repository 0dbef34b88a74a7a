// An unsent letter, as one resident sees it on the board. A notice has no field that could hold
// anyone else's name or number.
import ../share/groups { Needed }
import ./letter { UnsentLetter, Wording }

pub data Notice {
  key id: Text,
  wording: Wording,
  posted_at: Moment,
  active_at: Moment,
  is_mine: Bool,
  is_fixed: Bool,
  pledged: Int,
  ready: Int,  // how many would be named if it were sent now
  my_number: Needed?,
  my_take_backs: Int,
  may_send: Bool,
}

pub fn Notice.new(id: Str, letter: UnsentLetter, reader_id: Str) -> Notice {
  // The page offers Send, and says that a number is met, just when the reader is in the group.
  claim result.may_send == groups.largest_group(letter.support.pledges).has(reader_id)

  // Their next pledge brings this back, to show which of their take-backs it follows.
  claim result.my_take_backs == letter.support.take_backs_by(reader_id)

  // Its last activity is the later of its two saved times.
  claim if letter.stirred_at is some(at) and at > letter.posted_at {
    result.active_at == at
  } else {
    result.active_at == letter.posted_at
  }

  (ready, my_number) =
    (groups.largest_size(letter.support.pledges), letter.support.number_of(reader_id))
  Notice {
    id,
    wording: letter.wording,
    posted_at: letter.posted_at,
    active_at: max(letter.posted_at, letter.stirred_at else letter.posted_at),
    is_mine: letter.writer_id == reader_id,
    is_fixed: letter.is_fixed,
    pledged: letter.support.pledges.size,
    ready,
    my_number,
    my_take_backs: letter.support.take_backs_by(reader_id),
    may_send: my_number is some(needed) and needed <= ready,
  }
}
