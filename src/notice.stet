// An unsent letter, as one resident sees it on the board. A notice has no field that could hold
// anyone else's name or number.
import format { Flat }
import ../share/groups
import ./letter { UnsentLetter, Wording }
import ./progress { Progress }

pub data Notice {
  key id: Text,
  wording: Wording,
  posted_at: Moment,
  active_at: Moment,
  is_mine: Bool,
  is_fixed: Bool,
  progress: Flat<Progress>,
  may_send: Bool,
}

pub fn Notice.new(id: Str, letter: UnsentLetter, reader_id: Str) -> Notice {
  // The page offers Send, and says that a number is met, just when the reader is in the group.
  claim result.may_send == groups.largest_group(letter.support.pledges).has(reader_id)
  claim result.progress.value == Progress(letter.support, 0, reader_id)

  // Its last activity is the later of its two saved times.
  claim if letter.stirred_at is some(at) and at > letter.posted_at {
    result.active_at == at
  } else {
    result.active_at == letter.posted_at
  }

  progress = Progress(letter.support, 0, reader_id)
  Notice {
    id,
    wording: letter.wording,
    posted_at: letter.posted_at,
    active_at: max(letter.posted_at, letter.stirred_at else letter.posted_at),
    is_mine: letter.writer_id == reader_id,
    is_fixed: letter.is_fixed,
    progress: Flat(progress),
    may_send: progress.is_my_number_met(0),
  }
}
