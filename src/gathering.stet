// How an open letter is doing, as one resident sees it. Like a notice, this has no field that could
// hold anyone else's name or number.
import format { Flat }
import ../share/groups
import ./letter { OpenLetter }
import ./progress { Progress }

pub data Gathering {
  key id: Text,
  closes_at: Moment,
  last_pledged_at: Moment?,
  progress: Flat<Progress>,
  may_add: Bool,
}

// `named` is how many names are on the letter.
pub fn Gathering.new(id: Str, letter: OpenLetter, named: Size, reader_id: Str) -> Gathering {
  // The page offers to add names, and says that a number is met, just when the reader is in the
  // group.
  claim result.may_add == groups.largest_group(letter.support.pledges, named).has(reader_id)
  claim result.progress.value == Progress(letter.support, named, reader_id)

  progress = Progress(letter.support, named, reader_id)
  Gathering {
    id,
    closes_at: letter.closes_at,
    last_pledged_at: letter.last_pledged_at,
    progress: Flat(progress),
    may_add: progress.is_my_number_met(named),
  }
}
