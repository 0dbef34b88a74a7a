// How a letter's pledges stand, as one resident sees them, before its sending or while it's open.
// This has no field that could hold anyone else's name or number. A notice and a gathering hold it
// `Flat`, which puts these fields beside their own in a reply.
import ../share/groups { Needed }
import ./letter { Support }

pub data Progress {
  pledged: Int,  // and not yet named
  ready: Int,    // how many could sign now
  my_number: Needed?,
  my_take_backs: Int,
}

// `named` is how many names are on the letter.
pub fn Progress.new(support: Support, named: Size, reader_id: Str) -> Progress {
  // Their next pledge brings this back, to show which of their take-backs it follows.
  claim result.my_take_backs == support.take_backs_by(reader_id)

  Progress {
    pledged: support.pledges.size,
    ready: groups.largest_size(support.pledges, named),
    my_number: support.number_of(reader_id),
    my_take_backs: support.take_backs_by(reader_id),
  }
}

pub fn Progress.is_my_number_met(self, named: Size) -> Bool {
  @my_number is some(needed) and needed <= named + @ready
}
