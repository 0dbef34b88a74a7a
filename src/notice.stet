// An unsent letter, as one resident sees it on the board. A notice has no field that could hold
// anyone else's name.
import ./letter { UnsentLetter, Wording }

pub data Notice { key id: Text, wording: Wording, posted_at: Moment, is_mine: Bool }

pub fn Notice.new(id: Str, letter: UnsentLetter, reader_id: Str) -> Notice {
  Notice {
    id,
    wording: letter.wording,
    posted_at: letter.posted_at,
    is_mine: letter.writer_id == reader_id,
  }
}
