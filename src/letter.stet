// Letters, as they're saved.
import server/store
import ../share/groups { Needed, Pledges }
import ./roll { Lot, Name, Person }

pub type Topic = rent | utilities | roads | grounds | park_rules | other

pub type Title = Text
  where not it.is_blank() and it.char_count() <= 100, "Give it a subject of up to 100 characters."

pub type Body = Text
  where not it.is_blank() and it.char_count() <= 5_000, "Write up to 5,000 characters."

// All that a supporter puts their name to.
pub data Wording { topic: Topic, title: Title, body: Body }

// The pledges of those who aren't yet named on a letter. `take_backs` says how often each resident
// has taken theirs back, which tells a pledge that they made before that from one that they made
// afterward.
pub data Support { pledges: Pledges = Map(), take_backs: Map<Text, Size> = Map() }

pub fn Support.number_of(self, person_id: Str) -> Needed? {
  // The claims about pledges call this, so only this one would notice a mistake in it.
  claim result == @pledges.get(person_id)

  copy @pledges.get(person_id)
}

pub fn Support.take_backs_by(self, person_id: Str) -> Size { @take_backs.get(person_id) else 0 }

// The pledges are inside the letter's private row, since a table's keys aren't private, and whose a
// pledge is matters more than its number. `is_fixed` says that someone has pledged at some time.
// `stirred_at` is when it was last reworded or got a new pledge, and doesn't say by whom.
pub data UnsentLetter {
  wording: Wording,
  writer_id: Text,
  posted_at: Moment,
  is_fixed: Bool = false,
  support: Support = Support {},
  stirred_at: Moment? = none,
} where is_fixed or support.pledges.is_empty()

pub const open_for = 720h  // 30 days

// The private part of a sent letter, which is erased once it closes. `last_pledged_at` is when it
// last got a new pledge since its sending, and doesn't say whose.
pub data OpenLetter { closes_at: Moment, support: Support, last_pledged_at: Moment? = none }

pub data Signature { name: Name, lot: Lot }

// The signatures are by account id. Nothing here says who wrote the letter, who sent it or who
// added names.
pub data SentLetter {
  wording: Wording,
  sent_at: Moment,
  signatures: Map<Text, Signature>,
  last_added_at: Moment? = none,
}

// Whether this resident's name and lot are on it, whichever account put them there.
pub fn SentLetter.has_name_of(self, person: Person) -> Bool {
  identity = person.identity() else return false
  @signatures.any((_, signature) => identity.matches(signature.name, signature.lot))
}

pub type Reason = Text
  where not it.is_blank() and it.char_count() <= 200, "Give a reason of up to 200 characters."

// All that's kept of a letter that a steward took down.
pub data Takedown { topic: Topic, steward_name: Name, reason: Reason, at: Moment }

// ## Rows that older builds saved

pub UnsentLetter is store.Row {
  version = 2

  fn upgrade(take saved: UnsentLetterV1) -> UnsentLetter {
    UnsentLetter {
      wording: saved.wording,
      writer_id: saved.writer_id,
      posted_at: saved.posted_at,
      is_fixed: saved.is_fixed,
      support: Support { pledges: saved.pledges, take_backs: saved.take_backs },
      stirred_at: saved.stirred_at,
    }
  }
}

// Keep this for as long as a data folder or a backup may have one.
data UnsentLetterV1 {
  wording: Wording,
  writer_id: Text,
  posted_at: Moment,
  is_fixed: Bool = false,
  pledges: Pledges = Map(),
  take_backs: Map<Text, Size> = Map(),
  stirred_at: Moment? = none,
} where is_fixed or pledges.is_empty()

pub UnsentLetterV1 is store.Row
