// Letters, as they're saved.

pub type Topic = rent | utilities | roads | grounds | park_rules | other

pub type Title = Text
  where not it.is_blank() and it.char_count() <= 100, "Give it a subject of up to 100 characters."

pub type Body = Text
  where not it.is_blank() and it.char_count() <= 5_000, "Write up to 5,000 characters."

// All that a supporter puts their name to.
pub data Wording { topic: Topic, title: Title, body: Body }

pub data UnsentLetter { wording: Wording, writer_id: Text, posted_at: Moment }
