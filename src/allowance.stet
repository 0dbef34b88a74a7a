// How much one account may add in a day. Sent letters and messages are never erased, and others
// have to load them, so a flood of either could shut people out of the board for good.

// Each has its own allowance, so that a busy thread can't stop anyone from sending a letter.
pub type Addition = letters | messages

const bytes_per_day = 100_000

// A short one still sends mail, so it counts as this much.
const least_bytes = 2_000

// The day starts with their first addition.
pub data Spent { since: Moment, bytes: Int } where bytes >= 0

// Returns what they'd have spent after adding this many bytes, or none if that's too much.
pub fn after_adding(spent: Spent?, bytes: Int, now: Moment) -> Spent? {
  claim if result is some(total) { bytes <= total.bytes <= bytes_per_day }

  // Sending's claim relies on this, and would say nothing if everything were refused.
  claim if (spent?.bytes else 0) <= 75_000 and bytes <= 25_000 { result is not none }

  cost: Int = max(bytes, least_bytes)
  total = if spent is some(today) and now < today.since + 24h {
    Spent { ..today, bytes: today.bytes + cost }
  } else {
    Spent { since: now, bytes: cost }
  }

  if total.bytes <= bytes_per_day { total } else { none }
}
