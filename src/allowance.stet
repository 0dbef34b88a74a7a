// How much one account may add in a day. Sent letters and messages are never erased, and others
// have to load them, so a flood of either could shut people out of the board for good.

// Letters are counted as they're posted, so that nothing stops a group from sending one. Messages
// are measured in bytes, and a short one still sends mail, so it counts as `least`.
pub table Allowance | per_day: Int | least: Int | verb: Str {
  letters           | 20           | 1          | "post"
  messages          | 100_000      | 2_000      | "send"
}

// The day starts with the first that they add.
pub data Spent { since: Moment, amount: Int } where amount >= 0

// Returns what they'd have spent after adding this amount, or none if that's too much.
pub fn after_adding(spent: Spent?, kind: Allowance, amount: Int, now: Moment) -> Spent? {
  claim if result is some(total) { amount <= total.amount <= kind.per_day }

  // Whatever fits in what's left is allowed.
  claim if (spent?.amount else 0) + max(amount, kind.least) <= kind.per_day { result is not none }

  cost: Int = max(amount, kind.least)
  total = if spent is some(today) and now < today.since + 24h {
    Spent { ..today, amount: today.amount + cost }
  } else {
    Spent { since: now, amount: cost }
  }

  if total.amount <= kind.per_day { total } else { none }
}
