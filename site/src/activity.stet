// The order of a list of letters, and the days that each shows.
import ./paper { day_of }

// Letters that tie stay in the order that they came in.
pub fn latest_first<T: Copy>(letters: [T], active_at: fn(T) -> Moment) -> List<T> {
  claim is_permutation(result, letters)
  claim every i in 1..result.size { active_at(result[i - 1]) >= active_at(result[i]) }

  letters.sorted_by(letter => -active_at(letter).micros())
}

// `event` is what happened to the letter at `since`.
pub view Dates(active_at: Moment, event: Str, since: Moment) {
  <p class="dates">
    <small class="activity">"Last activity {day_of(active_at)}"</small>
    <small class="muted">"{event} {day_of(since)}"</small>
  </p>
}
