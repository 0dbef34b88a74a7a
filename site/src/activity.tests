type Tick = Int where 0 <= it <= 3

test "a microsecond decides the order, and a tie leaves it as it was" (ticks: List<Tick>) {
  letters = List.filled_by(ticks.size, place => place)
  ordered =
    latest_first(letters, place => Moment.checked_from_micros(ticks[place]) else panic("it fits"))
  expect ordered == [3, 2, 1, 0].flat_map(tick => letters.filter(place => ticks[place] == tick))
}
