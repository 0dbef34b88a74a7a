fn pledges_of(numbers: [Needed]) -> Pledges {
  var pledges = Pledges()
  for i, needed in numbers { pledges["{i}"] = needed }
  pledges
}

fn signing(numbers: [Needed], named: Size = 0) -> List<Int> {
  largest_group(pledges_of(numbers), named).values().map(needed => Int(needed)).sorted()
}

test "groups that were worked out by hand" {
  expect signing([]) == []
  expect signing([1]) == [1]
  expect signing([2]) == []
  expect signing([3, 3]) == []
  expect signing([3, 3, 3]) == [3, 3, 3]
  expect signing([5, 2, 999, 2]) == [2, 2]

  // Each is one short, so losing the last unravels all the rest.
  expect signing([2, 3, 4, 5]) == []
  expect signing([2, 3, 4, 5, 5]) == [2, 3, 4, 5, 5]

  // There's no group of two or three here, but there's one of four.
  expect signing([4, 1, 4, 4]) == [1, 4, 4, 4]
}

test "the names that are already on a letter count toward everyone's number" {
  expect signing([], named: 3) == []
  expect signing([3], named: 1) == []
  expect signing([3], named: 2) == [3]
  expect signing([5, 5, 9], named: 2) == []
  expect signing([5, 5, 9, 4], named: 2) == [4, 5, 5]
  expect signing([999, 1], named: 997) == [1, 999]
}

type SmallNumber = Int where 1 <= it <= 9
type FewNames = Int where 0 <= it <= 4

test "it matches trying every possible group" (drawn: List<SmallNumber>, already: FewNames) {
  numbers = drawn[..min(drawn.size, 8)].map(number => Needed(number))
  named = each(0, Int(already))
  var best = List<Int>()
  for choice in 0..(1 << numbers.size) {
    var group = List<Int>()
    for i, needed in numbers {
      if ((choice >> i) & 1) == 1 { group.push(needed) }
    }

    if group.all(needed => needed <= named + group.size) and group.size > best.size { best = group }
  }

  expect signing(numbers, named) == best.sorted()
}
