// The first 20 of a ranking. A flask can hold a million grains, and players are shown only these.

const max_listed = 20

pub data Shortlist<T> { leaders: List<T> = [], total: Size = 0 }

// Ranks an item for each candidate, without holding them all at once.
pub fn rank<C, T: Owned>(
  candidates: [C],
  item_of: fn(C) -> T,
  outranks: fn(T, T) -> Bool,
) -> Shortlist<T> {
  claim result.total == candidates.size and result.leaders.size == min(candidates.size, 20)

  var leaders = List<T>()
  for candidate in candidates {
    item = item_of(candidate)
    var place = leaders.size
    while place > 0 and outranks(item, leaders[place - 1]) { place -= 1 }
    leaders.insert(place, item)
    leaders.truncate(max_listed)
  }

  Shortlist { leaders, total: candidates.size }
}

test "the leaders are the first 20 of a stable sort" (numbers: [u8]) {
  all = numbers + numbers + numbers
  expect rank(all, number => number, (a, b) => a / 16 < b / 16).leaders
    == all.sorted_by(number => number / 16).first_items(20)
}
