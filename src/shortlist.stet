// The first 20 of a ranking, which is all that players are shown of grains, pools, scores or wins.

pub const max_listed = 20

pub data Shortlist<T> { leaders: List<T> = [], total: Size = 0 }

// For a ranking that's already in order.
pub fn top_of<T: Copy + Owned>(ranking: [T]) -> Shortlist<T> {
  Shortlist { leaders: ranking.first_items(max_listed), total: ranking.size }
}

// Ranks an item for each candidate, without holding them all at once. A flask can have a million
// grains.
pub fn rank<C, T: Owned>(
  candidates: [C],
  item_of: fn(C) -> T,
  outranks: fn(T, T) -> Bool,
) -> Shortlist<T> {
  claim result.total == candidates.size and result.leaders.size == min(candidates.size, 20)

  var leaders = List<T>()
  for candidate in candidates {
    item = item_of(candidate)
    var place = leaders.size
    while place > 0 and outranks(item, leaders[place - 1]) { place -= 1 }
    leaders.insert(place, item)
    leaders.truncate(max_listed)
  }

  Shortlist { leaders, total: candidates.size }
}

test "the leaders are the first 20 of a stable sort" (numbers: [u8]) {
  all = numbers + numbers + numbers
  in_order = all.sorted_by(number => number / 16)
  ranked = rank(all, number => number, (a, b) => a / 16 < b / 16)
  expect ranked.leaders == in_order.first_items(20)
  expect top_of(in_order) == ranked
}
