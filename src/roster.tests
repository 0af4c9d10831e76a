test "the lowest scorer who has lapsed and holds no ground is the first to be forgotten" {
  var roster = Roster()
  high = roster.add("high", 0)
  low = roster.add("low", 0)
  landed = roster.add("landed", 0)
  active = roster.add("active", 0)
  roster.add_scores(Map.of_pairs([(high, 9), (low, 5), (landed, 1)]))
  roster.put_off_lapsing(active, 1)

  expect roster.make_room(7199, id => id == landed) is none
  expect roster.make_room(7200, id => id == landed) == low
  expect roster.make_room(7200, id => id == landed) == high
  expect roster.make_room(7200, id => id == landed) is none
  expect roster.make_room(7201, id => id == landed) == active
}

test "each top scorer gains one win, unless the top score is 0" {
  var roster = Roster()
  ids = [roster.add("ann", 0), roster.add("bob", 0), roster.add("cy", 0)]
  roster.award_wins()
  expect ids.all(id => roster.get(id)?.wins == 0)

  roster.add_scores(Map.of_pairs([(ids[0], 2), (ids[1], 1), (ids[2], 2)]))
  roster.award_wins()
  expect ids.filter_map(id => roster.get(id)?.wins) == [1, 0, 1]
}

test "fewest wins is forgotten first, and a name's next owner has none" {
  var roster = Roster()
  champion = roster.add("champion", 0)
  leader = roster.add("leader", 0)
  roster.add_scores(Map.of_pairs([(champion, 1)]))
  roster.award_wins()
  roster.start_round()
  roster.add_scores(Map.of_pairs([(leader, 9)]))

  expect roster.make_room(7200, _ => false) == leader
  expect roster.make_room(7200, _ => false) == champion
  heir = roster.add("champion", 7200)
  expect roster.get(heir)?.wins == 0
}
