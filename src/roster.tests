test "the lowest scorer who has lapsed and holds no ground is the first to be forgotten" {
  var roster = Roster()
  high = roster.add("high", 0)
  low = roster.add("low", 0)
  landed = roster.add("landed", 0)
  active = roster.add("active", 0)
  roster.add_scores(Map.of_pairs([(high, 9), (low, 5), (landed, 1)]))
  roster.note_play(active, 1)

  territories = Map.of_pairs([(landed, 1)])
  expect roster.make_room(territories, 7199) is none
  expect roster.make_room(territories, 7200) == low
  expect roster.make_room(territories, 7200) == high
  expect roster.make_room(territories, 7200) is none
  expect roster.make_room(territories, 7201) == active
}
