test "with 10 and 5, players see the break at 10 to 14" {
  schedule = Schedule { round_ticks: 10, break_ticks: 5 }
  for tick in 0..=9 { expect schedule.stage_at(tick) == :playing(1, 10) }
  for tick in 10..=14 { expect schedule.stage_at(tick) == :over(1, 15) }
  for tick in 15..=24 { expect schedule.stage_at(tick) == :playing(2, 25) }
  expect schedule.stage_at(25) == :over(2, 30)
}

test "the shortest rounds and breaks take turns" {
  schedule = Schedule { round_ticks: 1, break_ticks: 1 }
  expect List.filled_by(4, tick => schedule.stage_at(tick))
    == [:playing(1, 1), :over(1, 2), :playing(2, 3), :over(2, 4)]
}
