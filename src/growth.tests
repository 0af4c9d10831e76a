const here: Spot = Spot { x: 50, y: 50 }

// Both have an arm that points straight at `here`.
const from_north: Grain = Grain { owner: 1, origin: Spot { x: 50, y: 40 }, angle: 0 }
const from_west: Grain = Grain { owner: 2, origin: Spot { x: 40, y: 50 }, angle: 0 }

fn winner(north: Progress, west: Progress, west_grain: Grain, tick: Size) -> Grain? {
  square = Square { phase: :liquid([north, 0, 0, west]) }
  grow_into(square, here, [from_north, none, none, west_grain], tick).grain()
}

test "of two that arrive in one tick, the earlier wins by any margin" {
  tick = each(0..4)
  expect winner(9001, 9000, from_west, tick) == from_north
  expect winner(9000, 9001, from_west, tick) == from_west
  expect winner(6499, 6499, from_west, tick) is none
}

test "the race goes by time, and not by who is nearer or overshoots more" {
  slow = Grain { ..from_west, angle: 45 }
  tick = each(0..4)
  expect winner(9000, 9900, slow, tick) == from_north  // 1000/3500 of a tick, against 100/250
  expect winner(9000, 9950, slow, tick) == slow
}

test "an exact tie goes to each side in turn" {
  expect winner(9000, 9000, from_west, 0) == from_north
  expect winner(9000, 9000, from_west, 3) == from_west
}

fn progress_after(temperature: Int, north: Grain?) -> square.Phase {
  square = Square { temperature, phase: :liquid([1000, 0, 0, 0]) }
  grow_into(square, here, [north, none, none, none], 1).phase
}

test "warm liquid slows growth, and at the freezing point it waits" {
  expect progress_after(20_000, from_north) == :liquid([4500, 0, 0, 0])
  expect progress_after(35_000, from_north) == :liquid([2750, 0, 0, 0])
  expect progress_after(each(50_000, 90_000), from_north) == :liquid([1000, 0, 0, 0])
}

test "growth from a neighbor that has melted is lost" {
  expect progress_after(each(20_000, 90_000), none) == :liquid([0; 4])
}
