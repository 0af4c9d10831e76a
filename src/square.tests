import ./grid { Spot }

const any_grain: Grain = Grain { owner: 1, origin: Spot { x: 0, y: 0 }, angle: 0 }

test "liquid can freeze only below 50 degrees" {
  expect Square { temperature: 49_999 }.can_freeze()
  expect not Square { temperature: 50_000 }.can_freeze()
}

test "solidifying releases 60 degrees, and melting takes them back" {
  var square = Square { temperature: 20_000 }.frozen(any_grain, 1)
  expect square.temperature == 80_000

  square.temperature = 109_999
  expect not square.can_melt()
  square.temperature = 110_000
  expect square.melted() == Square { temperature: 50_000 }
}
