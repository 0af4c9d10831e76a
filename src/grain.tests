fn pace(angle: Angle, east: Int, north: Int) -> Int {
  Grain { owner: 1, origin: Spot { x: 100, y: 100 }, angle }.pace_into(Spot {
    x: 100 + east,
    y: 100 - north,
  })
}

test "a grain is fast along four arms, and slow between them" {
  for (east, north) in [(20, 0), (0, 20), (-20, 0), (0, -20)] {
    expect pace(0, east, north) == 3500
    expect pace(45, east, north) == 250
  }
}

test "angles turn counterclockwise on the map" { expect pace(30, 26, 15) > 10 * pace(30, 26, -15) }

test "any grain can grow into any square" (grain: Grain, spot: Spot) {
  expect 250 <= grain.pace_into(spot) <= 7000
}

test "a quarter turn changes no pace" (grain: Grain, spot: Spot) {
  expect Grain { ..grain, angle: grain.angle % 90 }.pace_into(spot) == grain.pace_into(spot)
}
