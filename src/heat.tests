const small: Grid = Grid { width: 16, height: 16 }

fn with_hot_square(at: Size) -> List<Square> {
  var squares = List.filled(small.area(), Square {})
  squares[at].temperature = 80_000
  squares
}

test "heat spreads evenly to all four sides" {
  var squares = with_hot_square(40)
  conduct(small, edit squares)
  expect squares[40].temperature == 60_000
  for at in [24, 39, 41, 56] { expect squares[at].temperature == 25_000 }
}

test "heat doesn't pass through the glass" {
  var squares = with_hot_square(15)
  conduct(small, edit squares)
  expect squares[15].temperature == 70_000
  expect squares[16].temperature == 20_000
}

test "the bath takes back all the warmth, and no more" {
  var squares = with_hot_square(0), taken = 0
  for _ in 0..2000 { taken += cool(edit squares) }
  expect taken == 60_000
  expect squares.all(square => square.temperature == 20_000)
}
