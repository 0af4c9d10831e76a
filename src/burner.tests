import ./grain { Grain }

// For other modules' tests, in small flasks where nothing should melt.
pub const far_flame: Flame = Flame { center: Spot { x: 999, y: 999 }, radius: 1 }

const small: Grid = Grid { width: 24, height: 16 }
const any_grain: Grain = Grain { owner: 1, origin: Spot { x: 0, y: 0 }, angle: 0 }

test "the flame melts the coldest solid in three ticks, and then keeps it liquid" {
  var square = Square { phase: :solid(any_grain, 0) }
  for _ in 0..2 { square = heated(square).0 }
  expect square.is_solid()

  square = heated(square).0
  expect square == Square { temperature: 50_000 }
  expect heated(square) == (Square { temperature: 55_000 }, 5000)
  expect heated(Square { temperature: 70_000 }).1 == 0
}

test "the burner stays in the flask, and moves a square at a time" (luck: Int) {
  squares = List.filled(small.area(), Square {})
  var burner = Burner(small, luck), visited = Set<Spot>()
  for tick in 0..300 {
    from = burner.flame.center
    burner.wander(small, squares, tick)
    to = burner.flame.center
    expect small.has(to) and (to.x - from.x).abs() + (to.y - from.y).abs() <= 1
    visited.add(to)
  }

  expect visited.size > 30
}

test "the burner mostly heads for old ground" {
  // The north is old, the middle is new and the south is liquid.
  squares = List.filled_by(small.area(), at => match at * 3 / small.area() {
    0 => Square { phase: :solid(any_grain, 1) }
    1 => Square { phase: :solid(any_grain, 90) }
    else => Square {}
  })

  var northward = 0
  for luck in 0..100 {
    var burner = Burner(small, luck)
    burner.wander(small, squares, 100)
    if burner.goal.y <= 5 { northward += 1 }
  }

  expect northward >= 90
}

// The flask's claims take the flame's shape from `covers`.
test "the flame is a disk" {
  flame = Flame { center: Spot { x: 4, y: 3 }, radius: 2 }
  rows = List.filled_by(7, y => {
    List.filled_by(8, x => if flame.covers(Spot { x, y }) { "*" } else { "." }).join("")
  })

  expect rows
    == ["........", "....*...", "...***..", "..*****.", "...***..", "....*...", "........"]
}
