import random
import ./burner { far_flame }
import ./grain { Grain }
import ./grid { Grid }

const small: Grid = Grid { width: 16, height: 16 }

// Lands a seed for each digit, which is its owner.
fn drawn(rows: [Str]) -> Flask {
  var seeds = List<Grain>()
  for y, row in rows {
    for x, mark in row.bytes {
      owner = mark.to_digit(10) else continue
      seeds.push(Grain { owner, origin: Spot { x, y }, angle: 0 })
    }
  }

  Flask(small).next(seeds, far_flame)
}

fn surveyed(flask: Flask) -> Survey { Survey(flask, far_flame) }

test "a pool counts for the player who surrounds it, even with gaps at the corners" {
  survey = surveyed(drawn([
    ".11....22.",
    "1..1..2..1",
    ".11...2..2",
    ".......22.",
  ]))

  expect survey.pools.leaders == [
    PoolAt { start: Spot { x: 7, y: 1 }, pool: Pool { area: 4, holder: none } },
    PoolAt { start: Spot { x: 1, y: 1 }, pool: Pool { area: 2, holder: 1 } },
  ]
  expect survey.territory(1) == 7 + 2
  expect survey.territory(2) == 7
  expect survey.territory(3) == 0
}

test "liquid that touches the glass isn't trapped" {
  survey = surveyed(drawn(["..1", "11."]))
  expect survey.pools.leaders.is_empty()
  expect survey.territory(1) == 3
}

test "liquid that the flame touches is free, whoever surrounds it" {
  flask = drawn([".111.", "1...1", ".111."])
  expect surveyed(flask).territory(1) == 8 + 3

  survey = Survey(flask, Flame { center: Spot { x: 4, y: 1 }, radius: 1 })
  expect survey.pools.leaders.is_empty()
  expect survey.territory(1) == 8
}

test "a rival's seed in a pool spoils it" {
  survey = surveyed(drawn([".111.", "1.2.1", "1...1", ".111."]))
  expect survey.pools.leaders.map(entry => entry.pool) == [Pool { area: 5, holder: none }]
}

// The marks that can be reached from a square through liquid, with '#' for the glass.
fn reachable_marks(rows: [Str], x: Int, y: Int, edit seen: Set<(Int, Int)>) -> Set<u8> {
  if not (0 <= x < 16 and 0 <= y < 16) { return Set.of([u8('#')]) }
  if rows[y][x] != '.' { return Set.of([rows[y][x]]) }
  var marks = Set<u8>()
  if not seen.add((x, y)) { return marks }
  for (to_x, to_y) in [(x - 1, y), (x + 1, y), (x, y - 1), (x, y + 1)] {
    marks.add_all(reachable_marks(rows, to_x, to_y, edit seen))
  }

  marks
}

test "territory agrees with a search from every square" (luck: u32) {
  var rng = random.new(luck)
  rows = List.filled_by(16, _ => {
    List.filled_by(16, _ => ".....1111112".bytes[rng.below(12)]).utf8_lossy()
  })

  var expected = Map<PlayerId, Int>()
  for at in 0..256 {
    var seen = Set<(Int, Int)>()
    marks = reachable_marks(rows.map(row => row[..]), at % 16, at / 16, edit seen)
    if marks.keys() is [mark] and mark.to_digit(10) is some(owner) { expected.increment(owner) }
  }

  expect surveyed(drawn(rows.map(row => row[..]))).territories == expected
}
