import ./grid { Coordinate }

// Four players trap the square at 1,1 between them. ann is player 1.
fn sample_game(grid: Grid) -> Game {
  var game = Game(grid, 1)
  for name, (x, y) in Map.of_pairs([
    ("ann", (1, 0)),
    ("bob", (0, 1)),
    ("cy", (2, 1)),
    ("di", (1, 2)),
  ]) {
    _ = game.drop(Grain { owner: game.join(name, "key"), origin: Spot { x, y }, angle: 0 })
  }

  game.advance()
  game
}

fn corner(layer: Layer, viewer: PlayerId?) -> List<Text> {
  lines = draw(sample_game(Grid { width: 32, height: 24 }), layer, none, viewer)
  lines[..4].map(line => copy line.first_bytes(16))
}

test "a close map draws each square two characters wide" {
  expect corner(:owners, 1)
    == ["    0         5 ", "  0 ..##........", "  1 BB::CC......", "  2 ..DD........"]
  expect corner(:owners, none)[1] == "  0 ..AA........"
  expect corner(:grains, 1)[1..] == ["  0 ..AA........", "  1 BBooCC......", "  2 ..DD........"]
  expect corner(:heat, 1)[2] == "  1 663355......"
}

test "a lone seed shows on the map of the whole flask, as does the burner" {
  lines = draw(sample_game(Grid { width: 360, height: 240 }), :owners, none, 1)
  expect lines.size == 26
  expect lines[1].starts_with("  0 #.")
  expect lines[24].starts_with("230 ") and lines[24].size == 76
  expect lines[1..25].any(line => line.contains("***"))
}

test "a pool is marked for its holder" {
  var game = Game(Grid { width: 32, height: 24 }, 1)
  ann = game.join("ann", "key")
  _ = game.drop(Grain { owner: ann, origin: Spot { x: 8, y: 8 }, angle: 45 })
  while game.board.survey.pools.leaders.is_empty() and game.board.flask.tick < 300 {
    game.advance()
  }

  pool = game.board.survey.pools.leaders[0].start
  expect owner_mark(game, pool, ann) == '+'
  expect owner_mark(game, pool, none) == 'a'
}

test "the whole map of any flask fits, and reaches the far corner" (grid: Grid) {
  window = whole_flask(grid)
  expect window.x_of(max_columns) >= grid.width and window.y_of(max_rows) >= grid.height
}

test "a close-up at any scale fits a terminal, and holds its center" (x: u8, y: u8, scale: Scale) {
  grid = Grid { width: 77, height: 53 }
  focus = Focus { center: Spot { x: x % 77, y: y % 53 }, scale }
  expect draw(Game(grid, 1), :owners, focus, none).all(line => line.size <= 78)

  window = around(grid, focus)
  expect window.left <= focus.center.x < window.x_of(max_columns)
  expect window.top <= focus.center.y < window.y_of(max_rows)
}
