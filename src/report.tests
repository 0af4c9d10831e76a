import random
import ./grain { Angle }
import ./grid { Coordinate, Grid }
import ./roster { Name }
import ./schedule { Schedule }
import ./flood

fn Game.enter(edit self, name: Name) -> PlayerId { @join(name, "key") }

fn Game.toss(edit self, owner: PlayerId, x: Coordinate, y: Coordinate) {
  _ = @drop(Grain { owner, origin: Spot { x, y }, angle: 0 })
}

fn new_game() -> Game { Game(Grid { width: 32, height: 24 }, 1) }

test "scores add up tick by tick, and ties are listed by name" {
  var game = new_game()
  zoe = game.enter("zoe")
  _ = game.enter("bob")
  _ = game.enter("ann")
  game.toss(zoe, 4, 4)
  for _ in 0..6 { game.advance() }

  // The seed is alone for four ticks, and then has its four neighbors.
  expect answer(game, :scores, none) == """
      1. zoe has 14 points and holds 5 squares
      2. ann has 0 points and holds 0 squares
      3. bob has 0 points and holds 0 squares
    ok 3 players at tick 6

    """
  expect answer(game, :grains, none)
    == "  A zoe's grain from 4,4 at angle 0: 5 squares\nok 1 grain\n"
  expect answer(game, :status, zoe)
    .ends_with("  zoe has 14 points and holds 5 squares\n  you have 2 seeds\nok tick 6\n")
  expect not answer(game, :status, none).contains("you have")
}

test "a player who is far behind still sees their own place" {
  var game = new_game()
  for i in 10..40 { _ = game.enter("p{i}") }
  last = game.enter("zoe")
  lines = answer(game, :scores, last).lines().map(line => copy line)
  expect lines.size == 22
  expect lines[20] == "  31. zoe has 0 points and holds 0 squares"
}

test "a player in 20th or 21st place is listed just once" {
  var game = new_game()
  ids = List.filled_by(22, i => game.enter("p{10 + i}"))
  place = each(20, 21)
  lines = answer(game, :scores, ids[place - 1]).lines().map(line => copy line)
  expect lines.size == place + 1
  expect lines[place - 1].starts_with("  {place}. p{9 + place} ")
}

test "a pool is listed, and can be probed" {
  var game = new_game()
  for i, (x, y) in [(4, 3), (5, 4), (4, 5), (3, 4)] { game.toss(game.enter("p{i}"), x, y) }
  game.advance()
  expect answer(game, :pools, none) == "  at 4,4: 1 square, trapped by rival players\nok 1 pool\n"
  expect answer(game, :probe(Spot { x: 4, y: 4 }), none)
    == "ok 4,4 is at 39.9 degrees: a pool of 1 square, trapped by rival players\n"
}

// The proofs stop at the survey, so this checks that players are shown what they score.
test "the map and the probes show the territory that the scores give" (luck: u8, angle: Angle) {
  grid = Grid { width: 24, height: 16 }
  var game = Game(grid, luck)
  ann = game.enter("ann")
  _ = game.drop(Grain { owner: ann, origin: Spot { x: 8, y: 8 }, angle })
  game.toss(game.enter("bob"), 20, 8)

  // The burner moves only every other tick.
  for _ in 0..each(100, 101) { game.advance() }

  rows = answer(game, :map(:owners, none), ann).lines().map(line => copy line)
  var held = 0
  for at in 0..grid.area() {
    spot = grid.spot(at)
    probed = answer(game, :probe(spot), none)
    (is_solid, is_pool) = (probed.contains("ann's grain"), probed.contains("trapped by ann"))
    if is_solid or is_pool { held += 1 }

    mark = rows[1 + spot.y][6 + 2 * spot.x]
    if game.board.burner.flame.covers(spot) {
      expect mark == '*' and not is_pool
    } else {
      expect (mark == '#') == is_solid and (mark == '+') == is_pool
      expect (mark == '.')
        == (probed.contains("open liquid") and game.board.flask.at(spot).temperature < 50_000)
    }
  }

  expect answer(game, :status, ann).contains("and holds {held} square")
}

test "liquid in the flame isn't called a pool" {
  var game = Game(Grid { width: 36, height: 24 }, 1)
  _ = game.drop(Grain { owner: game.enter("ann"), origin: Spot { x: 18, y: 12 }, angle: 45 })
  for _ in 0..400 {
    game.advance()
    for at in 0..game.board.flask.grid.area() {
      spot = game.board.flask.grid.spot(at)
      if game.board.burner.flame.covers(spot) {
        expect not answer(game, :probe(spot), none).contains("trapped")
      }
    }
  }
}

test "whoever isn't on the roster is answered as a visitor is" (query: Query, viewer: PlayerId) {
  var game = Game(Grid { width: 16, height: 16 }, 1)
  ann = game.enter("ann")
  game.toss(ann, 4, 4)
  game.advance()
  if viewer == ann { return }

  told = answer(game, query, viewer) catch refusal { no(refusal.message) }
  expect told == (answer(game, query, none) catch refusal { no(refusal.message) })
}

fn quick_game() -> Game {
  Game(Grid { width: 64, height: 64 }, 3, Schedule { round_ticks: 1, break_ticks: 1 })
}

// Plays a round of a quick game and its break. Each of `winners` scores one point.
fn Game.play_round(edit self, winners: [PlayerId]) {
  for i, id in winners { @toss(id, 2 * i, 0) }
  for _ in 0..2 { @advance() }
}

test "wins are listed most first and then by name, with the place of a viewer who has one" {
  var game = quick_game()
  zoe = game.enter("zoe")
  idle = game.enter("idle")
  crowd = List.filled_by(22, i => game.enter("p{40 - i}"))
  game.play_round([zoe])
  expect answer(game, :wins, idle) == "  1. zoe has 1 win\nok 1 winner\n"

  game.play_round(crowd + [zoe])
  told = answer(game, :wins, none)
  expect told.starts_with("  1. zoe has 2 wins\n  2. p19 has 1 win\n")
  expect told.ends_with("  20. p37 has 1 win\nok 23 winners\n")
  expect answer(game, :wins, each(zoe, idle)) == told
  expect answer(game, :wins, crowd[0])
    .ends_with("  20. p37 has 1 win\n  23. p40 has 1 win\nok 23 winners\n")
}

test "a result names 20 winners at most, by name" {
  var game = quick_game()
  crowd = List.filled_by(23, i => game.enter("p{32 - i}"))
  game.play_round(crowd)
  game.play_round(crowd[3..])
  game.play_round([])

  names = List.filled_by(20, i => "p{10 + i}").join(", ")
  expect answer(game, :results, none) == """
      round 3: nobody won
      round 2: {names} won with 1 point
      round 1: {names} and 3 more won with 1 point
    ok 3 rounds

    """
}

test "the last 20 results are listed, and all are counted" {
  var game = quick_game()
  for _ in 0..22 { game.play_round([]) }
  lines = List.filled_by(20, i => "  round {22 - i}: nobody won\n")
  expect answer(game, :results, none) == lines.join("") + "ok 22 rounds\n"
}

// Seeds are dropped often enough to run out, and a round is long enough for one to grow back.
test "a scout sees what the player's own status and wins give" (luck: u8) {
  var game =
    Game(Grid { width: 16, height: 16 }, luck, Schedule { round_ticks: 45, break_ticks: 45 })
  ids = [game.enter("ann"), game.enter("bob")]
  for tick in 0..140 {
    if tick % 90 < 4 { game.toss(ids[tick % 90 / 3], 5 * (tick % 90), 0) }
    game.advance()
    for id in ids {
      name = game.player(id).name
      status = answer(game, :status, id).lines().map(line => copy line)
      seeds = status[4].trim_prefix("  you have ")
      wins = answer(game, :wins, id).cut_text("{name} has ").1?.lines().first() else "0 wins"
      for viewer in [none, some(ids[0])] {
        expect answer(game, :scout(name), viewer)
          .starts_with("{status[3]}\n  {name} has {seeds} and {wins}\n")
      }
    }
  }
}

// Players whose names are in no order drop up to three seeds each, on the dark squares of a
// chessboard. That gives more grains and pools than a list shows, and many that are equal.
fn crowded_game(luck: u8) -> Game {
  var game = Game(Grid { width: 16, height: 16 }, luck), rng = random.new(luck)
  var numbers = List.filled_by(80, i => i)
  rng.shuffle(edit numbers)
  ids = numbers.map(number => game.enter("p{number}"))
  for tick in 0..1 + rng.below(8) {
    for id in ids {
      y = rng.below(16)
      if tick < 3 { game.toss(id, 2 * rng.below(8) + y % 2, y) }
    }

    game.advance()
  }

  game
}

test "grains are listed and lettered by area, name, and the seed's y, x and angle" (luck: u8) {
  game = crowded_game(luck)
  solid = game.board.flask.squares.filter_map(square => square.grain())
  all = Set.of(solid).keys().sorted_by(grain => {
    name = copy game.player(grain.owner).name
    (-solid.count(other => other == grain), name, grain.origin.y, grain.origin.x, grain.angle)
  })

  listed = all.first_items(20)
  lines = List.filled_by(listed.size, at => {
    area = solid.count(grain => grain == listed[at])
    "{Char('A' + u8(at))} {describe_grain(game, listed[at])}: {squares(area)}"
  })

  expect answer(game, :grains, none) == ok("{all.size} grains", lines)

  rows = answer(game, :map(:grains, none), none).lines().map(line => copy line)
  for at, square in game.board.flask.squares {
    grain = square.grain() else continue
    letter: u8 = if listed.find(grain) is some(place) { 'A' + u8(place) } else { '%' }
    expect rows[1 + at / 16][6 + 2 * (at % 16)] == letter
  }
}

test "pools are listed by area, and then by the listed square's y and x" (luck: u8) {
  game = crowded_game(luck)
  all = flood.find_bodies(game.board.flask, game.board.burner.flame).0
    .filter(body => body.is_trapped)
    .sorted_by(pool => (-pool.area, pool.start.y, pool.start.x))
  lines = all.first_items(20).map(pool => {
    probed = answer(game, :probe(pool.start), none)
    "at {pool.start}: {probed.cut_text("a pool of ").1?.trim() else "open liquid"}"
  })

  expect answer(game, :pools, none) == ok(all.size.with_noun("pool", "pools"), lines)
}
