import bytes
import random
import ./budget { board_bytes_per_square }
import ./grain { Angle }
import ./report
import ./flood

const small: Grid = Grid { width: 16, height: 16 }

test "a full game makes room only by forgetting a lapsed player with no ground" {
  set_time_limit(120s)
  var game = Game(small, 1)
  for i in 0..10_000 { _ = game.join("p{i}", "key") }
  expect game.join("late", "key") fails :roster_full

  for _ in 0..7200 { game.advance() }
  first = game.resume("p0", "key")
  _ = game.drop(Grain { owner: first, origin: Spot { x: 0, y: 0 }, angle: 0 })
  second = game.resume("p1", "key")
  late = game.join("late", "key")

  expect game.resume("p0", "key") == first
  expect game.resume("p1", "key") fails :wrong_key
  expect game.seeds_left(second) fails :not_joined
  expect game.player(late).score == 0
  expect report.answer(game, :scout("p1"), second) fails :unknown_name

  // The forgotten player may still be connected.
  expect report.answer(game, :status, second) == report.answer(game, :status, none)
}

fn Game.drop_in_round(edit self, seed: Grain) -> DropId {
  :falling(id) = @drop(seed) else panic("it's a break")
  id
}

type Seat = Int where 0 <= it < 3
type Near = Int where 0 <= it < 4
type Ticks = Int where 1 <= it <= 30
type Step = toss(Seat, Near, Near, Angle) | hang_up(Seat) | pass(Ticks)

// What one player should have. `credit` counts 40 to a seed.
data Account { id: PlayerId, credit: Int = 120, score: Int = 0, falling: (DropId, Grain)? = none }

fn advance_both(edit game: Game, edit accounts: List<Account>) {
  game.advance()
  (bodies, _) = flood.find_bodies(game.board.flask, game.board.burner.flame)
  for edit account in accounts {
    account.credit = min(account.credit + 1, 120)
    if account.falling.take() is some((id, seed)) {
      took = game.landing(id) == :took
      if took { account.credit -= 40 }
      if took and not game.board.burner.flame.covers(seed.origin) {
        expect game.board.flask.at(seed.origin).grain() == seed
      }
    }

    solid = game.board.flask.squares.count(square => square.grain()?.owner == account.id)
    pooled = bodies.filter(body => body.holder == account.id).sum(pool => pool.area)
    account.score += solid + pooled
    expect game.player(account.id).score == account.score
    expect account.credit >= 0 and game.seeds_left(account.id) == account.credit / 40
  }
}

test "players pay for just the seeds that take, and score what they hold" (
  steps: [Step],
  luck: u8,
) {
  var game = Game(small, luck), accounts = List<Account>()
  for name in ["ann", "bob", "cy"] { accounts.push(Account { id: game.join(name, "key") }) }
  for step in steps.first_items(30) {
    match step {
      :toss(seat, x, y, angle) => {
        edit account = accounts[seat]
        seed = Grain { owner: account.id, origin: Spot { x: 4 * x, y: 4 * y }, angle }
        if account.credit < 40 {
          expect game.drop(seed) fails :no_seeds
        } else if account.falling is not none {
          expect game.drop(seed) fails :already_falling
        } else {
          account.falling = (game.drop_in_round(seed), seed)
        }
      }
      :hang_up(seat) => {
        if accounts[seat].falling.take() is some((id, _)) { game.forget_drop(id) }
      }
      :pass(ticks) => {
        for _ in 0..ticks { advance_both(edit game, edit accounts) }
      }
    }
  }
}

test "a seed in the flame's warm liquid is free" {
  var game = Game(small, 1)
  ann = game.join("ann", "key")
  for _ in 0..3 { game.advance() }
  id = game.drop_in_round(Grain { owner: ann, origin: game.board.burner.flame.center, angle: 0 })
  game.advance()
  expect game.landing(id) == :too_warm
  expect game.seeds_left(ann) == 3
}

test "the burner has an eighth of the shorter side, and roams on every other tick" (luck: u8) {
  var game = Game(Grid { width: 40, height: 24 }, luck), visited = Set<Spot>()
  for tick in 1..=100 {
    from = copy game.board.burner.flame.center
    game.advance()
    flame = game.board.burner.flame
    expect flame.radius == 3
    expect (flame.center.x - from.x).abs() + (flame.center.y - from.y).abs() <= 1 - tick % 2
    visited.add(flame.center)
  }

  expect visited.size > 10
}

test "the burner gets round to melting most of the ground" {
  var game = Game(small, each(0..3))
  ann = game.join("ann", "key")
  _ = game.drop(Grain { owner: ann, origin: Spot { x: 8, y: 8 }, angle: 0 })

  var frozen = Set<Int>(), freed = Set<Int>()
  for _ in 0..1000 {
    game.advance()
    for at, square in game.board.flask.squares {
      if square.is_solid() { frozen.add(at) } else if frozen.has(at) { freed.add(at) }
    }
  }

  expect 2 * freed.size > frozen.size
}

test "a last drop stays when its crystal melts" {
  var game = Game(small, 1)
  seed = Grain { owner: game.join("ann", "key"), origin: Spot { x: 8, y: 8 }, angle: 0 }
  _ = game.drop(seed)
  game.advance()
  expect game.board.flask.at(seed.origin).grain() == seed
  while game.board.flask.at(seed.origin).is_solid() { game.advance() }
  expect game.last_drop(seed.owner, none) == seed
}

test "a break keeps everything as it ended, and the next round keeps none of it" (luck: u8) {
  var game = Game(small, luck, Schedule { round_ticks: 20, break_ticks: 45 })
  ann = game.join("ann", "key")
  for at in [0, 8, 15] {
    _ = game.drop(Grain { owner: ann, origin: Spot { x: at, y: at }, angle: 0 })
    game.advance()
  }

  while game.tick < 20 { game.advance() }
  ended = copy game
  expect ended.player(ann).score > 0 and ended.seeds_left(ann) < 2
  while game.tick < 64 { game.advance() }
  expect game.board.flask.squares == ended.board.flask.squares
  expect game.player(ann) == ended.player(ann) and game.seeds_left(ann) == ended.seeds_left(ann)

  game.advance()
  expect game.board.flask.squares == Flask(small).squares and game.board.grains == Shortlist {}
  expect game.board.burner.flame == ended.board.burner.flame
    and game.board.burner.goal == ended.board.burner.goal
  expect game.player(ann).score == 0 and game.seeds_left(ann) == 3
  expect game.resume("ann", "key") == ann
}

test "nobody is replaced while their opening seed waits, even if they lapse in the break" {
  set_time_limit(120s)
  var game = Game(small, 1, Schedule { round_ticks: 1, break_ticks: 10_000 })
  ids = List.filled_by(10_000, i => game.join("p{i}", "key"))
  game.advance()
  corner = Spot { x: 0, y: 0 }
  _ = game.drop(Grain { owner: ids[1], origin: corner, angle: 0 })

  while game.tick < 9000 { game.advance() }
  _ = game.drop(Grain { owner: ids[0], origin: corner, angle: 0 })
  _ = game.join("in_break", "key")
  expect game.drop(Grain { owner: ids[2], origin: corner, angle: 0 }) fails :not_joined

  while game.is_in_break() { game.advance() }
  _ = game.join("at_opening", "key")
  expect ids.filter(id => game.roster.get(id) is none) == ids[2..4]

  // The seeds hit each other, so neither player has ground. Only the first has dropped lately.
  game.advance()
  _ = game.join("after_landing", "key")
  expect ids.filter(id => game.roster.get(id) is none) == ids[1..4]

  // Whoever takes a replaced player's name starts with no last drop.
  heir = game.join("p1", "key")
  for viewer in [heir, ids[1]] {
    expect report.answer(game, :scout("p1"), viewer).contains("p1 has dropped no seed")
  }
}

type Few = Int where 1 <= it <= 6

data Entrant {
  id: PlayerId,
  seeds: Int = 3,
  score: Int = 0,
  wins: Int = 0,
  seed: Grain? = none,
  last_ok: Grain? = none,  // their latest drop that was answered with "ok"
  shown: Grain? = none,    // what that was after the last played tick
}

// A plain model of rounds that are too short for a seed to grow back.
data Contest {
  ticks_left: Int,
  is_break: Bool = false,
  entrants: List<Entrant>,
  winners: List<List<Text>> = [],
}

fn Contest.follow_tick(edit self, before: Flask, game: Game) {
  if not @is_break { @play(before, game) }
  @ticks_left -= 1
  if @ticks_left > 0 { return }

  @is_break = not @is_break
  @ticks_left = if @is_break { game.schedule.break_ticks } else { game.schedule.round_ticks }
  if @is_break { return @crown(game) }
  for edit entrant in @entrants { entrant = Entrant { ..entrant, seeds: 3, score: 0 } }
}

fn Contest.play(edit self, before: Flask, game: Game) {
  origins = @entrants.filter_map(entrant => entrant.seed?.origin)
  for edit entrant in @entrants {
    if entrant.seed.take() is some(seed)
        and before.at(seed.origin).can_freeze()
        and origins.count(origin => origin == seed.origin) == 1 {
      entrant.seeds -= 1
      entrant.last_ok = seed
      expect game.board.burner.flame.covers(seed.origin)
        or game.board.flask.at(seed.origin).grain() == seed
    }

    entrant.shown = entrant.last_ok
    entrant.score += game.board.survey.territory(entrant.id)
  }
}

fn Contest.crown(edit self, game: Game) {
  scores = @entrants.map(entrant => entrant.score)
  var names = List<Text>()
  for edit entrant in @entrants {
    if entrant.score > 0 and scores.all(score => score <= entrant.score) {
      entrant.wins += 1
      names.push(game.player(entrant.id).name)
    }
  }

  @winners.insert(0, names)
}

fn Contest.expect_same(self, game: Game) {
  expect game.is_in_break() == @is_break
  expect game.results.rounds_finished() == @winners.size
  expect game.results.latest.map(entry => entry.winners.join(" "))
    == @winners.first_items(20).map(names => names.join(" "))
  for entrant in @entrants {
    player = game.player(entrant.id)
    expect player.score == entrant.score and player.wins == entrant.wins
    expect game.seeds_left(entrant.id) == entrant.seeds
    expect game.last_drop(entrant.id, none) == entrant.shown
    for viewer in @entrants {
      seen = if viewer.id == entrant.id { entrant.last_ok } else { entrant.shown }
      expect game.last_drop(entrant.id, viewer.id) == seen
    }
  }
}

test "rounds agree with a plain model" (
  steps: [Step],
  round_ticks: Few,
  break_ticks: Few,
  luck: u8,
) {
  var game = Game(small, luck, Schedule { round_ticks, break_ticks })
  entrants = List.filled_by(3, seat => Entrant { id: game.join("p{seat}", "key") })
  var model = Contest { ticks_left: round_ticks, entrants }
  for step in steps.first_items(30) {
    match step {
      :toss(seat, x, y, angle) => {
        edit entrant = model.entrants[seat]
        seed = Grain { owner: entrant.id, origin: Spot { x: 4 * x, y: 4 * y }, angle }
        if not model.is_break and entrant.seeds == 0 {
          expect game.drop(seed) fails :no_seeds
        } else if not model.is_break and entrant.seed is not none {
          expect game.drop(seed) fails :already_falling
        } else {
          _ = game.drop(seed)
          entrant.seed = seed
          if model.is_break { entrant.last_ok = seed }
        }

        model.expect_same(game)
      }
      :hang_up(_) => {}
      :pass(ticks) => for _ in 0..ticks {
        before = copy game.board
        game.advance()
        model.follow_tick(before.flask, game)
        model.expect_same(game)
      }
    }
  }
}

fn size_of<T: Owned>(value: T) -> Int { bytes.memory_size(value) else panic("it has no size") }

type Percent = Int where 0 <= it <= 100

// With 100 and 0 the flask is a chessboard, which has the most pools. With 100 and 100, every
// square is a grain.
test "what's kept of a flask fits its budget for each square, however crowded it is" (
  on_dark: Percent,
  on_light: Percent,
  luck: u8,
) {
  grid = Grid { width: 64, height: 32 }  // Its lists fill whole pages, so they aren't rounded up.
  var game = Game(grid, luck), rng = random.new(luck)
  for at in 0..grid.area() {
    origin = grid.spot(at)
    chance = if (origin.x + origin.y) % 2 == 0 { on_dark } else { on_light }
    if rng.below(100) < chance {
      _ = game.drop(Grain { owner: game.join("p{at}", "key"), origin, angle: 0 })
    }
  }

  game.advance()
  kept = size_of(game.board)
  for_players = size_of(game.board.survey.territories)  // The roster's limit bounds this.
  expect kept - for_players <= board_bytes_per_square * grid.area()
}
