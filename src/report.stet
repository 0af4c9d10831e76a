// Puts the game into words.
import ./chart { Focus, Layer, grain_marks }
import ./command { Query }
import ./flask { Landing }
import ./game { Game, Refusal }
import ./grain { Grain, PlayerId }
import ./grid { Spot }
import ./results { RoundResult }
import ./shortlist
import ./square { degree, freezing_point }
import ./survey { Pool }

// A reply is some indented lines of detail, and then one line that begins with "ok" or "no".
pub fn ok(summary: Str, details: [Text] = []) -> Text {
  details.map(line => "  {line}\n").join("") + "ok {summary}\n"
}

pub fn no(reason: Str) -> Text { "no {reason}\n" }

pub fn answer(game: Game, query: Query, viewer: PlayerId?) -> Text {
  match query {
    :map(layer, focus) => map(game, layer, focus, viewer)
    :probe(spot) => probe(game, spot)
    :grains => grains(game)
    :pools => pools(game)
    :scores => scores(game, viewer)
    :results => results(game)
    :wins => wins(game, viewer)
    :scout(name) => scout(game, name, viewer)
    :status => status(game, viewer)
  }
}

pub fn landing(seed: Grain, outcome: Landing, seeds_left: Int) -> Text {
  at = seed.origin
  match outcome {
    :took => ok("your seed took at {at}; you have {seeds_left.with_noun("seed", "seeds")} left")
    :on_solid => no("{at} is already solid; you keep the seed")
    :too_warm => no("{at} is too warm; you keep the seed")
    :collided => no("another seed hit {at} in the same tick; you keep yours")
  }
}

pub fn describe_opening(seed: Grain, outcome: Landing?) -> Text {
  at = seed.origin
  match outcome {
    none => "your opening seed is set for {at} at angle {seed.angle}"
    some(:took) => "your opening seed took at {at}"
    some(:collided) => "your opening seed hit another at {at}"
    some(:on_solid | :too_warm) => panic("a new flask is all cool liquid")
  }
}

// Rounds down, so that liquid which reads as under the freezing point really is.
fn degrees(temperature: Int) -> Text {
  "{temperature / degree}.{temperature % degree * 10 / degree}"
}

fn when(game: Game) -> Text {
  now = "at tick {game.tick}"
  if game.stage() is :over(round, _) { "{now}; round {round} is over" } else { now }
}

fn map(game: Game, layer: Layer, focus: Focus?, viewer: PlayerId?) -> Text {
  if focus is some(close_up) { game.check_inside(close_up.center) }
  ok("{layer.name} {when(game)}", chart.draw(game, layer, focus, viewer))
}

fn probe(game: Game, spot: Spot) -> Text {
  game.check_inside(spot)
  square = game.board.flask.at(spot)
  what = if square.grain() is some(grain) {
    describe_grain(game, grain)
  } else if game.board.pool_at(spot) is some(pool) {
    "a pool of {describe_pool(game, pool)}"
  } else {
    "open liquid"
  }

  ok("{spot} is at {degrees(square.temperature)} degrees: {what}")
}

fn describe_grain(game: Game, grain: Grain) -> Text {
  "{game.player(grain.owner).name}'s grain from {grain.origin} at angle {grain.angle}"
}

fn describe_pool(game: Game, pool: Pool) -> Text {
  holder = if pool.holder is some(id) { game.player(id).name } else { "rival players" }
  "{squares(pool.area)}, trapped by {holder}"
}

fn squares(count: Int) -> Text { count.with_noun("square", "squares") }

fn grains(game: Game) -> Text {
  var lines = List<Text>()
  for at, entry in game.board.grains.leaders {
    lines.push("{Char(grain_marks[at])} {describe_grain(game, entry.grain)}: {squares(entry.area)}")
  }

  ok(game.board.grains.total.with_noun("grain", "grains"), lines)
}

fn pools(game: Game) -> Text {
  largest = game.board.survey.pools
  lines = largest.leaders.map(entry => "at {entry.start}: {describe_pool(game, entry.pool)}")
  ok(largest.total.with_noun("pool", "pools"), lines)
}

// Lists the leaders, and the viewer too, however far behind.
fn places(
  ranking: [PlayerId],
  viewer: PlayerId?,
  describe: fn(PlayerId) -> Text fails Refusal,
) -> List<Text> {
  var lines = List<Text>()
  for place, id in shortlist.top_of(ranking).leaders { lines.push("{place + 1}. {describe(id)}") }
  if viewer is some(id) and ranking.find(id) is some(place) and place >= lines.size {
    lines.push("{place + 1}. {describe(id)}")
  }

  lines
}

fn scores(game: Game, viewer: PlayerId?) -> Text {
  ranking = game.roster.ranking(player => player.score)
  lines = places(ranking, viewer, id => standing(game, id))
  ok("{ranking.size.with_noun("player", "players")} {when(game)}", lines)
}

fn standing(game: Game, id: PlayerId) -> Text {
  player = game.player(id)
  points = player.score.with_noun("point", "points")
  "{player.name} has {points} and holds {squares(game.board.survey.territory(id))}"
}

fn results(game: Game) -> Text {
  lines = game.results.latest.map(entry => "round {entry.round}: {describe_result(entry.value)}")
  ok(game.results.rounds_finished().with_noun("round", "rounds"), lines)
}

fn describe_result(entry: RoundResult) -> Text {
  if entry.winners.is_empty() { return "nobody won" }

  var names = entry.winners.join(", ")
  if entry.more_winners > 0 { names.add(" and {entry.more_winners} more") }
  "{names} won with {entry.top_score.with_noun("point", "points")}"
}

fn wins(game: Game, viewer: PlayerId?) -> Text {
  ranking = game.roster.ranking(player => if player.wins > 0 { player.wins } else { none })
  lines = places(ranking, viewer, id => {
    player = game.player(id)
    "{player.name} has {player.wins.with_noun("win", "wins")}"
  })

  ok(ranking.size.with_noun("winner", "winners"), lines)
}

fn scout(game: Game, name: Str, viewer: PlayerId?) -> Text {
  claim succeeds == game.roster.has_name(name)

  id = game.roster.id_of(name) else fail Refusal.unknown_name
  seeds = game.seeds_left(id).with_noun("seed", "seeds")
  ok("{name} {when(game)}", [
    standing(game, id),
    "{name} has {seeds} and {game.player(id).wins.with_noun("win", "wins")}",
    "{name} {describe_last_drop(game.last_drop(id, viewer))}",
  ])
}

fn describe_last_drop(last_drop: Grain?) -> Text {
  seed = last_drop else return "has dropped no seed"
  "last dropped at {seed.origin} at angle {seed.angle}"
}

fn status(game: Game, viewer: PlayerId?) -> Text {
  grid = game.board.flask.grid
  flame = game.board.burner.flame
  var lines: List<Text> = [
    "the flask is {grid.width} by {grid.height}, and freezes below {degrees(freezing_point)} degrees",
    "the burner is at {flame.center} with radius {flame.radius}, heading for {game.board.burner.goal}",
  ]

  match game.stage() {
    :endless => {}
    :playing(round, ends_at) => lines.push("round {round} ends at tick {ends_at}")
    :over(round, next_opens_at) =>
      lines.push("round {round} is over; round {round + 1} opens at tick {next_opens_at}")
  }

  // A player who has been replaced in a full game may still be connected.
  if viewer is some(id) and game.roster.get(id) is not none {
    lines.push(standing(game, id))
    lines.push("you have {game.seeds_left(id).with_noun("seed", "seeds")}")
    if game.opening(id) is some(opening) {
      lines.push(describe_opening(opening.seed, opening.landing))
    }
  }

  ok("tick {game.tick}", lines)
}
