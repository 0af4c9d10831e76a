// Puts the game into words.
import ./command { Query }
import ./flask { Landing }
import ./game { Game }
import ./grain { Grain }
import ./grid { Spot }
import ./square { degree }

// A reply is some indented lines of detail, and then one line that begins with "ok" or "no".
pub fn ok(summary: Str, details: [Text] = []) -> Text {
  details.map(line => "  {line}\n").join("") + "ok {summary}\n"
}

pub fn no(reason: Str) -> Text { "no {reason}\n" }

pub fn answer(game: Game, query: Query) -> Text {
  match query {
    :probe(spot) => probe(game, spot)
  }
}

pub fn landing(seed: Grain, outcome: Landing, seeds_left: Int) -> Text {
  at = seed.origin
  match outcome {
    :took => ok("your seed took at {at}; you have {seeds_left.with_noun("seed", "seeds")} left")
    :on_solid => no("{at} is already solid; you keep the seed")
    :too_warm => no("{at} is too warm; you keep the seed")
    :collided => no("another seed hit {at} in the same tick; you keep yours")
  }
}

// Rounds down, so that liquid which reads as under the freezing point really is.
fn degrees(temperature: Int) -> Text {
  "{temperature / degree}.{temperature % degree * 10 / degree}"
}

fn probe(game: Game, spot: Spot) -> Text {
  game.check_inside(spot)
  square = game.flask.at(spot)
  what = if square.grain() is some(grain) { describe_grain(game, grain) } else { "open liquid" }
  ok("{spot} is at {degrees(square.temperature)} degrees: {what}")
}

fn describe_grain(game: Game, grain: Grain) -> Text {
  "{game.player(grain.owner).name}'s grain from {grain.origin} at angle {grain.angle}"
}
