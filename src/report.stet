// Puts the game into words.
import ./command { Query }
import ./game { Game }
import ./grid { Spot }
import ./square { degree }

// A reply is some indented lines of detail, and then one line that begins with "ok" or "no".
pub fn ok(summary: Str, details: [Text] = []) -> Text {
  details.map(line => "  {line}\n").join("") + "ok {summary}\n"
}

pub fn no(reason: Str) -> Text { "no {reason}\n" }

pub fn answer(game: Game, query: Query) -> Text {
  match query {
    :probe(spot) => probe(game, spot)
  }
}

// Rounds down, so that liquid which reads as under the freezing point really is.
fn degrees(temperature: Int) -> Text {
  "{temperature / degree}.{temperature % degree * 10 / degree}"
}

fn probe(game: Game, spot: Spot) -> Text {
  game.check_inside(spot)
  ok("{spot} is at {degrees(game.flask.at(spot).temperature)} degrees: open liquid")
}
