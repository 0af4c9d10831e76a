// The state that all connections share.
import shared_state { SharedState }
import ./flask { Flask }
import ./grid { Grid, Spot }

pub shared port Shared = SharedState<Game>

// Each change copies this record, so its large parts are Frozen.
pub type Game { pub readonly flask: Frozen<Flask> }

pub fn Game.new(grid: Grid) -> Game { Game { flask: Frozen.of(Flask(grid)) } }

pub fn share(take game: Game) -> SharedState<Game> { shared_state.new(game) }

pub table Refusal | message: Str {
  outside_flask   | "that square is outside the flask"
}

pub fn Game.check_inside(self, spot: Spot) {
  if not @flask.grid.has(spot) { fail Refusal.outside_flask }
}
