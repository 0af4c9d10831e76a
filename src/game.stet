// The state that all connections share.
import shared_state { SharedState, Visitor }
import ./flask { Flask }
import ./grain { PlayerId }
import ./grid { Grid, Spot }
import ./roster { Name, Roster }

pub shared port Shared = SharedState<Game>

// Each change copies this record, so its large parts are Frozen or in tables.
pub type Game { pub readonly flask: Frozen<Flask>, pub readonly roster: Roster = Roster() }

pub fn Game.new(grid: Grid) -> Game { Game { flask: Frozen.of(Flask(grid)) } }

fn Game.visit_tables(edit self, edit visitor: Visitor) { @roster.visit_tables(edit visitor) }

pub fn share(take game: Game) -> SharedState<Game> { shared_state.new(game, Game.visit_tables) }

pub table Refusal | message: Str {
  outside_flask   | "that square is outside the flask"
  name_taken      | "that name is taken"
  roster_full     | "the game is full"
  too_many_joins  | "too many players have joined from your address; try later"
  wrong_key       | "that name and key don't match"
}

pub fn Game.check_inside(self, spot: Spot) {
  if not @flask.grid.has(spot) { fail Refusal.outside_flask }
}

pub fn Game.join(edit self, name: Name, key: Str) -> PlayerId {
  if @roster.has_name(name) { fail Refusal.name_taken }
  if @roster.is_full() { fail Refusal.roster_full }
  @roster.add(name, key)
}

pub fn Game.resume(self, name: Str, key: Str) -> PlayerId {
  @roster.authenticate(name, key) else fail Refusal.wrong_key
}
