// The state that all connections share.
import shared_state { SharedState, Table, Visitor }
import ./burner { Burner }
import ./flask { Flask, Landing }
import ./flood { Body }
import ./grain { Grain, PlayerId }
import ./grid { Grid, Spot }
import ./roster { Name, Player, Roster }
import ./survey { Survey }

pub shared port Shared = SharedState<Game>

// A seed that was dropped. It has no landing until the next tick.
data Drop { seed: Grain, landing: Landing? = none }

pub type DropId = Int

// Each change copies this record, so its large parts are Frozen or in tables.
pub type Game {
  pub readonly flask: Frozen<Flask>,
  pub readonly survey: Frozen<Survey>,
  pub readonly burner: Burner,
  pub readonly roster: Roster = Roster(),
  drops: Table<DropId, Drop> = Table(),
  next_drop_id: DropId = 0,
}

pub fn Game.new(grid: Grid, luck: Int) -> Game {
  flask = Flask(grid)
  burner = Burner(grid, luck)
  Game { survey: Frozen.of(Survey(flask, burner.flame)), flask: Frozen.of(flask), burner }
}

fn Game.visit_tables(edit self, edit visitor: Visitor) {
  @roster.visit_tables(edit visitor)
  @drops.visit(edit visitor)
}

pub fn share(take game: Game) -> SharedState<Game> { shared_state.new(game, Game.visit_tables) }

pub table Refusal  | message: Str {
  outside_flask    | "that square is outside the flask"
  name_taken       | "that name is taken"
  roster_full      | "the game is full"
  too_many_joins   | "too many players have joined from your address; try later"
  too_many_queries | "too many questions from your address; slow down"
  wrong_key        | "that name and key don't match"
  not_joined       | "join first"
  no_seeds         | "you have no seeds; wait for one to grow back"
  already_falling  | "you already have a seed falling"
}

pub fn Game.check_inside(self, spot: Spot) {
  if not @flask.grid.has(spot) { fail Refusal.outside_flask }
}

pub fn Game.pool_at(self, spot: Spot) -> Body? { @survey.pool_at(@flask.grid.index(spot)) }

pub fn Game.join(edit self, name: Name, key: Str) -> PlayerId {
  if @roster.has_name(name) { fail Refusal.name_taken }
  if @roster.is_full() { @roster.make_room(@survey.territories, @flask.tick) }
  if @roster.is_full() { fail Refusal.roster_full }
  @roster.add(name, key, @flask.tick)
}

pub fn Game.resume(self, name: Str, key: Str) -> PlayerId {
  @roster.authenticate(name, key) else fail Refusal.wrong_key
}

pub fn Game.player(self, id: PlayerId) -> read Player {
  @roster.get(id) else fail Refusal.not_joined
}

pub fn Game.seeds_left(self, id: PlayerId) -> Int { @player(id).pouch.seeds(@flask.tick) }

// Seeds wait for the next tick and land together, so being quicker within a tick gains nothing.
pub fn Game.drop(edit self, seed: Grain) -> DropId {
  @check_inside(seed.origin)
  if @seeds_left(seed.owner) == 0 { fail Refusal.no_seeds }

  // Seeds are paid for as they take, so two that were falling could spend the same one.
  if @drops.any((_, drop) => drop.landing is none and drop.seed.owner == seed.owner) {
    fail Refusal.already_falling
  }

  @roster.note_play(seed.owner, @flask.tick)
  id = @next_drop_id
  @next_drop_id += 1
  @drops.put(id, Drop { seed })
  id
}

pub fn Game.landing(self, id: DropId) -> Landing? { @drops.at(id).landing }

pub fn Game.forget_drop(edit self, id: DropId) { @drops.remove(id) }

pub fn Game.advance(edit self) {
  falling = @drops.keys_where((_, drop) => drop.landing is none)
  seeds = falling.map(id => @drops.at(id).seed)
  for id in falling {
    edit drop = @drops.at_to_edit(id)
    drop.landing = @flask.landing(seeds, drop.seed.origin)
    if drop.landing == :took { @roster.spend_seed(drop.seed.owner, @flask.tick + 1) }
  }

  @flask = Frozen.of(@flask.next(seeds, @burner.flame))
  @survey = Frozen.of(Survey(@flask.value, @burner.flame))
  @roster.add_scores(@survey.territories)
  @burner.wander(@flask.grid, @flask.squares, @flask.tick)
}
