// The state that all connections share, and the requests that they make of it.
part tick

import shared_state { SharedState, Table, Visitor }
import ./board { Board }
import ./burner { Burner }
import ./census { rank_grains }
import ./counter
import ./falling { Drop, DropId, Drops, are_payable, falling_seed, has_seed_falling, is_payable }
import ./flask { Flask, Landing }
import ./grain { Grain, PlayerId }
import ./grid { Grid, Spot }
import ./keyring { Keyring }
import ./opening { Openings }
import ./results { Results }
import ./roster { Name, Player, Roster }
import ./schedule { Schedule, Stage, no_rounds }
import ./shortlist { Shortlist }
import ./territory { ground_held, owns_solid }

pub shared port Shared = SharedState<Game>

// Each change copies this record, so its large parts are Frozen or in tables.
pub type Game {
  schedule: Schedule,
  pub readonly tick: Size = 0,
  pub readonly board: Frozen<Board>,
  pub readonly roster: Roster = Roster(),
  pub readonly results: Results = Results(),
  keyring: Keyring = Keyring(),
  openings: Openings = Openings(),
  drops: Drops = Table(),  // the ordinary seeds, each kept until its connection is done with it
  next_drop_id: DropId = 0,
}
  // The flask's own time stands still in a break.
  claim @is_in_break() or @board.flask.tick == @tick
  // Whoever has solid has a territory, and is on the roster.
  claim every id: PlayerId {
    if owns_solid(@board.flask, id) {
      @board.survey.territories.has(id) and @roster.get(id) is not none
    }
  }
  claim every id: DropId {
    if @drops.has(id) { id < @next_drop_id }
  }
  // An ordinary seed falls only in a round, and not while its player's opening seed waits.
  claim are_payable(@drops, @roster, @board.flask)
  claim every id: DropId {
    if falling_seed(@drops, id) is some(seed) {
      not @is_in_break()
        and @openings.waiting(seed.owner) is none
        and @roster.get(seed.owner) is some(player)
        and not player.has_lapsed(@tick)
    }
  }
  // An opening seed waits only until a fresh flask's first tick, when its player can pay for it.
  claim every owner: PlayerId {
    if @openings.waiting(owner) is some(seed) {
      @board.flask.grid.has(seed.origin)
        and @roster.get(owner) is not none
        and (@is_in_break()
          or (@board.flask.is_fresh() and is_payable(seed, @roster, @board.flask)))
    }
  }
  // Only a tick changes the flask, a score, a pouch, a count of wins, a landed drop or the results.
  claim every method except [advance, rest] { @stands_as(old self) }
  claim every method { @schedule == old @schedule }
  claim every method { @keeps_keys(old self) and @forgets_only_lapsed(old self) }

pub fn Game.new(grid: Grid, luck: Int, schedule: Schedule = no_rounds) -> Game {
  Game { schedule, board: Frozen.of(Board(grid, Burner(grid, luck), 0)) }
}

fn Game.visit_tables(edit self, edit visitor: Visitor) {
  @roster.visit_tables(edit visitor)
  @keyring.visit_tables(edit visitor)
  @openings.visit_tables(edit visitor)
  @drops.visit(edit visitor)
}

pub fn share(take game: Game) -> SharedState<Game> { shared_state.new(game, Game.visit_tables) }

pub table Refusal | message: Str {
  outside_flask   | "that square is outside the flask"
  name_taken      | "that name is taken"
  roster_full     | "the game is full"
  wrong_key       | "that name and key don't match"
  not_joined      | "join first"
  unknown_name    | "nobody has that name"
  no_seeds        | "you have no seeds; wait for one to grow back"
  already_falling | "you already have a seed falling"
}

pub fn Game.stage(self) -> Stage { @schedule.stage_at(@tick) }

pub fn Game.is_in_break(self) -> Bool { @stage() is :over(_, _) }

pub fn Game.check_inside(self, spot: Spot) {
  if not @board.flask.grid.has(spot) { fail Refusal.outside_flask }
}

pub fn Game.join(edit self, name: Name, key: Str) -> PlayerId {
  claim if not (old @roster).has_name(name) and not (old @roster).is_full() { succeeds }

  // A newcomer never steps into another player's place.
  claim if succeeds {
    (old @roster).get(result) is none and not owns_solid(@board.flask, result)
  }

  claim if succeeds {
    @resume(name, key) == result
      and @roster.get(result) is some(player)
      and player.score == 0
      and player.wins == 0
      and player.last_landed is none
      and player.pouch.seeds(@board.flask.tick) == 3
  }

  // Nobody is replaced while their seed is falling, or their opening seed waits.
  claim identical(@drops, old @drops)
  claim every id: PlayerId { @openings.waiting(id) == (old @openings).waiting(id) }

  if @roster.has_name(name) { fail Refusal.name_taken }
  if @roster.is_full() {
    replaced = @roster.make_room(@tick, id => {
      @board.survey.territories.has(id) or @openings.waiting(id) is not none
    })

    if replaced is some(leaver) {
      @keyring.remove(leaver)
      @openings.forget(leaver)
    }
  }

  if @roster.is_full() { fail Refusal.roster_full }
  id = @roster.add(name, @tick)
  @keyring.add(id, key)
  id
}

pub spec fn Game.admits(self, id: PlayerId, name: Str, key: Str) -> Bool {
  @roster.get(id)?.name == name and @keyring.key_of(id) == key
}

pub fn Game.resume(self, name: Str, key: Str) -> PlayerId {
  claim every player: PlayerId {
    (succeeds and result == player) == @admits(player, name, key)
  }

  if @roster.id_of(name) is some(id) and @keyring.matches(id, key) { return id }
  fail Refusal.wrong_key
}

pub fn Game.player(self, id: PlayerId) -> read Player {
  @roster.get(id) else fail Refusal.not_joined
}

// This goes by the flask's time, so no seed grows back in a break.
pub fn Game.seeds_left(self, id: PlayerId) -> Int { @player(id).pouch.seeds(@board.flask.tick) }

// What the game did with a drop.
pub type Dropped = set_as_opening | falling(DropId)

pub fn Game.drop(edit self, seed: Grain) -> Dropped {
  // It's accepted just if it's over the flask, and it's a break or the player has a seed and none
  // falling.
  claim succeeds
    == (@board.flask.grid.has(seed.origin)
      and (old @roster).get(seed.owner) is some(player)
      and (@is_in_break()
        or (player.pouch.seeds(@board.flask.tick) > 0
          and (old @openings).waiting(seed.owner) is none
          and every other: DropId { falling_seed(old @drops, other)?.owner != seed.owner })))
  claim if fails { identical(self, old self) }

  // In a break it replaces just that player's opening seed, and in a round it's one more drop.
  claim if succeeds {
    match result {
      :set_as_opening => @is_in_break()
        and @openings.waiting(seed.owner) == seed
        and (every id: PlayerId {
          id == seed.owner or @openings.get(id) == (old @openings).get(id)
        })
        and identical(@drops, old @drops)
      :falling(id) => not @is_in_break()
        and not (old @drops).has(id)
        and falling_seed(@drops, id) == seed
        and (every other: DropId { other == id or @drops.get(other) == (old @drops).get(other) })
        and identical(@openings, old @openings)
    }
  }

  @check_inside(seed.origin)
  if @roster.get(seed.owner) is none { fail Refusal.not_joined }
  if @is_in_break() { @set_opening(seed) } else { @let_fall(seed) }
}

// This needs no seed in the pouch, which is full again by the time that it lands.
fn Game.set_opening(edit self, seed: Grain) -> Dropped {
  proved require @is_in_break() and @board.flask.grid.has(seed.origin)

  @roster.put_off_lapsing(seed.owner, @tick)
  @openings.set(seed)
  :set_as_opening
}

// Seeds wait for the next tick and land together, so being quicker within a tick gains nothing.
fn Game.let_fall(edit self, seed: Grain) -> Dropped {
  proved require not @is_in_break() and @board.flask.grid.has(seed.origin)

  if @seeds_left(seed.owner) <= 0 { fail Refusal.no_seeds }

  // Seeds are paid for as they take, so two that were falling could spend the same one.
  if @openings.waiting(seed.owner) is not none or has_seed_falling(@drops, seed.owner) {
    fail Refusal.already_falling
  }

  id = @next_drop_id
  @next_drop_id += 1
  @roster.put_off_lapsing(seed.owner, @tick)
  @drops.put(id, Drop { seed })
  :falling(id)
}

// Only its owner may be shown this.
pub fn Game.opening(self, owner: PlayerId) -> read Drop? { @openings.get(owner) }

// The player's latest drop that was answered with "ok", except that nobody else sees their opening
// seed until it lands.
pub fn Game.last_drop(self, id: PlayerId, viewer: PlayerId?) -> Grain? {
  claim if @roster.get(id) is some(player) {
    waiting = @openings.waiting(id)
    succeeds
      and result == if viewer == id and waiting is not none { waiting } else { player.last_landed }
  }

  if viewer == id and @openings.waiting(id) is some(seed) { return seed }
  @player(id).last_landed
}

pub fn Game.landing(self, id: DropId) -> Landing? { @drops.at(id).landing }

pub fn Game.forget_drop(edit self, id: DropId) {
  claim every other: DropId {
    @drops.get(other) == if other == id { none } else { (old @drops).get(other) }
  }

  claim identical(@openings, old @openings)

  @drops.remove(id)
}

// The terms of the claims on Game, and of those in secrecy.stet.

spec fn Game.forgets_only_lapsed(self, before: Game) -> Bool {
  every id: PlayerId {
    if before.roster.get(id) is some(was) and @roster.get(id) is none {
      before.roster.is_full() and was.has_lapsed(before.tick)
    }
  }
}

spec fn Game.keeps_keys(self, before: Game) -> Bool {
  every id: PlayerId {
    if before.roster.get(id) is not none and @roster.get(id) is not none {
      @keyring.key_of(id) == before.keyring.key_of(id)
    }
  }
}

spec fn Game.stands_as(self, before: Game) -> Bool {
  @tick == before.tick
    and identical(@board, before.board)
    and identical(@results, before.results)
    and every id: PlayerId {
      if before.roster.get(id) is some(was) and @roster.get(id) is some(player) {
        player.score == was.score
          and player.pouch == was.pouch
          and player.wins == was.wins
          and player.last_landed == was.last_landed
      }
    }
}

pub spec fn Game.differs_only_in_keys(self, other: Game) -> Bool {
  identical(self, Game { ..other, keyring: @keyring })
}

pub spec fn Game.differs_only_in_opening(self, other: Game, owner: PlayerId) -> Bool {
  identical(self, Game { ..other, openings: @openings })
    and @openings.differ_only_for(other.openings, owner)
}
