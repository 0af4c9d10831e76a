// How the game moves on by one tick.
part of game

// A tick asks for this before it changes anything. Partway through it can't call `stage`, since
// every method relies on Game's claims, and they only hold again at its end.
fn Game.next_stage(self) -> Stage { @schedule.stage_at(counter.tick_after(@tick, 1)) }

// All that will land in the next played tick.
fn Game.falling_seeds(self) -> List<Grain> {
  claim never panics
  claim result == @openings.all_waiting() + falling.falling_seeds(@drops)

  @openings.all_waiting() + falling.falling_seeds(@drops)
}

pub fn Game.advance(edit self) {
  spec before = old self
  spec is_played = not before.is_in_break()

  claim @tick == before.tick + 1

  // The flask has one tick, with all the seeds that were falling and the flame where it now is.
  claim if is_played {
    identical(@board.flask, before.board.flask.next(before.falling_seeds(), @board.burner.flame))
  }

  claim if is_played {
    identical(@board.grains, rank_grains(@board.flask, before.roster))
  }

  // Each player scores the ground that they then hold.
  claim every id: PlayerId {
    if is_played and before.roster.get(id) is some(was) {
      @roster.get(id) is some(player)
        and player.score == was.score + ground_held(@board.flask, @board.burner.flame, id)
    }
  }

  // A player pays one seed if theirs takes, and otherwise nothing.
  claim every id: PlayerId {
    if is_played and before.roster.get(id) is some(was) and @roster.get(id) is some(player) {
      dropped = before.falling_seeds()
      has_taken = any seed in dropped {
        seed.owner == id and before.board.flask.should_take(dropped, seed)
      }

      if has_taken {
        player.pouch.seeds(@board.flask.tick) == was.pouch.seeds(@board.flask.tick) - 1
      } else {
        player.pouch == was.pouch
      }
    }
  }

  // Every ordinary seed lands, and its player is told truly whether it took.
  claim every id: DropId {
    if is_played and falling_seed(before.drops, id) is some(seed) {
      @drops.get(id)?.landing is some(landing)
        and (landing is :took) == before.board.flask.should_take(before.falling_seeds(), seed)
    }
  }

  // So does every opening seed, which is then kept until the round ends.
  claim every owner: PlayerId {
    if is_played and @is_in_break() {
      @openings.get(owner) is none
    } else if is_played and before.openings.waiting(owner) is some(seed) {
      takes = before.board.flask.should_take(before.falling_seeds(), seed)
      @openings.get(owner) == Drop { seed, landing: if takes { :took } else { :collided } }
    } else {
      @openings.get(owner) == before.openings.get(owner)
    }
  }

  // A seed becomes its player's last drop as it lands, if it takes or is an opening seed.
  claim every seed in before.falling_seeds() {
    counts = before.board.flask.should_take(before.falling_seeds(), seed)
      or before.openings.waiting(seed.owner) == seed
    @roster.last_landed(seed.owner)
      == if is_played and counts { seed } else { before.roster.last_landed(seed.owner) }
  }

  // Nothing else changes a last drop, such as melting or a new round.
  claim every id: PlayerId {
    @roster.last_landed(id) == before.roster.last_landed(id)
      or any seed in before.falling_seeds() { seed.owner == id }
  }

  // A round's top scorers each gain a win as it ends, and there's no other way to gain one.
  claim every id: PlayerId {
    if before.roster.get(id) is some(was) {
      has_won = is_played and @is_in_break() and @roster.is_top_scorer(id)
      @roster.get(id) is some(player) and player.wins == was.wins + if has_won { 1 } else { 0 }
    }
  }

  claim if is_played and @stage() is :over(round, _) {
    @results.adds_round(before.results, round, @roster)
  } else {
    identical(@results, before.results)
  }

  claim is_played or @has_rested_from(before)
  claim never panics except [counter.add, counter.tick_after]
  claim terminates

  if @is_in_break() { return @rest() }

  next_stage = @next_stage()
  seeds = @falling_seeds()
  next_board = @board.next(seeds, @roster)
  @openings.land(edit @roster, @board.flask, seeds)
  falling.land(edit @drops, edit @roster, @board.flask, seeds)
  prove every id: PlayerId {
    owes = any seed in seeds { seed.owner == id and @board.flask.should_take(seeds, seed) }
    @roster.has_paid(before.roster, id, owes, @board.flask.tick + 1)
  } by {
    cases before.openings.waiting(id) is none
  }

  prove every seed in seeds {
    counts = @board.flask.should_take(seeds, seed) or before.openings.waiting(seed.owner) == seed
    @roster.last_landed(seed.owner)
      == if counts { seed } else { before.roster.last_landed(seed.owner) }
  }

  @board = Frozen.of(next_board)
  @tick = @board.flask.tick
  prove every id: PlayerId {
    if owns_solid(@board.flask, id) {
      owns_solid(before.board.flask, id) or any seed in seeds { seed.owner == id }
    }
  }

  prove every id: PlayerId {
    if before.roster.get(id) is not none { @roster.get(id) is not none }
  }

  prove every seed in seeds { before.roster.get(seed.owner) is not none }
  @roster.add_scores(@board.survey.territories)
  if next_stage is :over(round, _) {
    @roster.award_wins()
    @results.record(round, @roster)
    @openings.forget_all()
  }
}

// A tick of a break. The last one opens the next round.
fn Game.rest(edit self) {
  proved require @is_in_break()
  claim @has_rested_from(old self)

  next_stage = @next_stage()
  @tick = counter.tick_after(@tick, 1)
  if next_stage is :over(_, _) { return }

  @board = Frozen.of(Board(@board.flask.grid, @board.burner, @tick))
  @roster.start_round()
}

// A tick of a break changes nothing, except that the last gives everyone a fresh start.
spec fn Game.has_rested_from(self, before: Game) -> Bool {
  identical(@board.burner, before.board.burner)
    and identical(@keyring, before.keyring)
    and identical(@openings, before.openings)
    and identical(@drops, before.drops)
    and @next_drop_id == before.next_drop_id
    and if @is_in_break() {
      identical(@board, before.board) and identical(@roster, before.roster)
    } else {
      identical(@board.flask, Flask(before.board.flask.grid, @tick))
        and @board.flask.is_fresh()
        and @board.grains == Shortlist {}
        and @roster.is_reset_from(before.roster)
    }
}
