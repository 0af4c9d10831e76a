// Proves that the players' keys stay secret. Take two games that differ only in their keys. Every
// request but `resume` has the same outcome in both, and they still differ only in their keys.
// The second half does the same for an opening seed, until it lands.
import ./command { Query }
import ./falling { DropId }
import ./game { Game, Refusal }
import ./grain { Grain, PlayerId }
import ./report
import ./roster { Name }

type Outcome<T> = accepted(T) | refused(Refusal)

fn outcome<T>(request: fn() -> T fails Refusal) -> Outcome<T> {
  :accepted(request() catch refusal { return :refused(refusal) })
}

pub fn answers_ignore_keys(a: Game, b: Game, query: Query, viewer: PlayerId?) -> Bool
    fails nothing {
  proved require a.differs_only_in_keys(b)
  claim result

  outcome(() => report.answer(a, query, viewer)) == outcome(() => report.answer(b, query, viewer))
}

pub fn joins_ignore_keys(edit a: Game, edit b: Game, name: Name, key_a: Str, key_b: Str) -> Bool
    fails nothing {
  proved require a.differs_only_in_keys(b)
  claim result
  claim a.differs_only_in_keys(b)

  outcome(() => a.join(name, key_a)) == outcome(() => b.join(name, key_b))
}

pub fn drops_ignore_keys(edit a: Game, edit b: Game, seed: Grain) -> Bool fails nothing {
  proved require a.differs_only_in_keys(b)
  claim result
  claim a.differs_only_in_keys(b)

  outcome(() => a.drop(seed)) == outcome(() => b.drop(seed))
}

pub fn landings_ignore_keys(edit a: Game, edit b: Game, id: DropId, owner: PlayerId) -> Bool
    fails nothing {
  proved require a.differs_only_in_keys(b)
  claim result
  claim a.differs_only_in_keys(b)

  is_same = a.landing(id) == b.landing(id)
    and outcome(() => a.seeds_left(owner)) == outcome(() => b.seeds_left(owner))
  a.forget_drop(id)
  b.forget_drop(id)
  is_same
}

pub fn ticks_ignore_keys(edit a: Game, edit b: Game) -> ProofOnly<Bool> fails nothing {
  proved require a.differs_only_in_keys(b)
  claim result

  spec was_break = a.is_in_break()
  prove b.is_in_break() == was_break
  a.advance()
  b.advance()
  prove a.stage() == b.stage()

  // Without these cases, only the longer search finds the proof.
  prove if was_break { a.differs_only_in_keys(b) }
  prove if not was_break { a.differs_only_in_keys(b) }
  proof_only(a.differs_only_in_keys(b))
}

// A wrong guess shows only that it was wrong.
pub fn wrong_guesses_look_alike(game: Game, name: Str, guess: Str) -> Bool fails nothing {
  proved require every id: PlayerId { not game.admits(id, name, guess) }
  claim result

  outcome(() => game.resume(name, guess)) == :refused(:wrong_key)
}

pub fn answers_ignore_opening(
  a: Game,
  b: Game,
  owner: PlayerId,
  query: Query,
  viewer: PlayerId?,
) -> Bool fails nothing {
  proved require a.differs_only_in_opening(b, owner) and viewer != owner
  claim result

  outcome(() => report.answer(a, query, viewer)) == outcome(() => report.answer(b, query, viewer))
}

pub fn joins_ignore_opening(
  edit a: Game,
  edit b: Game,
  owner: PlayerId,
  name: Name,
  key: Str,
) -> Bool fails nothing {
  proved require a.differs_only_in_opening(b, owner)
  claim result
  claim a.differs_only_in_opening(b, owner)

  outcome(() => a.join(name, key)) == outcome(() => b.join(name, key))
}

pub fn resumes_ignore_opening(a: Game, b: Game, owner: PlayerId, name: Str, key: Str) -> Bool
    fails nothing {
  proved require a.differs_only_in_opening(b, owner)
  claim result

  outcome(() => a.resume(name, key)) == outcome(() => b.resume(name, key))
}

pub fn drops_ignore_opening(edit a: Game, edit b: Game, owner: PlayerId, seed: Grain) -> Bool
    fails nothing {
  proved require a.differs_only_in_opening(b, owner)
  claim result
  claim a.differs_only_in_opening(b, owner)

  outcome(() => a.drop(seed)) == outcome(() => b.drop(seed))
}

pub fn landings_ignore_opening(
  edit a: Game,
  edit b: Game,
  owner: PlayerId,
  id: DropId,
  player: PlayerId,
) -> Bool fails nothing {
  proved require a.differs_only_in_opening(b, owner)
  claim result
  claim a.differs_only_in_opening(b, owner)

  is_same = a.landing(id) == b.landing(id)
    and outcome(() => a.seeds_left(player)) == outcome(() => b.seeds_left(player))
  a.forget_drop(id)
  b.forget_drop(id)
  is_same
}

pub fn breaks_ignore_opening(edit a: Game, edit b: Game, owner: PlayerId) -> ProofOnly<Bool>
    fails nothing {
  proved require a.differs_only_in_opening(b, owner) and a.is_in_break()
  claim result

  prove b.is_in_break()
  a.advance()
  b.advance()
  prove a.stage() == b.stage()
  prove identical(a.board, b.board) and identical(a.roster, b.roster) by { cases a.is_in_break() }
  proof_only(a.differs_only_in_opening(b, owner))
}

// Where a player sets their opening seed leaves no trace in the rest of the game.
pub fn setting_hides_opening(game: Game, one: Grain, other: Grain) -> ProofOnly<Bool> {
  proved require game.is_in_break() and one.owner == other.owner
  claim if succeeds { result }

  var a = copy game, b = copy game
  _ = a.drop(one)
  _ = b.drop(other)
  proof_only(a.differs_only_in_opening(b, one.owner))
}
