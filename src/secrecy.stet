// Proves that the players' keys stay secret. Take two games that differ only in their keys. Every
// request but `resume` has the same outcome in both, and they still differ only in their keys.
import ./command { Query }
import ./falling { DropId }
import ./game { Game, Refusal }
import ./grain { Grain, PlayerId }
import ./report
import ./roster { Name }

type Outcome<T> = accepted(T) | refused(Refusal)

fn outcome<T>(request: fn() -> T fails Refusal) -> Outcome<T> {
  :accepted(request() catch refusal { return :refused(refusal) })
}

pub fn answers_ignore_keys(a: Game, b: Game, query: Query, viewer: PlayerId?) -> Bool
    fails nothing {
  proved require a.differs_only_in_keys(b)
  claim result

  outcome(() => report.answer(a, query, viewer)) == outcome(() => report.answer(b, query, viewer))
}

pub fn joins_ignore_keys(edit a: Game, edit b: Game, name: Name, key_a: Str, key_b: Str) -> Bool
    fails nothing {
  proved require a.differs_only_in_keys(b)
  claim result
  claim a.differs_only_in_keys(b)

  outcome(() => a.join(name, key_a)) == outcome(() => b.join(name, key_b))
}

pub fn drops_ignore_keys(edit a: Game, edit b: Game, seed: Grain) -> Bool fails nothing {
  proved require a.differs_only_in_keys(b)
  claim result
  claim a.differs_only_in_keys(b)

  outcome(() => a.drop(seed)) == outcome(() => b.drop(seed))
}

pub fn landings_ignore_keys(edit a: Game, edit b: Game, id: DropId, owner: PlayerId) -> Bool
    fails nothing {
  proved require a.differs_only_in_keys(b)
  claim result
  claim a.differs_only_in_keys(b)

  is_same = a.landing(id) == b.landing(id)
    and outcome(() => a.seeds_left(owner)) == outcome(() => b.seeds_left(owner))
  a.forget_drop(id)
  b.forget_drop(id)
  is_same
}

pub fn ticks_ignore_keys(edit a: Game, edit b: Game) -> ProofOnly<Bool> fails nothing {
  proved require a.differs_only_in_keys(b)
  claim result

  a.advance()
  b.advance()
  proof_only(a.differs_only_in_keys(b))
}

// A wrong guess shows only that it was wrong.
pub fn wrong_guesses_look_alike(game: Game, name: Str, guess: Str) -> Bool fails nothing {
  proved require every id: PlayerId { not game.admits(id, name, guess) }
  claim result

  outcome(() => game.resume(name, guess)) == :refused(:wrong_key)
}
