// How the latest rounds ended.
import ./grain { PlayerId }
import ./roster { Name, Roster }

const max_kept = 20

// It has names and not ids, since a winner may be replaced on the roster.
pub data RoundResult { round: Int, winners: List<Name>, top_score: Int }

pub type Results {
  pub readonly latest: List<Frozen<RoundResult>> = [],  // the newest first
}

pub fn Results.new() -> Results { Results {} }

pub fn Results.rounds_finished(self) -> Int { @latest.first()?.round else 0 }

// It names all of the roster's top scorers and nobody else, and gives their score.
spec fn RoundResult.is_true_of(self, roster: Roster) -> Bool {
  (every name in @winners { roster.id_of(name) is some(id) and roster.is_top_scorer(id) })
    and every id: PlayerId {
      if roster.is_top_scorer(id) and roster.get(id) is some(player) {
        @winners.has(player.name) and @top_score == player.score
      }
    }
}

// The round's result comes first, and then the 19 before it, as they were.
pub spec fn Results.adds_round(self, before: Results, round: Int, roster: Roster) -> Bool {
  @latest.first() is some(newest)
    and newest.round == round
    and newest.value.is_true_of(roster)
    and @latest[1..] == before.latest.first_items(19)
}

pub fn Results.record(edit self, round: Int, roster: Roster) {
  claim never panics
  claim @adds_round(old self, round, roster)

  winners = roster.top_scorers().filter_map(id => roster.get(id)?.name).sorted()
  @latest.insert(0, Frozen.of(RoundResult { round, winners, top_score: roster.top_score() }))
  @latest.truncate(max_kept)
}
