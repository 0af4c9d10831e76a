// How the latest rounds ended.
import ./grain { PlayerId }
import ./roster { Name, Roster }

const max_kept = 20
const max_named = 20

// It has names and not ids, since a winner may be replaced on the roster.
pub data RoundResult { round: Int, winners: List<Name>, more_winners: Size, top_score: Int }

pub type Results {
  pub readonly latest: List<Frozen<RoundResult>> = [],  // the newest first
}

pub fn Results.new() -> Results { Results {} }

pub fn Results.rounds_finished(self) -> Int { @latest.first()?.round else 0 }

fn winning_names(roster: Roster) -> List<Name> {
  claim never panics
  claim every name in result { roster.id_of(name) is some(id) and roster.is_top_scorer(id) }
  claim every id: PlayerId {
    if roster.is_top_scorer(id) and roster.get(id) is some(player) { result.has(player.name) }
  }

  roster.top_scorers().filter_map(id => roster.get(id)?.name).sorted()
}

spec fn RoundResult.is_true_of(self, roster: Roster) -> Bool {
  @winners == winning_names(roster).first_items(20)
    and @winners.size + @more_winners == winning_names(roster).size
    and @top_score == roster.top_score()
}

// The round's result comes first, and then the 19 before it, as they were.
pub spec fn Results.adds_round(self, before: Results, round: Int, roster: Roster) -> Bool {
  @latest.first() is some(newest)
    and newest.round == round
    and newest.value.is_true_of(roster)
    and @latest[1..] == before.latest.first_items(19)
}

pub fn Results.record(edit self, round: Int, roster: Roster) {
  claim never panics
  claim @adds_round(old self, round, roster)

  names = winning_names(roster)
  newest = RoundResult {
    round,
    winners: names.first_items(max_named),
    more_winners: max(names.size - max_named, 0),
    top_score: roster.top_score(),
  }

  @latest.insert(0, Frozen.of(newest))
  @latest.truncate(max_kept)
}
