// The flask and the burner between two ticks, with the pools and grains that are found in them.
// A board is only ever replaced whole, so its parts can't get out of step.
import ./burner { Burner }
import ./census { GrainArea, rank_grains }
import ./counter
import ./flask { Flask }
import ./grain { Grain }
import ./grid { Grid, Spot }
import ./roster { Roster }
import ./shortlist { Shortlist }
import ./survey { Pool, Survey }

pub type Board {
  pub readonly flask: Flask,
  pub readonly burner: Burner,
  pub readonly survey: Survey,
  pub readonly grains: Shortlist<GrainArea>,
}
  // The pools and territories are those of the flask and the flame that players are shown.
  claim identical(@survey, Survey(@flask, @burner.flame))

// A fresh flask, over a burner that stays as it is.
pub fn Board.new(grid: Grid, take burner: Burner, tick: Size) -> Board {
  flask = Flask(grid, tick)
  Board { survey: Survey(flask, burner.flame), grains: Shortlist {}, flask, burner }
}

// The board one tick later, in which `seeds` land. Equal grains go by the names on the roster.
pub fn Board.next(self, seeds: [Grain], roster: Roster) -> Board {
  proved require every seed in seeds { @flask.grid.has(seed.origin) }
  claim never panics except [counter.add, counter.tick_after]

  var burner = @burner
  burner.wander(@flask.grid, @flask.squares, @flask.next_tick())
  flask = @flask.next(seeds, burner.flame)
  Board { survey: Survey(flask, burner.flame), grains: rank_grains(flask, roster), flask, burner }
}

pub fn Board.pool_at(self, spot: Spot) -> Pool? { @survey.pool_at(@flask.grid.index(spot)) }
