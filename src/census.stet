// Measures the flask's grains, and ranks them. It's apart from the survey since it needs names.
import sorted
import ./flask { Flask }
import ./grain { Grain }
import ./grid { Area, max_area }
import ./roster { Roster }
import ./shortlist { Shortlist }

pub data GrainArea { grain: Grain, area: Size }

// The largest first, then by the owner's name, and then by the seed's y, x and angle.
fn GrainArea.outranks(self, other: GrainArea, roster: Roster) -> Bool {
  (a, b) = (@grain, other.grain)
  if @area != other.area { return @area > other.area }
  if a.owner == b.owner {
    return (a.origin.y, a.origin.x, a.angle) < (b.origin.y, b.origin.x, b.angle)
  }

  // Game claims that whoever has solid is on the roster.
  roster.get(a.owner) is some(one) and roster.get(b.owner) is some(rival) and one.name < rival.name
}

// Squares of one grain that are next to each other in reading order.
type Run { grain: read Grain, size: Area }

fn find_runs(flask: Flask) -> List<Run> {
  claim never panics
  claim result.size <= max_area

  var runs = List<Run>()
  for chunk in flask.squares.chunks_by(square => square.grain()) {
    if chunk[0].phase is :solid(grain, _) { runs.push(Run { grain, size: chunk.size }) }
  }

  runs
}

// Any order would do that brings a grain's runs together.
fn Run.key(self) -> (Int, Int, Int, Int) {
  (@grain.origin.y, @grain.origin.x, @grain.angle, @grain.owner)
}

fn measure(runs: [Run]) -> GrainArea {
  proved require 0 < runs.size <= max_area
  claim never panics

  var area = 0
  for run in runs { area += run.size }

  GrainArea { grain: runs[0].grain, area }
}

pub fn rank_grains(flask: Flask, roster: Roster) -> Shortlist<GrainArea> {
  claim never panics
  claim terminates

  // In a crowded flask, a Map of the grains would take much more memory than this sort does.
  var runs = find_runs(flask)
  sorted.sort_unstable(edit runs, (a, b) => a.key() < b.key())
  shortlist.rank(runs.chunks_by(run => run.key()), measure, (a, b) => a.outranks(b, roster))
}
