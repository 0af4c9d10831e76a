// Measures the flask's grains, and ranks them. It's apart from the survey since it needs names.
import ./flask { Flask }
import ./grain { Grain }
import ./grid { max_area }
import ./roster { Roster }

pub data GrainArea { grain: Grain, area: Size }

// The largest first, then by the owner's name, and then by the seed's y, x and angle.
fn GrainArea.outranks(self, other: GrainArea, roster: Roster) -> Bool {
  (a, b) = (@grain, other.grain)
  if @area != other.area { return @area > other.area }
  if a.owner == b.owner {
    return (a.origin.y, a.origin.x, a.angle) < (b.origin.y, b.origin.x, b.angle)
  }

  // Game claims that whoever has solid is on the roster.
  roster.get(a.owner) is some(one) and roster.get(b.owner) is some(rival) and one.name < rival.name
}

pub fn rank_grains(flask: Flask, roster: Roster) -> List<GrainArea> {
  claim never panics
  claim terminates

  var areas = Map<Grain, Int>()
  runs = flask.squares.chunks_by(square => square.grain())
  for done, run in runs {
    invariant areas.size <= done and every _, area in areas { 0 <= area <= done * max_area }

    if run[0].grain() is some(grain) { areas.get_or_insert(grain, 0) += run.size }
  }

  var grains = areas.map((grain, area) => GrainArea { grain, area })
  grains.sort_with((a, b) => a.outranks(b, roster))
  grains
}
