// Maps the flask's grains and trapped pools, and works out who holds what.
import ./burner { Flame }
import ./flask { Flask }
import ./grain { Grain, PlayerId }
import ./grid { Side, Spot }

// A connected body of liquid. It's a trapped pool unless it touches the glass or the flame. Without
// the flame's exception, melted ground would go on scoring for whoever surrounds it.
pub data Body {
  start: Spot,  // its first square in reading order
  area: Size,
  is_trapped: Bool,
  holder: PlayerId?,  // the owner of all the solid around a trapped pool, if there's just one
}

pub data GrainArea { grain: Grain, area: Size }

pub type Survey {
  bodies: List<Body>,
  body_numbers: List<Size?>,             // for each square
  pub readonly pools: List<Body>,        // the largest first
  pub readonly grains: List<GrainArea>,  // the largest first
  pub readonly territories: Map<PlayerId, Int>,
}

pub fn Survey.new(flask: Flask, flame: Flame) -> Survey {
  var bodies = List<Body>(), body_numbers = List<Size?>()
  body_numbers.grow_to(flask.squares.size, none)
  for at, square in flask.squares {
    if not square.is_solid() and body_numbers[at] is none {
      bodies.push(explore(flask, flame, flask.grid.spot(at), bodies.size, edit body_numbers))
    }
  }

  holders = List.filled_by(flask.squares.size, at => {
    if body_numbers[at] is some(number) {
      bodies[number].holder
    } else {
      flask.squares[at].grain()?.owner
    }
  })

  pools = bodies.filter(body => body.is_trapped).sorted_by(pool => -pool.area)
  Survey { bodies, body_numbers, pools, grains: measure_grains(flask), territories: tally(holders) }
}

// Returns none for solid, and for open liquid.
pub fn Survey.pool_at(self, at: Size) -> Body? {
  body = @bodies[try @body_numbers[at]]
  if body.is_trapped { body } else { none }
}

pub fn Survey.territory(self, player: PlayerId) -> Int { @territories.get(player) else 0 }

// Gives `number` to all the liquid that's connected to `start`.
fn explore(
  flask: Flask,
  flame: Flame,
  start: Spot,
  number: Size,
  edit body_numbers: List<Size?>,
) -> Body {
  var area = 0, is_trapped = true, shore_owners = Set<PlayerId>()
  var unexplored: List<Spot> = [start]
  body_numbers[flask.grid.index(start)] = number
  while unexplored.pop() is some(spot) {
    area += 1
    if flask.grid.touches_glass(spot) or flame.covers(spot) { is_trapped = false }
    for side in Side.all {
      neighbor = flask.grid.neighbor(spot, side) else continue
      at = flask.grid.index(neighbor)
      if body_numbers[at] is not none { continue }
      if flask.squares[at].grain() is some(grain) {
        shore_owners.add(grain.owner)
      } else {
        body_numbers[at] = number
        unexplored.push(neighbor)
      }
    }
  }

  holder = if is_trapped and shore_owners.keys() is [owner] { owner } else { none }
  Body { start, area, is_trapped, holder }
}

fn measure_grains(flask: Flask) -> List<GrainArea> {
  var areas = Map<Grain, Int>()
  for run in flask.squares.chunks_by(square => square.grain()) {
    if run[0].grain() is some(grain) { areas.get_or_insert(grain, 0) += run.size }
  }

  areas.map((grain, area) => GrainArea { grain, area }).sorted_by(entry => -entry.area)
}

// Counts each player's squares, given who holds each square.
fn tally(holders: [PlayerId?]) -> Map<PlayerId, Int> {
  claim every player: PlayerId {
    (result.get(player) else 0) == holders.count(holder => holder == player)
  }

  // No square counts twice.
  claim result.values().sum() <= holders.size

  var counts = Map<PlayerId, Int>()
  for holder in holders {
    if holder is some(player) { counts.increment(player) }
  }

  counts
}
