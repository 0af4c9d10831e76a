// The burner, which wanders under the flask and melts what it passes.
import random
import ./grid { Coordinate, Grid, Spot }
import ./square { Square, degree, freezing_point, melting_point }

const ticks_per_step = 2

// The most that the flame warms one square in a tick.
const flame_power = 30 * degree

// The flame leaves liquid only this far over the freezing point, so its wake is soon worth seeding.
const overheat = 5 * degree

// The burner heads for the oldest ground among this many random squares. More would make it
// thorough, and fewer would make it erratic.
const goal_candidates = 8

pub data Flame { center: Spot, radius: Coordinate }

pub fn Flame.covers(self, spot: Spot) -> Bool {
  (east, south) = (spot.x - @center.x, spot.y - @center.y)
  east * east + south * south <= @radius * @radius
}

// A square after a tick in the flame, and the heat that the flame gave it.
pub fn heated(square: Square) -> (Square, Int) {
  claim result.1 >= 0 and result.0.heat() == square.heat() + result.1
  claim result.0.grain() == square.grain() or result.0.grain() is none
  claim if square.is_temperate() { result.0.is_temperate() }

  // Solid melts if the flame's 30 degrees bring it to 110, and only then.
  claim result.1 <= 30_000
  claim if square.is_solid() {
    if square.temperature + 30_000 >= 110_000 {
      result.0.is_just_melted()
    } else {
      result.0.is_solid()
    }
  }

  target = overheat + if square.is_solid() { melting_point } else { freezing_point }
  given = (target - square.temperature).clamp(0, flame_power)
  warmed = Square { ..square, temperature: square.temperature + given }
  (if warmed.can_melt() { warmed.melted() } else { warmed }, given)
}

pub type Burner { pub readonly flame: Flame, pub readonly goal: Spot, rng: random.Rng }

pub fn Burner.new(grid: Grid, luck: Int) -> Burner {
  var rng = random.new(luck)
  center = grid.spot(rng.below(grid.area()))
  radius = min(grid.width, grid.height) / 8
  Burner { flame: Flame { center, radius }, goal: center, rng }
}

pub fn Burner.wander(edit self, grid: Grid, squares: [Square], tick: Size) {
  require squares.size == grid.area()
  claim never panics

  if tick % ticks_per_step != 0 { return }
  if @flame.center == @goal {
    candidates = List.filled_by(goal_candidates, _ => @rng.below(squares.size))
    oldest = candidates.min_by(at => solid_since(squares[at]) else tick)
    @goal = grid.spot(oldest else panic("there are candidates"))
    return
  }

  // Choosing in proportion to the distance left makes a wobbly line to the goal.
  east = @goal.x - @flame.center.x
  south = @goal.y - @flame.center.y
  if @rng.below(east.abs() + south.abs()) < east.abs() {
    @flame.center.x += east.sign()
  } else {
    @flame.center.y += south.sign()
  }
}

fn solid_since(square: Square) -> Int? {
  if square.phase is :solid(_, tick) { tick } else { none }
}
