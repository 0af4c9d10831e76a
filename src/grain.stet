// A grain is a seed, and all the solid that has grown from it.
import ./grid { Spot }

pub type PlayerId = Int

// In degrees, counterclockwise from east.
pub type Angle = Int where 0 <= it < 360

pub data Grain { owner: PlayerId, origin: Spot, angle: Angle }

// Growth is measured in these parts of a square.
pub const square_width = 10_000

// How far growth gets in one tick.
pub type Pace = Int where 0 <= it < square_width

const pace_along_arm = 3500.0
const pace_between_arms = 250.0

// Pace falls off as a bell curve of the slope away from the nearest arm. This is its width.
const arm_spread = 1.0 / 6.0

// A square this close to an arm's line is on it. Every line then has an unbroken chain of squares.
const arm_half_width = 0.75

// How fast the grain grows into `spot`, in the coldest liquid. It has four arms, at right angles.
pub fn Grain.pace_into(self, spot: Spot) -> Pace {
  claim never panics

  // test/paces.stet shows that no pace is ever clamped, which the prover can't work out.
  @exact_pace_into(spot).round().to_int_clamped(0, square_width - 1)
}

fn Grain.exact_pace_into(self, spot: Spot) -> F64 {
  if spot == @origin { return pace_along_arm }

  east = F64(spot.x - @origin.x)
  north = F64(@origin.y - spot.y)
  turn = F64(@angle % 90).to_radians()
  along = (east * turn.cos() + north * turn.sin()).abs()
  across = (north * turn.cos() - east * turn.sin()).abs()
  stray = max(min(along, across) - arm_half_width, 0.0) / max(along, across) / arm_spread
  pace = pace_between_arms + (pace_along_arm - pace_between_arms) * (-stray * stray).exp()

  // A slanting arm climbs a staircase of squares, which is longer and holds in more heat. Without
  // making up for both, an angle of 0 would always be the best.
  staircase = (east.abs() + north.abs()).powi(2) / (east * east + north * north)
  pace * staircase
}

// Players are numbered in the order that they join, and that gives no grain a better pace.
pub proof fn owner_is_ignored(grain: Grain, owner: PlayerId, spot: Spot) {
  claim Grain { ..grain, owner }.pace_into(spot) == grain.pace_into(spot)
}
