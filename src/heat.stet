// How heat moves: from square to square, and out into the bath that the flask stands in.
import ./grid { Grid }
import ./square { Square, bath_temperature }

// Each tick, adjoining squares trade this fraction of their difference. Under 4, temperatures
// would overshoot and swing.
const conduction_divisor = 12

// Each tick, a square loses this fraction of its warmth over the bath's.
const cooling_divisor = 200

pub spec fn total_heat(squares: [Square]) -> Int { squares.sum(square => square.heat()) }

pub spec fn has_same_phases(a: [Square], b: [Square]) -> Bool {
  a.size == b.size and every at in 0..a.size { a[at].phase == b[at].phase }
}

// Every flow is worked out from the temperatures beforehand, so no direction is favored.
pub fn conduct(grid: Grid, edit squares: List<Square>) {
  require squares.size == grid.area()
  claim total_heat(squares) == total_heat(old squares)
  claim has_same_phases(squares, old squares)

  before = squares.map(square => square.temperature)
  for at in 0..before.size {
    if at % grid.width > 0 { trade(edit squares, before, at, at - 1) }
    if at >= grid.width { trade(edit squares, before, at, at - grid.width) }
  }
}

fn trade(edit squares: List<Square>, before: [Int], a: Size, b: Size) {
  claim total_heat(squares) == total_heat(old squares)
  claim has_same_phases(squares, old squares)

  flow = (before[a] - before[b]) / conduction_divisor
  squares[a].temperature -= flow
  squares[b].temperature += flow
}

// Returns the heat that the bath took.
pub fn cool(edit squares: List<Square>) -> Int {
  claim total_heat(squares) == total_heat(old squares) - result
  claim has_same_phases(squares, old squares)

  var taken = 0
  for at in 0..squares.size {
    // Rounding up lets a square get all the way back to the bath's temperature.
    loss = (squares[at].temperature - bath_temperature).ceil_div(cooling_divisor)
    squares[at].temperature -= loss
    taken += loss
  }

  taken
}
