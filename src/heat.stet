// How heat moves: from square to square, and out into the bath that the flask stands in.
import ./grid { Grid, max_area }
import ./square { Square, bath_temperature, melting_point }

// Each tick, adjoining squares trade this fraction of their difference. Under 4, temperatures
// would overshoot and swing.
const conduction_divisor = 12

// Each tick, a square loses this fraction of its warmth over the bath's.
const cooling_divisor = 200

pub spec fn total_heat(squares: [Square]) -> Int { squares.sum(square => square.heat()) }

pub spec fn has_same_phases(a: [Square], b: [Square]) -> Bool {
  a.size == b.size and every at in 0..a.size { a[at].phase == b[at].phase }
}

pub spec fn are_temperate(squares: [Square]) -> Bool {
  every square in squares { square.is_temperate() }
}

spec fn inflow(before: [Int], to: Int, from: Int) -> Int {
  ((before.get(from) else 0) - (before.get(to) else 0)) / conduction_divisor
}

// A square's temperature once the first `done` squares have traded to their west and north.
spec fn conducted(grid: Grid, before: [Int], at: Int, done: Int) -> Int {
  (east, south) = (at + 1, at + grid.width)
  (before.get(at) else 0)
    + (if at < done and at % grid.width > 0 { inflow(before, at, at - 1) } else { 0 })
    + (if at < done and at >= grid.width { inflow(before, at, at - grid.width) } else { 0 })
    + (if east < done and east % grid.width > 0 { inflow(before, at, east) } else { 0 })
    + (if south < done { inflow(before, at, south) } else { 0 })
}

spec fn temperatures(squares: [Square]) -> [Int] { squares.map(square => square.temperature) }

spec fn cooled(temperature: Int) -> Int {
  temperature - (temperature - bath_temperature).ceil_div(cooling_divisor)
}

// A square's temperature after a tick of trading with its neighbors and the bath.
pub spec fn settled_temperature(grid: Grid, squares: [Square], at: Int) -> Int {
  cooled(conducted(grid, temperatures(squares), at, squares.size))
}

// Every flow is worked out from the temperatures beforehand, so no direction is favored.
pub fn conduct(grid: Grid, edit squares: List<Square>) {
  require squares.size == grid.area()
  claim total_heat(squares) == total_heat(old squares)
  claim has_same_phases(squares, old squares)
  claim if are_temperate(old squares) { are_temperate(squares) }
  claim every at, square in squares {
    square.temperature == conducted(grid, temperatures(old squares), at, squares.size)
  }

  before = squares.map(square => square.temperature)
  for at in 0..before.size {
    invariant has_same_phases(squares, old squares)
    invariant every i, square in squares { square.temperature == conducted(grid, before, i, at) }

    if at % grid.width > 0 { trade(edit squares, before, at, at - 1) }
    if at >= grid.width { trade(edit squares, before, at, at - grid.width) }
  }
}

fn trade(edit squares: List<Square>, before: [Int], a: Size, b: Size) {
  claim total_heat(squares) == total_heat(old squares)
  claim has_same_phases(squares, old squares)
  claim every at, square in old squares {
    squares[at].temperature
      == square.temperature
        + if at == a { inflow(before, a, b) } else if at == b { inflow(before, b, a) } else { 0 }
  }

  flow = (before[a] - before[b]) / conduction_divisor
  squares[a].temperature -= flow
  squares[b].temperature += flow
}

// Returns the heat that the bath took.
pub fn cool(edit squares: List<Square>) -> Int {
  proved require squares.size <= max_area and are_temperate(squares)
  claim never panics
  claim total_heat(squares) == total_heat(old squares) - result
  claim has_same_phases(squares, old squares)
  claim are_temperate(squares) and result >= 0
  claim every at, square in old squares { squares[at].temperature == cooled(square.temperature) }

  var taken = 0
  for at in 0..squares.size {
    invariant 0 <= taken <= at * melting_point

    // Rounding up lets a square get all the way back to the bath's temperature.
    loss = (squares[at].temperature - bath_temperature).ceil_div(cooling_divisor)
    squares[at].temperature -= loss
    taken += loss
  }

  taken
}
