// The flask's geometry. Squares are numbered row by row, from the north-west corner.

pub const max_length = 1000
pub const max_area = max_length * max_length

pub type Length = Int where 16 <= it <= max_length
pub type Area = Int where 0 <= it <= max_area
pub type Coordinate = Int where 0 <= it < max_length

// x runs east and y runs south, as on a printed map.
pub data Spot { x: Coordinate, y: Coordinate }

pub Spot is Shown {
  fn text(self) -> Text { "{@x},{@y}" }
}

pub data Grid { width: Length, height: Length }

pub fn Grid.area(self) -> Size { @width * @height }

pub fn Grid.has(self, spot: Spot) -> Bool { spot.x < @width and spot.y < @height }

pub fn Grid.index(self, spot: Spot) -> Size {
  require @has(spot)
  claim result < @area()
  claim result % @width == spot.x and result / @width == spot.y

  spot.y * @width + spot.x
}

pub fn Grid.spot(self, at: Size) -> Spot {
  require at < @area()
  claim @has(result) and @index(result) == at

  Spot { x: at % @width, y: at / @width }
}

pub table Side | dx: Int | dy: Int {
  north        | 0       | -1
  east         | 1       | 0
  south        | 0       | 1
  west         | -1      | 0
}

// Squares adjoin if they share an edge. A corner isn't enough.
pub spec fn adjoins(a: Spot, b: Spot) -> Bool { (a.x - b.x).abs() + (a.y - b.y).abs() == 1 }

// The same, of two squares' numbers.
pub spec fn Grid.are_neighbors(self, a: Int, b: Int) -> Bool {
  opaque

  0 <= a < @area() and 0 <= b < @area() and adjoins(@spot(a), @spot(b))
}

pub proof fn neighbors_are_mutual(grid: Grid, a: Int, b: Int) {
  about grid.are_neighbors(a, b)
  claim grid.are_neighbors(a, b) == grid.are_neighbors(b, a)
}

// A square's four sides lead to all of its neighbors, and to nothing else.
pub proof fn sides_lead_to_neighbors(grid: Grid, spot: Spot, at: Size) {
  require grid.has(spot), at < grid.area()
  claim grid.are_neighbors(grid.index(spot), at) == any side in Side.all {
    grid.neighbor(spot, side) is some(other) and grid.index(other) == at
  }
}

// Returns none at the glass.
pub fn Grid.neighbor(self, spot: Spot, side: Side) -> Spot? {
  claim if result is some(other) { @has(other) and adjoins(spot, other) }

  x = spot.x + side.dx
  y = spot.y + side.dy
  if 0 <= x < @width and 0 <= y < @height { Spot { x, y } } else { none }
}

pub fn Grid.touches_glass(self, spot: Spot) -> Bool {
  spot.x == 0 or spot.y == 0 or spot.x == @width - 1 or spot.y == @height - 1
}
