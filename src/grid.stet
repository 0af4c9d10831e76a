// The flask's geometry. Squares are numbered row by row, from the north-west corner.

pub const max_length = 1000

pub type Length = Int where 16 <= it <= max_length
pub type Coordinate = Int where 0 <= it < max_length

// x runs east and y runs south, as on a printed map.
pub data Spot { x: Coordinate, y: Coordinate }

pub Spot is Shown {
  fn text(self) -> Text { "{@x},{@y}" }
}

pub data Grid { width: Length, height: Length }

pub fn Grid.area(self) -> Size { @width * @height }

pub fn Grid.has(self, spot: Spot) -> Bool { spot.x < @width and spot.y < @height }

pub fn Grid.index(self, spot: Spot) -> Size {
  require @has(spot)
  claim result < @area()

  spot.y * @width + spot.x
}
