// The flask, and what happens in it during one tick.
import ./grid { Grid, Spot }
import ./square { Square }

pub type Flask { pub readonly grid: Grid, pub readonly squares: List<Square> }
  claim @squares.size == @grid.area()

pub fn Flask.new(grid: Grid) -> Flask {
  Flask { grid, squares: List.filled(grid.area(), Square {}) }
}

pub fn Flask.at(self, spot: Spot) -> read Square { @squares[@grid.index(spot)] }
