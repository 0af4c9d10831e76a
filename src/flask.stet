// The flask, and what happens in it during one tick.
import ./grain { Grain }
import ./grid { Grid, Side, Spot, adjoins }
import ./growth
import ./heat { total_heat }
import ./square { Square, bath_temperature, latent_heat }

pub type Flask {
  pub readonly grid: Grid,
  pub readonly squares: List<Square>,
  pub readonly tick: Size = 0,
  pub readonly heat_to_bath: Int = 0,
}
  claim @squares.size == @grid.area()
  // No heat comes or goes, except by the bath.
  claim total_heat(@squares) == @squares.size * (bath_temperature + latent_heat) - @heat_to_bath

spec fn has_same_heat(a: [Square], b: [Square]) -> Bool {
  a.size == b.size and every at in 0..a.size { a[at].heat() == b[at].heat() }
}

proof fn same_heat_adds_up(a: [Square], b: [Square]) {
  require has_same_heat(a, b)
  claim total_heat(a) == total_heat(b)

  if a.size > 0 { same_heat_adds_up(a[..a.size - 1], b[..b.size - 1]) }
}

pub fn Flask.new(grid: Grid) -> Flask {
  Flask { grid, squares: List.filled(grid.area(), Square {}) }
}

pub fn Flask.at(self, spot: Spot) -> read Square { @squares[@grid.index(spot)] }

pub type Landing = took | on_solid | too_warm | collided

// What becomes of a seed at `spot`, when `seeds` are all that land in the next tick.
pub fn Flask.landing(self, seeds: [Grain], spot: Spot) -> Landing {
  square = @at(spot)
  if square.is_solid() { return :on_solid }
  if not square.can_freeze() { return :too_warm }
  if seeds.count(seed => seed.origin == spot) > 1 { :collided } else { :took }
}

// The flask one tick later, in which `seeds` land.
pub fn Flask.next(self, seeds: [Grain]) -> Flask {
  var squares = @grown()
  @sow(edit squares, seeds)
  proof same_heat_adds_up(squares, @squares)
  heat.conduct(@grid, edit squares)
  to_bath = heat.cool(edit squares)
  Flask { grid: @grid, squares, tick: @tick + 1, heat_to_bath: @heat_to_bath + to_bath }
}

// Every square is worked out from the flask as the tick began, so the order of the squares can't
// favor anyone.
fn Flask.grown(self) -> List<Square> {
  claim has_same_heat(result, @squares)

  var squares = @squares
  for at, square in @squares {
    if square.is_solid() { continue }
    spot = @grid.spot(at)
    squares[at] = growth.grow_into(square, spot, @grains_around(spot), @tick + 1)
  }

  squares
}

fn Flask.grains_around(self, spot: Spot) -> [Grain?; 4] {
  [
    @grain_beside(spot, :north),
    @grain_beside(spot, :east),
    @grain_beside(spot, :south),
    @grain_beside(spot, :west),
  ]
}

fn Flask.grain_beside(self, spot: Spot, side: Side) -> Grain? {
  @at(try @grid.neighbor(spot, side)).grain()
}

// A seed lands as the tick begins, so it beats any growth that arrives during the tick.
fn Flask.sow(self, edit squares: List<Square>, seeds: [Grain]) {
  proved require has_same_heat(squares, @squares)
  claim has_same_heat(squares, @squares)

  for seed in seeds {
    if @landing(seeds, seed.origin) is :took {
      squares[@grid.index(seed.origin)] = @at(seed.origin).frozen(seed, @tick + 1)
    }
  }
}
