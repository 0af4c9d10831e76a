// The flask, and what happens in it during one tick.
import ./burner { Flame }
import ./counter
import ./grain { Grain }
import ./grid { Grid, Side, Spot, adjoins }
import ./growth { Race }
import ./heat { are_temperate, total_heat }
import ./square { Phase, Square, bath_temperature, latent_heat }

pub type Flask {
  pub readonly grid: Grid,
  pub readonly squares: List<Square>,
  pub readonly tick: Size = 0,
  pub readonly heat_from_burner: Int = 0,
  pub readonly heat_to_bath: Int = 0,
}
  claim @squares.size == @grid.area()
  claim are_temperate(@squares)
  // No heat comes or goes, except by the burner and the bath.
  claim total_heat(@squares)
    == @squares.size * (bath_temperature + latent_heat) + @heat_from_burner - @heat_to_bath

spec fn has_same_heat(a: [Square], b: [Square]) -> Bool {
  a.size == b.size and every at in 0..a.size { a[at].heat() == b[at].heat() }
}

proof fn same_heat_adds_up(a: [Square], b: [Square]) {
  require has_same_heat(a, b)
  claim total_heat(a) == total_heat(b)

  if a.size > 0 { same_heat_adds_up(a[..a.size - 1], b[..b.size - 1]) }
}

pub fn Flask.new(grid: Grid, tick: Size = 0) -> Flask {
  claim result.is_fresh()

  Flask { grid, squares: List.filled(grid.area(), Square {}), tick }
}

// It's all liquid at 20 degrees, with no growth under way.
pub spec fn Flask.is_fresh(self) -> Bool {
  every square in @squares {
    square.temperature == 20_000 and square.phase == :liquid([0; 4])
  }
}

pub fn Flask.at(self, spot: Spot) -> read Square { @squares[@grid.index(spot)] }

pub fn Flask.next_tick(self) -> Size { counter.tick_after(@tick, 1) }

pub type Landing = took | on_solid | too_warm | collided

// What becomes of a seed at `spot`, when `seeds` are all that land in the next tick.
pub fn Flask.landing(self, seeds: [Grain], spot: Spot) -> Landing {
  require @grid.has(spot)
  claim never panics
  claim every seed in seeds {
    if seed.origin == spot { (result is :took) == @should_take(seeds, seed) }
  }

  square = @at(spot)
  if square.is_solid() { return :on_solid }
  if not square.can_freeze() { return :too_warm }
  if count_at(seeds, spot) > 1 { :collided } else { :took }
}

fn count_at(seeds: [Grain], spot: Spot) -> Size { seeds.count(seed => seed.origin == spot) }

spec fn Flask.is_sown(self, seeds: [Grain], at: Int, grain: Grain) -> Bool {
  seeds.has(grain) and @grid.has(grain.origin) and @grid.index(grain.origin) == at
}

spec fn Flask.is_beside(self, spot: Spot, grain: Grain) -> Bool {
  any side: Side {
    @grid.neighbor(spot, side) is some(other)
      and adjoins(spot, other)
      and @at(other).grain() == grain
  }
}

// Returns none for liquid, and beyond the glass.
spec fn Flask.grain_at(self, x: Int, y: Int) -> Grain? {
  if not (0 <= x < @grid.width and 0 <= y < @grid.height) { return none }
  (try @squares.get(y * @grid.width + x)).grain()
}

// The next tick's race for a square, among all the grains that share an edge with it.
spec fn Flask.race(self, square: Square, spot: Spot) -> Race {
  Spot { x, y } = spot
  around = [@grain_at(x, y - 1), @grain_at(x + 1, y), @grain_at(x, y + 1), @grain_at(x - 1, y)]
  Race { square, spot, around, tick: @tick + 1 }
}

// If this square is liquid, its race leaves it in `phase`.
spec fn Flask.races_to(self, at: Int, phase: Phase) -> Bool {
  opaque

  square = @squares.get(at) else return false
  square.is_solid() or @race(square, @grid.spot(at)).leads_to(phase)
}

spec fn Flask.is_seeded(self, seeds: [Grain], at: Int) -> Bool {
  any seed in seeds { @is_sown(seeds, at, seed) and @should_take(seeds, seed) }
}

// The seed lands alone, in cool liquid.
pub spec fn Flask.should_take(self, seeds: [Grain], seed: Grain) -> Bool {
  @grid.has(seed.origin)
    and @at(seed.origin).can_freeze()
    and seeds.count(other => other.origin == seed.origin) == 1
}

// Whether the flame's 30 degrees are enough to bring this square to 110, once heat has moved.
spec fn Flask.melts(self, solidified: [Square], flame: Flame, at: Int) -> Bool {
  0 <= at < solidified.size <= @grid.area()
    and solidified[at].is_solid()
    and flame.covers(@grid.spot(at))
    and heat.settled_temperature(@grid, solidified, at) + 30_000 >= 110_000
}

// The flask one tick later, in which `seeds` land.
pub fn Flask.next(self, seeds: [Grain], flame: Flame) -> Flask {
  require seeds.all(seed => @grid.has(seed.origin))

  // Solid keeps its grain, and so its owner, unless the flame melts it. The next claim implies
  // this, but only while `melts` is right. This one stands alone, and would catch a slip there.
  claim every at, square in @squares {
    if square.is_solid() {
      result.squares[at].grain() == square.grain()
        or (result.squares[at].grain() is none and flame.covers(@grid.spot(at)))
    }
  }

  // It melts just when the flame brings it to 110 degrees.
  claim every at, square in @squares {
    if square.is_solid() {
      if @melts(@solidified(seeds), flame, at) {
        result.squares[at].is_just_melted()
      } else {
        result.squares[at].grain() == square.grain()
      }
    }
  }

  // New solid was cool liquid, and either a seed landed on it or its grain adjoined it.
  claim every at, square in @squares {
    if not square.is_solid() and result.squares[at].grain() is some(grain) {
      square.can_freeze() and (@is_sown(seeds, at, grain) or @is_beside(@grid.spot(at), grain))
    }
  }

  // A seed that lands alone in cool liquid gets its square, though the flame may melt it at once.
  claim every seed in seeds {
    if @should_take(seeds, seed) {
      at = @grid.index(seed.origin)
      result.squares[at].grain() == if @melts(@solidified(seeds), flame, at) { none } else { seed }
    }
  }

  // Any other liquid goes to the growth that arrives first, with the same exception. If none
  // arrives, it stays liquid, and the growth on each side moves on at its pace.
  claim every at, square in @squares {
    if not square.is_solid() and not @is_seeded(seeds, at) {
      if @melts(@solidified(seeds), flame, at) {
        @races_to(at, @solidified(seeds)[at].phase) and result.squares[at].is_just_melted()
      } else {
        @races_to(at, result.squares[at].phase)
      }
    }
  }

  claim result.grid == @grid and result.tick == @tick + 1
  claim never panics except [counter.add, counter.tick_after]

  @settled(@solidified(seeds), flame)
}

// It makes no difference in what order the seeds of one tick were dropped.
pub proof fn order_is_ignored(flask: Flask, a: [Grain], b: [Grain], flame: Flame) {
  require is_permutation(a, b), a.all(seed => flask.grid.has(seed.origin))
  claim if flask.next(a, flame) returns one {
    if flask.next(b, flame) returns other { identical(one, other) }
  }

  same_seeds_take(flask, a, b)
}

proof fn same_seeds_take(flask: Flask, a: [Grain], b: [Grain]) {
  require is_permutation(a, b)
  claim if flask.solidified(a) returns one {
    if flask.solidified(b) returns other { identical(one, other) }
  }

  prove every seed in a { b.has(seed) }
  prove every seed in a { count_at(a, seed.origin) == count_at(b, seed.origin) }
}

// The second half of a tick, in which heat moves and the flame melts.
fn Flask.settled(self, take solidified: List<Square>, flame: Flame) -> Flask {
  proved require has_same_heat(solidified, @squares) and are_temperate(solidified)
  claim result.grid == @grid and result.tick == @tick + 1
  claim every at, square in solidified {
    if @melts(solidified, flame, at) {
      result.squares[at].is_just_melted()
    } else {
      result.squares[at].phase == square.phase
    }
  }

  var squares = solidified
  proof same_heat_adds_up(squares, @squares)
  heat.conduct(@grid, edit squares)
  to_bath = heat.cool(edit squares)
  from_burner = burn(@grid, edit squares, flame)
  Flask {
    grid: @grid,
    squares,
    tick: @next_tick(),
    heat_from_burner: counter.add(@heat_from_burner, from_burner),
    heat_to_bath: counter.add(@heat_to_bath, to_bath),
  }
}

// The first half of a tick, in which crystals grow and seeds land. A seed lands as the tick begins,
// so it beats any growth that arrives during the tick.
fn Flask.solidified(self, seeds: [Grain]) -> List<Square> {
  claim has_same_heat(result, @squares) and are_temperate(result)
  claim every seed in seeds {
    if @takes(seeds, seed) { result[@grid.index(seed.origin)] == @seeded(seed) }
  }

  claim every at, square in @squares {
    result[at].grain() == square.grain()
      or (square.can_freeze()
        and result[at].grain() is some(grain)
        and (@is_sown(seeds, at, grain) or @is_beside(@grid.spot(at), grain)))
  }

  claim every at in 0..result.size {
    result[at] == @grown()[at]
      or any seed in seeds { @takes(seeds, seed) and @grid.index(seed.origin) == at }
  }

  claim every at in 0..result.size { @is_seeded(seeds, at) or @races_to(at, result[at].phase) }

  var squares = @grown()
  for seed in seeds {
    if @takes(seeds, seed) { squares[@grid.index(seed.origin)] = @seeded(seed) }
  }

  squares
}

fn Flask.takes(self, seeds: [Grain], seed: Grain) -> Bool { @landing(seeds, seed.origin) is :took }

fn Flask.seeded(self, seed: Grain) -> Square {
  require @at(seed.origin).can_freeze()

  @at(seed.origin).frozen(seed, @next_tick())
}

// Every square is worked out from the flask as the tick began, so the order of the squares can't
// favor anyone.
fn Flask.grown(self) -> List<Square> {
  claim has_same_heat(result, @squares)
  claim every at, square in @squares {
    result[at].grain() == square.grain()
      or (square.can_freeze()
        and result[at].grain() is some(grain)
        and @is_beside(@grid.spot(at), grain))
  }

  claim every at in 0..@squares.size { @races_to(at, result[at].phase) }

  var squares = copy @squares
  for at, square in @squares {
    if square.is_solid() { continue }
    squares[at] = @grown_at(at)
  }

  squares
}

fn Flask.grown_at(self, at: Size) -> Square {
  proved require at < @squares.size and not @squares[at].is_solid()
  claim result.heat() == @squares[at].heat()
  claim if result.grain() is some(grain) {
    @squares[at].can_freeze() and @is_beside(@grid.spot(at), grain)
  }

  claim @races_to(at, result.phase)

  spot = @grid.spot(at)
  growth.grow_into(@squares[at], spot, @grains_around(spot), @next_tick())
}

fn Flask.grains_around(self, spot: Spot) -> [Grain?; 4] {
  claim result == @race(Square {}, spot).around

  [
    @grain_beside(spot, :north),
    @grain_beside(spot, :east),
    @grain_beside(spot, :south),
    @grain_beside(spot, :west),
  ]
}

fn Flask.grain_beside(self, spot: Spot, side: Side) -> Grain? {
  @at(try @grid.neighbor(spot, side)).grain()
}

// Returns the heat that the flame gave. Nothing melts outside the flame, since solidifying leaves a
// square under the melting point, and conduction only evens temperatures out.
fn burn(grid: Grid, edit squares: List<Square>, flame: Flame) -> Int {
  claim squares.size == (old squares).size
  claim total_heat(squares) == total_heat(old squares) + result
  claim every at, square in old squares {
    if square.is_solid()
        and flame.covers(grid.spot(at))
        and square.temperature + 30_000 >= 110_000 {
      squares[at].is_just_melted()
    } else {
      squares[at].phase == square.phase
    }
  }

  claim if are_temperate(old squares) { are_temperate(squares) }

  var total = 0
  for at in 0..squares.size {
    if not flame.covers(grid.spot(at)) { continue }
    (square, given) = burner.heated(squares[at])
    squares[at] = square
    total += given
  }

  total
}
