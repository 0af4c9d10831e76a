import ./burner { far_flame }
import ./grain { Angle }
import ./grid { Coordinate }

fn spot(x: Coordinate, y: Coordinate) -> Spot { Spot { x, y } }

fn seed(owner: Int, x: Coordinate, y: Coordinate, angle: Angle = 0) -> Grain {
  Grain { owner, origin: spot(x, y), angle }
}

fn small_flask() -> Flask { Flask(Grid { width: 24, height: 16 }) }

fn Flask.sown(self, seeds: [Grain]) -> Flask { @next(seeds, far_flame) }

test "a seed takes in cool liquid, and nowhere else" {
  ann = seed(1, 5, 6)
  expect small_flask().landing([ann], ann.origin) == :took

  flask = small_flask().sown([ann])
  expect flask.at(ann.origin).grain() == ann
  expect flask.squares.count(square => square.is_solid()) == 1

  bob = seed(2, 5, 6)
  expect flask.landing([bob], bob.origin) == :on_solid
  expect flask.sown([bob]).at(bob.origin).grain() == ann
}

test "seeds that land on one square together all bounce off" {
  seeds = [seed(1, 5, 6), seed(2, 9, 9), seed(3, 5, 6)]
  expect seeds.map(each_seed => small_flask().landing(seeds, each_seed.origin))
    == [:collided, :took, :collided]
  expect small_flask().sown(seeds).at(spot(5, 6)).grain() is none
}

fn Flask.after(self, ticks: Int) -> Flask {
  var flask = self
  for _ in 0..ticks { flask = flask.sown([]) }
  flask
}

test "a seed spreads to the squares that share an edge with it" {
  ann = seed(1, 5, 6)
  flask = small_flask().sown([ann]).after(4)
  for (x, y) in [(5, 5), (6, 6), (5, 7), (4, 6)] { expect flask.at(spot(x, y)).grain() == ann }
  expect flask.squares.count(square => square.is_solid()) == 5
}

test "growth doesn't wrap around the glass" {
  flask = small_flask().sown([seed(1, 23, 6)]).after(6)
  for y in 0..16 { expect not flask.at(spot(0, y)).is_solid() }
}

test "a seed beats growth that arrives in the same tick" {
  bob = seed(2, 6, 6)
  flask = small_flask().sown([seed(1, 5, 6)]).after(3)
  expect flask.sown([]).at(bob.origin).grain()?.owner == 1
  expect flask.sown([bob]).at(bob.origin).grain() == bob
}

// How far from the middle a lone grain gets.
fn reach(angle: Angle, ticks: Int) -> F64 {
  flask = Flask(Grid { width: 61, height: 61 }).sown([seed(1, 30, 30, angle)]).after(ticks)
  var farthest = 0
  for at, square in flask.squares {
    Spot { x, y } = flask.grid.spot(at)
    if square.is_solid() { farthest = max(farthest, (x - 30).pow(2) + (y - 30).pow(2)) }
  }

  F64(farthest).sqrt()
}

// Tips stall and split at different moments, which accounts for the spread.
test "arms reach 15 to 20 squares in 100 ticks, at any angle" {
  expect 15.0 <= reach(each(0, 10, 22, 33, 45, 70), 100).round() <= 20.0
}

test "orientation decides who gets the ground between two seeds" {
  (ann_angle, bob_angle, winner) = each((0, 45, 1), (45, 0, 2))
  seeds = [seed(1, 2, 8, ann_angle), seed(2, 20, 8, bob_angle)]
  expect small_flask().sown(seeds).after(80).at(spot(11, 8)).grain()?.owner == winner
}

test "a crowd of seeds stalls in its own heat, and goes on once that has gone" {
  var seeds = List<Grain>()
  for x in 0..24 by 2 {
    for y in 0..16 { seeds.push(seed(1, x, y)) }
  }

  stalled = small_flask().sown(seeds).after(10)
  expect stalled.at(spot(11, 8)).temperature > 48_000
  expect not stalled.at(spot(11, 8)).is_solid()
  expect stalled.after(300).squares.all(square => square.is_solid())
}

test "a rival's heat holds back a tip that it never touches" {
  ann = seed(1, 2, 8)
  var crowd: List<Grain> = [ann]
  for x in 6..20 {
    for y in [2, 3, 4, 5, 11, 12, 13, 14] { crowd.push(seed(2, x, y)) }
  }

  expect small_flask().sown([ann]).after(45).at(spot(11, 8)).grain() == ann
  expect small_flask().sown(crowd).after(45).at(spot(11, 8)).grain() is none
}

test "the flame clears all the ground under it, which a rival can seed once it has cooled" {
  var flask = small_flask().sown([seed(1, 12, 8)]).after(900)
  expect flask.squares.all(square => square.is_solid())

  flame = Flame { center: spot(12, 8), radius: 6 }
  for _ in 0..12 { flask = flask.next([], flame) }
  for at, square in flask.squares {
    expect square.is_solid() == not flame.covers(flask.grid.spot(at))
  }

  bob = seed(2, 12, 8)
  expect flask.landing([bob], bob.origin) == :too_warm
  expect flask.sown([bob]).at(bob.origin).grain() is none
  expect flask.after(90).sown([bob]).at(bob.origin).grain() == bob
}

// Few owners and a small patch, so that seeds collide and grains meet.
type Near = Int where 0 <= it < 8
type Owner = Int where 0 <= it < 3
type Ticks = Int where 1 <= it <= 12
data Toss { owner: Owner, x: Near, y: Near, angle: Angle }
data Turn { tosses: List<Toss>, flame: (Near, Near)?, ticks: Ticks }

fn Turn.seeds(self) -> List<Grain> {
  @tosses.map(toss => seed(toss.owner, toss.x, toss.y, toss.angle))
}

fn Turn.burner(self) -> Flame {
  (x, y) = @flame else return far_flame
  Flame { center: spot(x, y), radius: 3 }
}

// Each neighbor that gets across a liquid square in the next tick, and when, as a part of the tick.
fn arrivals(flask: Flask, x: Coordinate, y: Coordinate) -> List<(Grain, F64)> {
  square = flask.at(spot(x, y))
  var found = List<(Grain, F64)>()
  :liquid(progress) = square.phase else return found
  for side, (from_x, from_y) in [(x, y - 1), (x + 1, y), (x, y + 1), (x - 1, y)] {
    if not (0 <= from_x < 16 and 0 <= from_y < 16) { continue }
    grain = flask.at(spot(from_x, from_y)).grain() else continue
    pace = grain.pace_into(spot(x, y)) * (50_000 - square.temperature) / 30_000
    left = 10_000 - progress[side]
    if pace >= left { found.push((grain, F64(left) / F64(pace))) }
  }

  found
}

fn expect_fair_tick(before: Flask, seeds: [Grain], after: Flask) {
  for at, square in after.squares {
    // If it could be hotter, there would be solid outside the flame that ought to melt.
    expect 20_000 <= square.temperature < 110_000

    here = spot(at % 16, at / 16)
    was = before.squares[at]
    if was.is_solid() { continue }
    landed = seeds.filter(each_seed => each_seed.origin == here)
    racers = arrivals(before, here.x, here.y)
    if landed.size == 1 and was.temperature < 50_000 {
      expect square.grain() == landed[0]
    } else if racers.min_by(racer => racer.1) is some((_, earliest)) {
      expect racers.any(racer => racer.0 == square.grain() and racer.1 == earliest)
    } else {
      expect not square.is_solid()
    }
  }
}

test "in any history, each square goes to its lone seed or its earliest growth" (turns: [Turn]) {
  var flask = Flask(Grid { width: 16, height: 16 })
  for turn in turns.first_items(12) {
    for tick in 0..turn.ticks {
      seeds = if tick == 0 { turn.seeds() } else { [] }
      after = flask.next(seeds, turn.burner())

      // The flame may melt a square in the tick that it froze, so the race is judged without it.
      expect_fair_tick(flask, seeds, flask.sown(seeds))
      expect after.squares.all(square => 20_000 <= square.temperature < 110_000)
      flask = after
    }
  }
}

// Players are numbered in the order that they join.
test "numbering the players the other way changes nobody's ground" (turns: [Turn]) {
  var one = Flask(Grid { width: 16, height: 16 }), other = one
  for turn in turns.first_items(12) {
    one = one.next(turn.seeds(), turn.burner()).after(turn.ticks)
    renumbered = turn.seeds().reversed().map(grain => Grain { ..grain, owner: -grain.owner })
    other = other.next(renumbered, turn.burner()).after(turn.ticks)
  }

  expect one.squares.map(square => square.grain()?.owner)
    == other.squares.map(square => square.grain().map(grain => -grain.owner))
}
