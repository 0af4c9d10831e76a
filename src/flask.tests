import ./grain { Angle }
import ./grid { Coordinate }

fn spot(x: Coordinate, y: Coordinate) -> Spot { Spot { x, y } }

fn seed(owner: Int, x: Coordinate, y: Coordinate, angle: Angle = 0) -> Grain {
  Grain { owner, origin: spot(x, y), angle }
}

fn small_flask() -> Flask { Flask(Grid { width: 24, height: 16 }) }

test "a seed takes in cool liquid, and nowhere else" {
  ann = seed(1, 5, 6)
  expect small_flask().landing([ann], ann.origin) == :took

  flask = small_flask().next([ann])
  expect flask.at(ann.origin).grain() == ann
  expect flask.squares.count(square => square.is_solid()) == 1

  bob = seed(2, 5, 6)
  expect flask.landing([bob], bob.origin) == :on_solid
  expect flask.next([bob]).at(bob.origin).grain() == ann
}

test "seeds that land on one square together all bounce off" {
  seeds = [seed(1, 5, 6), seed(2, 9, 9), seed(3, 5, 6)]
  expect seeds.map(each_seed => small_flask().landing(seeds, each_seed.origin))
    == [:collided, :took, :collided]
  expect small_flask().next(seeds).at(spot(5, 6)).grain() is none
}

fn Flask.after(self, ticks: Int) -> Flask {
  var flask = self
  for _ in 0..ticks { flask = flask.next([]) }
  flask
}

test "a seed spreads to the squares that share an edge with it" {
  ann = seed(1, 5, 6)
  flask = small_flask().next([ann]).after(3)
  for (x, y) in [(5, 5), (6, 6), (5, 7), (4, 6)] { expect flask.at(spot(x, y)).grain() == ann }
  expect flask.squares.count(square => square.is_solid()) == 5
}

test "growth doesn't wrap around the glass" {
  flask = small_flask().next([seed(1, 23, 6)]).after(6)
  for y in 0..16 { expect not flask.at(spot(0, y)).is_solid() }
}

test "a seed beats growth that arrives in the same tick" {
  bob = seed(2, 6, 6)
  expect small_flask().next([seed(1, 5, 6)]).after(2).next([bob]).at(bob.origin).grain() == bob
}
