// The race for one liquid square, among the crystals that adjoin it.
import ./grain { Grain, Pace, square_width }
import ./grid { Spot }
import ./square { Phase, Progress, Square, bath_temperature, freezing_point }

// The rules of the race, for claims. They're written apart from the code that they judge.
pub spec data Race { square: Square, spot: Spot, around: [Grain?; 4], tick: Int }

type SideNumber = Int where 0 <= it < 4

// How far a side's growth has yet to go. It starts again if the square that it came from melts.
spec fn Race.distance(self, side: SideNumber) -> Int {
  :liquid(progress) = @square.phase else return square_width
  if @around[side] is none { square_width } else { square_width - progress[side] }
}

// A grain has its full pace at 20 degrees, and none at 50.
spec fn Race.pace(self, side: SideNumber) -> Int {
  grain = @around[side] else return 0
  grain.pace_into(@spot) * max(50_000 - @square.temperature, 0) / 30_000
}

spec fn Race.gets_across(self, side: SideNumber) -> Bool { @pace(side) >= @distance(side) }

// The shorter time wins. In an exact tie, it's the first clockwise from the tick's favored side.
spec fn Race.beats(self, side: SideNumber, rival: SideNumber) -> Bool {
  lead = @distance(rival) * @pace(side) - @distance(side) * @pace(rival)
  lead > 0 or (lead == 0 and (side - @tick).floor_mod(4) <= (rival - @tick).floor_mod(4))
}

spec fn Race.is_won_by(self, grain: Grain) -> Bool {
  any side in 0..4 {
    @around[side] == grain and @gets_across(side) and every rival in 0..4 { @beats(side, rival) }
  }
}

// No side gets across, and each is nearer by its pace.
spec fn Race.goes_on_with(self, progress: [Progress; 4]) -> Bool {
  every side in 0..4 {
    not @gets_across(side) and square_width - progress[side] == @distance(side) - @pace(side)
  }
}

pub spec fn Race.leads_to(self, phase: Phase) -> Bool {
  opaque

  match phase {
    :solid(grain, _) => @is_won_by(grain)
    :liquid(progress) => @goes_on_with(progress)
  }
}

// One neighbor's growth across the square. It doesn't say whose it is, so the race can't depend on
// that.
data Front { progress: Progress = 0, pace: Pace = 0 }

fn Front.arrives(self) -> Bool { @progress + @pace >= square_width }

// Compares the time that each needs, which is distance over pace, with no rounding.
fn Front.is_earlier_than(self, other: Front) -> Bool {
  (square_width - @progress) * other.pace < (square_width - other.progress) * @pace
}

// The side whose growth gets across first, if any does in this tick. An exact tie goes to the
// first of them clockwise from a side that turns with each tick.
fn first_to_arrive(fronts: [Front; 4], tick: Size) -> Size? {
  claim (result is none) == every front in fronts { not front.arrives() }
  claim if result is some(side) {
    side < 4
      and fronts[side].arrives()
      and every rival in fronts { not rival.is_earlier_than(fronts[side]) }
  }

  claim every rival in 0..4 {
    if result is some(side) and (rival - tick).floor_mod(4) < (side - tick).floor_mod(4) {
      fronts[side].is_earlier_than(fronts[rival])
    }
  }

  var first: Size? = none
  for turn in 0..4 {
    // No side that has had its turn arrives before the leader.
    invariant every seen in 0..4 {
      if (seen - tick).floor_mod(4) < turn and fronts[seen].arrives() {
        first is some(leader) and not fronts[seen].is_earlier_than(fronts[leader])
      }
    }

    side = (tick + turn) % 4
    if not fronts[side].arrives() { continue }
    if first is some(leader) and not fronts[side].is_earlier_than(fronts[leader]) { continue }

    first = side
  }

  first
}

// Growth slows as the liquid warms, and stalls at the freezing point.
fn slowed(pace: Pace, temperature: Int) -> Pace {
  proved require temperature >= bath_temperature
  claim if temperature >= freezing_point { result == 0 }

  if temperature >= freezing_point { return 0 }
  pace * (freezing_point - temperature) / (freezing_point - bath_temperature)
}

// The square at `spot` after one tick of growth from the grains on its four sides.
pub fn grow_into(square: Square, spot: Spot, around: [Grain?; 4], tick: Size) -> Square {
  proved require square.is_temperate()
  claim never panics
  claim result.heat() == square.heat()
  claim if not square.is_solid() { Race { square, spot, around, tick }.leads_to(result.phase) }
  claim if square.is_solid() { result == square }
  claim if not square.is_solid() and result.is_solid() {
    square.can_freeze() and any side in 0..4 { around[side] == result.grain() }
  }

  :liquid(progress) = square.phase else return square

  // Where a neighbor has melted, its progress is lost.
  var fronts = [Front {}; 4]
  for side in 0..4 {
    grain = around[side] else continue
    fronts[side] = Front {
      progress: progress[side],
      pace: slowed(grain.pace_into(spot), square.temperature),
    }
  }

  spec race = Race { square, spot, around, tick }
  prove every side in 0..4 {
    fronts[side].pace == race.pace(side)
      and square_width - fronts[side].progress == race.distance(side)
  }

  if first_to_arrive(fronts, tick) is some(side) {
    prove every rival in 0..4 { race.beats(side, rival) }
    return square.frozen(around[side] else panic("only a grain has a pace"), tick)
  }

  var advanced: [Progress; 4] = [0; 4]
  for side, front in fronts { advanced[side] = front.progress + front.pace }
  Square { ..square, phase: :liquid(advanced) }
}
