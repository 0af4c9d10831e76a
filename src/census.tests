import ./burner { far_flame }
import ./grid { Grid, Spot }

test "grains are listed by area" {
  var roster = Roster()
  early = Grain { owner: roster.add("ann", 0), origin: Spot { x: 9, y: 9 }, angle: 0 }
  late = Grain { ..early, origin: Spot { x: 1, y: 1 } }
  var flask = Flask(Grid { width: 16, height: 16 }).next([early], far_flame)
  for _ in 0..3 { flask = flask.next([], far_flame) }
  expect rank_grains(flask.next([late], far_flame), roster).leaders
    == [GrainArea { grain: early, area: 5 }, GrainArea { grain: late, area: 1 }]
}

test "a player's equal grains from one square go by angle" {
  var roster = Roster()
  low = Grain { owner: roster.add("ann", 0), origin: Spot { x: 9, y: 9 }, angle: 20 }
  first = GrainArea { grain: low, area: 3 }
  second = GrainArea { grain: Grain { ..low, angle: 100 }, area: 3 }
  expect first.outranks(second, roster) and not second.outranks(first, roster)
}
