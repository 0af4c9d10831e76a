// Maps the flask's trapped pools, and works out who holds what.
import ./burner { Flame }
import ./flask { Flask }
import ./flood { find_bodies, is_right_holder }
import ./grain { PlayerId }
import ./grid { Spot }
import ./shortlist { Shortlist }
import ./territory { Enclosure, ground_held, holds, is_undisputed, owner_at, owns_solid }

pub data Pool { area: Size, holder: PlayerId? }

// A pool, and its first square in reading order.
pub data PoolAt { start: Spot, pool: Pool }

// Its size doesn't depend on how many pools there are, which the budget for memory relies on.
pub type Survey {
  holders: List<PlayerId?>,               // for each square
  pool_areas: List<u32>,                  // for each square, with 0 outside a trapped pool
  pub readonly pools: Shortlist<PoolAt>,  // the largest first, and then in reading order
  pub readonly territories: Map<PlayerId, Int>,
}

pub fn Survey.new(flask: Flask, flame: Flame) -> Survey {
  claim never panics
  claim terminates
  claim every player: PlayerId {
    result.territory(player) == ground_held(flask, flame, player)
  }

  claim every player: PlayerId { result.territories.has(player) == owns_solid(flask, player) }

  // No square counts twice.
  claim result.territories.values().sum() <= flask.grid.area()
  claim every at in 0..flask.grid.area() { is_undisputed(flask, flame, at) }

  (bodies, body_numbers) = find_bodies(flask, flame)
  holders = List.filled_by(flask.squares.size, at => {
    if body_numbers[at] is some(number) {
      bodies[number].holder
    } else {
      flask.squares[at].grain()?.owner
    }
  })

  prove every player: PlayerId {
    holders.count(holder => holder == player) == ground_held(flask, flame, player)
      and holders.has(player) == owns_solid(flask, player)
      and every at, holder in holders { (holder == player) == holds(flask, flame, at, player) }
  } by {
    holders_are_right(flask, flame, holders, player)
  }

  pool_areas = body_numbers.map(given => {
    if given is some(number) and bodies[number].is_trapped { u32(bodies[number].area) } else { 0 }
  })

  var trapped = take bodies
  trapped.retain(body => body.is_trapped)
  pools = shortlist.rank(
    trapped,
    body => PoolAt { start: body.start, pool: Pool { area: body.area, holder: body.holder } },
    (a, b) => a.pool.area > b.pool.area,
  )

  Survey { territories: tally(holders), holders, pool_areas, pools }
}

// Returns none for solid, and for open liquid.
pub fn Survey.pool_at(self, at: Size) -> Pool? {
  if @pool_areas[at] > 0 { Pool { area: @pool_areas[at], holder: @holders[at] } } else { none }
}

pub fn Survey.territory(self, player: PlayerId) -> Int { @territories.get(player) else 0 }

// Counts each player's squares, given who holds each square.
fn tally(holders: [PlayerId?]) -> Map<PlayerId, Int> {
  claim every player: PlayerId {
    (result.get(player) else 0) == holders.count(holder => holder == player)
  }

  claim every player: PlayerId { result.has(player) == holders.has(player) }

  // No square counts twice.
  claim result.values().sum() <= holders.size

  var counts = Map<PlayerId, Int>()
  for holder in holders {
    if holder is some(player) { counts.increment(player) }
  }

  counts
}

// What the search shows of each square, and of its neighbors, adds up to the rule for territory.
proof fn holders_are_right(flask: Flask, flame: Flame, holders: [PlayerId?], player: PlayerId) {
  require holders.size == flask.squares.size
  require every at, holder in holders {
    if owner_at(flask, at) is none {
      is_right_holder(flask, flame, at, holder)
    } else {
      holder == owner_at(flask, at)
    }
  }

  require every at in 0..holders.size {
    every other in 0..holders.size {
      if flask.grid.are_neighbors(at, other)
          and owner_at(flask, at) is none
          and owner_at(flask, other) is none {
        holders[at] == holders[other]
      }
    }
  }

  claim holders.count(holder => holder == player) == ground_held(flask, flame, player)
  claim every at, holder in holders { (holder == player) == holds(flask, flame, at, player) }
  claim holders.has(player) == owns_solid(flask, player)

  // All the liquid that's given to the player is one enclosure.
  inside =
    range_list(0, holders.size).map(at => owner_at(flask, at) is none and holders[at] == player)
  prove Enclosure { player, inside }.is_real(flask, flame)
  prove every at in 0..holders.size { (holders[at] == player) == holds(flask, flame, at, player) }
}
