// Finds the flask's bodies of liquid, by a flood fill.
import ./burner { Flame }
import ./flask { Flask }
import ./grain { PlayerId }
import ./grid { Area, Side, Spot, sides_lead_to_neighbors }
import ./territory { Enclosure, is_in_pool_of, is_sheltered, owner_at, owns_solid }

// A connected body of liquid. It's a trapped pool unless it touches the glass or the flame. Without
// the flame's exception, melted ground would go on scoring for whoever surrounds it.
pub data Body {
  start: Spot,  // its first square in reading order
  area: Area,
  is_trapped: Bool,
  holder: PlayerId?,  // the owner of all the solid around a trapped pool, if there's just one
}

spec fn numbers_only_liquid(flask: Flask, body_numbers: [Size?]) -> Bool {
  body_numbers.size == flask.squares.size
    and every at, square in flask.squares { body_numbers[at] is none or not square.is_solid() }
}

// Liquid has the same number as the liquid beside it.
spec fn numbers_whole_bodies(flask: Flask, body_numbers: [Size?]) -> Bool {
  every at in 0..body_numbers.size {
    every other in 0..body_numbers.size {
      if flask.grid.are_neighbors(at, other)
          and owner_at(flask, at) is none
          and owner_at(flask, other) is none {
        body_numbers[at] == body_numbers[other]
      }
    }
  }
}

// Nothing at this square stops its body from being the player's pool.
spec fn allows_holder(flask: Flask, flame: Flame, at: Int, player: PlayerId) -> Bool {
  is_sheltered(flask, flame, at) and every other in 0..flask.squares.size {
    if flask.grid.are_neighbors(at, other) and owner_at(flask, other) is some(owner) {
      owner == player
    }
  }
}

// Nothing at this square rules the holder out, and if it's in a player's pool, that's the holder.
pub spec fn is_right_holder(flask: Flask, flame: Flame, at: Int, holder: PlayerId?) -> Bool {
  opaque

  if holder is some(player) {
    if not allows_holder(flask, flame, at, player) or not owns_solid(flask, player) { return false }
  }

  every player: PlayerId {
    if is_in_pool_of(flask, flame, at, player) { holder == player }
  }
}

// Returns the bodies of liquid, and the number of each square's body.
pub fn find_bodies(flask: Flask, flame: Flame) -> (List<Body>, List<Size?>) {
  claim never panics
  claim numbers_only_liquid(flask, result.1) and numbers_whole_bodies(flask, result.1)
  claim every at, square in flask.squares {
    square.is_solid()
      or (result.1[at] is some(number)
        and number < result.0.size
        and is_right_holder(flask, flame, at, result.0[number].holder))
  }

  var bodies = List<Body>(), body_numbers = List<Size?>()
  body_numbers.grow_to(flask.squares.size, none)
  for at, square in flask.squares {
    invariant every i in 0..body_numbers.size {
      if body_numbers[i] is some(number) {
        number < bodies.size and is_right_holder(flask, flame, i, bodies[number].holder)
      }
    }

    if not square.is_solid() and body_numbers[at] is none {
      bodies.push(explore(flask, flame, at, bodies.size, edit body_numbers))
    }
  }

  (bodies, body_numbers)
}

// Gives `number` to all the liquid that's connected to `first`, which is the first without one.
fn explore(
  flask: Flask,
  flame: Flame,
  first: Size,
  number: Size,
  edit body_numbers: List<Size?>,
) -> Body {
  spec grid = flask.grid
  proved require numbers_only_liquid(flask, body_numbers)
    and numbers_whole_bodies(flask, body_numbers)
  proved require first < grid.area()
    and not flask.squares[first].is_solid()
    and body_numbers[first] is none
  proved require every at in 0..first {
    flask.squares[at].is_solid() or body_numbers[at] is not none
  }

  proved require every given in body_numbers { given != number }
  claim never panics
  claim numbers_only_liquid(flask, body_numbers) and numbers_whole_bodies(flask, body_numbers)
  claim body_numbers[first] == number
  claim every at, was in old body_numbers {
    body_numbers[at] == was
      or (body_numbers[at] == number and is_right_holder(flask, flame, at, result.holder))
  }

  start = flask.grid.spot(first)
  var area = 0, is_trapped = true, shore_owners = Set<PlayerId>()
  var unexplored: List<Spot> = [start]
  body_numbers[first] = number
  while unexplored.pop() is some(spot) {
    invariant numbers_only_liquid(flask, body_numbers) and body_numbers[first] == number
    invariant every at, was in old body_numbers {
      body_numbers[at] == was or (was is none and body_numbers[at] == number)
    }

    invariant every waiting in unexplored {
      grid.has(waiting) and body_numbers[grid.index(waiting)] == number
    }

    invariant 0 <= area and area + unexplored.size + body_numbers.count_of(none) <= grid.area()
    decreases grid.area() - area
    invariant shore_owners.size <= 4 * area
    invariant every owner in shore_owners { owns_solid(flask, owner) }

    // Nothing is missed around a square that has been explored.
    invariant every at in 0..body_numbers.size {
      if body_numbers[at] == number and not unexplored.has(grid.spot(at)) and is_trapped {
        is_sheltered(flask, flame, at)
      }
    }

    invariant every at in 0..body_numbers.size {
      every other in 0..body_numbers.size {
        if body_numbers[at] == number
            and not unexplored.has(grid.spot(at))
            and grid.are_neighbors(at, other) {
          if owner_at(flask, other) is some(owner) {
            shore_owners.has(owner)
          } else {
            body_numbers[other] is not none
          }
        }
      }
    }

    // The search never enters or leaves an enclosure, and inside one it meets just that player.
    invariant every enclosure: Enclosure {
      if enclosure.is_real(flask, flame) {
        every at in 0..body_numbers.size {
          if body_numbers[at] == number { enclosure.inside[at] == enclosure.inside[first] }
        }
      }
    }

    invariant every player: PlayerId {
      if is_in_pool_of(flask, flame, first, player) {
        is_trapped and every owner in shore_owners { owner == player }
      }
    }

    prove body_numbers[grid.index(spot)] == number and grid.spot(grid.index(spot)) == spot
    prove every player: PlayerId {
      if is_in_pool_of(flask, flame, first, player) {
        allows_holder(flask, flame, grid.index(spot), player)
      }
    }

    area += 1
    if flask.grid.touches_glass(spot) or flame.covers(spot) { is_trapped = false }
    look_around(flask, spot, number, edit body_numbers, edit unexplored, edit shore_owners)
  }

  // A trapped body has a shore, since there's solid to the north of its first square.
  prove if is_trapped {
    is_sheltered(flask, flame, first) and grid.are_neighbors(first, first - grid.width)
  }

  prove if is_trapped {
    owner_at(flask, first - grid.width) is some(owner) and shore_owners.has(owner)
  }

  holder = if is_trapped and shore_owners.keys() is [owner] { owner } else { none }
  Body { start, area, is_trapped, holder }
}

// Notes who owns the solid beside `spot`, and numbers the liquid there that has no number yet.
fn look_around(
  flask: Flask,
  spot: Spot,
  number: Size,
  edit body_numbers: List<Size?>,
  edit unexplored: List<Spot>,
  edit shore_owners: Set<PlayerId>,
) {
  spec grid = flask.grid
  proved require grid.has(spot) and numbers_only_liquid(flask, body_numbers)
  claim body_numbers.size == flask.squares.size
  claim every at, was in old body_numbers {
    is_reached = grid.are_neighbors(grid.index(spot), at) and not flask.squares[at].is_solid()
    body_numbers[at] == if is_reached and was is none { number } else { was }
  }

  claim every other: Spot {
    unexplored.has(other)
      == ((old unexplored).has(other)
        or (grid.has(other)
          and body_numbers[grid.index(other)] != (old body_numbers)[grid.index(other)]))
  }

  claim every owner: PlayerId {
    shore_owners.has(owner)
      == ((old shore_owners).has(owner) or any at, square in flask.squares {
        grid.are_neighbors(grid.index(spot), at) and square.grain()?.owner == owner
      })
  }

  claim unexplored.size + body_numbers.count_of(none)
    == (old unexplored).size + (old body_numbers).count_of(none)
  claim shore_owners.size <= (old shore_owners).size + 4

  prove every at in 0..grid.area() {
    grid.are_neighbors(grid.index(spot), at) == any side in Side.all {
      grid.neighbor(spot, side) is some(other) and grid.index(other) == at
    }
  } by {
    sides_lead_to_neighbors(grid, spot, at)
  }

  for side in Side.all {
    neighbor = flask.grid.neighbor(spot, side) else continue
    at = flask.grid.index(neighbor)
    if body_numbers[at] is not none { continue }
    if flask.squares[at].grain() is some(grain) {
      shore_owners.add(grain.owner)
    } else {
      body_numbers[at] = number
      unexplored.push(neighbor)
    }
  }
}
