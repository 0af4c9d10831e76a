// What counts as a player's territory, for claims. survey.stet is proved to agree with it.
import ./burner { Flame }
import ./flask { Flask }
import ./grain { PlayerId }

pub spec fn owner_at(flask: Flask, at: Int) -> PlayerId? {
  (try flask.squares.get(at)).grain()?.owner
}

pub spec fn owns_solid(flask: Flask, player: PlayerId) -> Bool {
  any at in 0..flask.squares.size { owner_at(flask, at) == player }
}

// Liquid that's neither at the glass nor in the flame.
pub spec fn is_sheltered(flask: Flask, flame: Flame, at: Int) -> Bool {
  opaque

  square = flask.squares.get(at) else return false
  spot = flask.grid.spot(at)
  not square.is_solid()
    and 0 < spot.x < flask.grid.width - 1
    and 0 < spot.y < flask.grid.height - 1
    and not flame.covers(spot)
}

// Some squares that a player may have cut off.
pub spec data Enclosure { player: PlayerId, inside: List<Bool> }

// They're all sheltered, and every way out of them is the player's solid.
pub spec fn Enclosure.is_real(self, flask: Flask, flame: Flame) -> Bool {
  @inside.size == flask.squares.size and every at in 0..@inside.size {
    if @inside[at] {
      is_sheltered(flask, flame, at) and every other in 0..@inside.size {
        if flask.grid.are_neighbors(at, other) {
          @inside[other] or owner_at(flask, other) == @player
        }
      }
    }
  }
}

pub spec fn is_in_pool_of(flask: Flask, flame: Flame, at: Int, player: PlayerId) -> Bool {
  any enclosure: Enclosure {
    enclosure.is_real(flask, flame)
      and enclosure.player == player
      and enclosure.inside.get(at) == true
  }
}

pub spec fn holds(flask: Flask, flame: Flame, at: Int, player: PlayerId) -> Bool {
  opaque

  owner_at(flask, at) == player or is_in_pool_of(flask, flame, at, player)
}

pub spec fn is_undisputed(flask: Flask, flame: Flame, at: Int) -> Bool {
  every one: PlayerId {
    every other: PlayerId {
      if holds(flask, flame, at, one) and holds(flask, flame, at, other) { one == other }
    }
  }
}

// The number of squares that are the player's solid, or liquid that the player alone has cut off.
pub spec fn ground_held(flask: Flask, flame: Flame, player: PlayerId) -> Int {
  opaque

  range_list(0, flask.squares.size).count(at => holds(flask, flame, at, player))
}
