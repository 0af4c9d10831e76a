// The seeds that have been dropped, and how they land and are paid for.
import shared_state { Table }
import ./counter
import ./flask { Flask, Landing }
import ./grain { Grain, PlayerId }
import ./roster { Roster }

// A seed that was dropped. It has no landing until the next played tick.
pub data Drop { seed: Grain, landing: Landing? = none }

pub type DropId = Int
pub type Drops = Table<DropId, Drop>

pub spec fn falling_seed(drops: Drops, id: DropId) -> Grain? {
  drop = try drops.get(id)
  if drop.landing is none { drop.seed } else { none }
}

// The seed is over the flask, and its player can pay for it.
pub spec fn is_payable(seed: Grain, roster: Roster, flask: Flask) -> Bool {
  flask.grid.has(seed.origin)
    and roster.get(seed.owner) is some(player)
    and player.pouch.seeds(flask.tick) > 0
}

// Each falling seed is payable, and is its player's only one.
pub spec fn are_payable(drops: Drops, roster: Roster, flask: Flask) -> Bool {
  every id: DropId {
    if falling_seed(drops, id) is some(seed) {
      is_payable(seed, roster, flask) and every other: DropId {
        other == id or falling_seed(drops, other)?.owner != seed.owner
      }
    }
  }
}

pub fn has_seed_falling(drops: Drops, owner: PlayerId) -> Bool {
  claim result == any id: DropId { falling_seed(drops, id)?.owner == owner }

  ids = drops.keys_where((_, drop) => drop.landing is none and drop.seed.owner == owner)
  prove every id in ids {
    drops.get(id) is some(drop) and drop.landing is none and drop.seed.owner == owner
  }

  prove every id: DropId {
    if drops.get(id) is some(drop) and drop.landing is none and drop.seed.owner == owner {
      ids.has(id)
    }
  }

  not ids.is_empty()
}

fn falling_ids(drops: Drops) -> List<DropId> {
  claim never panics
  claim every id: DropId { result.has(id) == (falling_seed(drops, id) is not none) }
  claim every j in 0..result.size {
    every i in 0..j { result[i] != result[j] }
  }

  ids = drops.keys_where((_, drop) => drop.landing is none)
  prove every id in ids { drops.get(id) is some(drop) and drop.landing is none }
  prove every id: DropId {
    if drops.get(id) is some(drop) and drop.landing is none { ids.has(id) }
  }

  // No key repeats, but a proof can only tell that of a Set.
  Set.of(ids).keys()
}

pub fn falling_seeds(drops: Drops) -> List<Grain> {
  claim never panics
  claim result.size == falling_ids(drops).size
  claim every at, id in falling_ids(drops) { falling_seed(drops, id) == result[at] }

  falling_ids(drops).map(id => drops.at(id).seed)
}

// The drops that are `done` have their landings, and the others are as they were.
spec fn have_landed(
  done: [DropId],
  before: Drops,
  after: Drops,
  flask: Flask,
  seeds: [Grain],
) -> Bool {
  every id: DropId {
    if done.has(id) and falling_seed(before, id) is some(seed) {
      after.get(id) is some(drop)
        and drop.seed == seed
        and drop.landing is some(landing)
        and (landing is :took) == flask.should_take(seeds, seed)
        and (landing is :took | :collided or not flask.is_fresh())
    } else {
      after.get(id) == before.get(id)
    }
  }
}

spec fn owes_seed(
  owner: PlayerId,
  done: [DropId],
  drops: Drops,
  flask: Flask,
  seeds: [Grain],
) -> Bool {
  any id in done {
    falling_seed(drops, id) is some(seed) and seed.owner == owner and flask.should_take(seeds, seed)
  }
}

// Each of the drops that are `done` is its player's last if it took. Nobody else's last drop has
// changed.
spec fn become_last_drops(
  done: [DropId],
  drops: Drops,
  before: Roster,
  after: Roster,
  flask: Flask,
  seeds: [Grain],
) -> Bool {
  (every id: DropId {
    if done.has(id) and falling_seed(drops, id) is some(seed) {
      takes = flask.should_take(seeds, seed)
      after.last_landed(seed.owner) == if takes { seed } else { before.last_landed(seed.owner) }
    }
  })
    and every owner: PlayerId {
      after.last_landed(owner) == before.last_landed(owner)
        or any id in done { falling_seed(drops, id)?.owner == owner }
    }
}

// Tells each falling seed how it landed. One that took is paid for, and is its player's last drop.
pub fn land(edit drops: Drops, edit roster: Roster, flask: Flask, seeds: [Grain]) {
  proved require are_payable(drops, roster, flask)
  proved require every id: DropId {
    if falling_seed(drops, id) is some(seed) { seeds.has(seed) }
  }

  claim never panics except [counter.tick_after]
  claim have_landed(falling_ids(old drops), old drops, drops, flask, seeds)
  claim become_last_drops(falling_ids(old drops), old drops, old roster, roster, flask, seeds)
  claim every owner: PlayerId {
    owes = owes_seed(owner, falling_ids(old drops), old drops, flask, seeds)
    roster.has_paid(old roster, owner, owes, flask.tick + 1)
  }

  ids = falling_ids(drops)
  for done, id in ids {
    invariant have_landed(ids[..done], old drops, drops, flask, seeds)
    invariant become_last_drops(ids[..done], old drops, old roster, roster, flask, seeds)
    invariant every owner: PlayerId {
      owes = owes_seed(owner, ids[..done], old drops, flask, seeds)
      roster.has_paid(old roster, owner, owes, flask.tick + 1)
    }

    prove not ids[..done].has(id)
    prove falling_seed(old drops, id) is some(seed)
      and not owes_seed(seed.owner, ids[..done], old drops, flask, seeds)
    edit drop = drops.at_to_edit(id)
    drop.landing = flask.landing(seeds, drop.seed.origin)
    if drop.landing == :took {
      roster.spend_seed(drop.seed.owner, flask.next_tick())
      roster.set_last_landed(drop.seed)
    }
  }
}
