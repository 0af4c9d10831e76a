// The seeds that have been dropped, and how they land and are paid for.
import shared_state { Table }
import ./counter
import ./flask { Flask, Landing }
import ./grain { Grain, PlayerId }
import ./roster { Roster }

// A seed that was dropped. It has no landing until the next played tick.
pub data Drop {
  seed: Grain,
  rounds_finished: Int,  // when it was dropped
  landing: Landing? = none,
}

// A numbered drop is kept until its connection is done with it. A player's opening seed is dropped
// in a break, and kept until they set another or are replaced.
pub type DropId = numbered(Int) | opening(PlayerId)
pub type Drops = Table<DropId, Drop>

pub spec fn falling_seed(drops: Drops, id: DropId) -> Grain? {
  drop = try drops.get(id)
  if drop.landing is none { drop.seed } else { none }
}

// Each falling seed is over the flask, and is the only one of a player who can pay for it.
pub spec fn are_payable(drops: Drops, roster: Roster, flask: Flask) -> Bool {
  every id: DropId {
    if falling_seed(drops, id) is some(seed) {
      flask.grid.has(seed.origin)
        and roster.get(seed.owner) is some(player)
        and player.pouch.seeds(flask.tick) > 0
        and every other: DropId {
          other == id or falling_seed(drops, other)?.owner != seed.owner
        }
    }
  }
}

pub fn has_opening_waiting(drops: Drops, owner: PlayerId) -> Bool {
  drops.get(:opening(owner)) is some(drop) and drop.landing is none
}

pub fn has_seed_falling(drops: Drops, owner: PlayerId) -> Bool {
  claim result == any id: DropId { falling_seed(drops, id)?.owner == owner }

  ids = drops.keys_where((_, drop) => drop.landing is none and drop.seed.owner == owner)
  prove every id in ids {
    drops.get(id) is some(drop) and drop.landing is none and drop.seed.owner == owner
  }

  prove every id: DropId {
    if drops.get(id) is some(drop) and drop.landing is none and drop.seed.owner == owner {
      ids.has(id)
    }
  }

  not ids.is_empty()
}

pub fn falling_ids(drops: Drops) -> List<DropId> {
  claim never panics
  claim every id: DropId { result.has(id) == (falling_seed(drops, id) is not none) }
  claim every j in 0..result.size {
    every i in 0..j { result[i] != result[j] }
  }

  ids = drops.keys_where((_, drop) => drop.landing is none)
  prove every id in ids { drops.get(id) is some(drop) and drop.landing is none }
  prove every id: DropId {
    if drops.get(id) is some(drop) and drop.landing is none { ids.has(id) }
  }

  // No key repeats, but a proof can only tell that of a Set.
  Set.of(ids).keys()
}

// The drops that are `done` have their landings, and the others are as they were.
spec fn have_landed(
  done: [DropId],
  before: Drops,
  after: Drops,
  flask: Flask,
  seeds: [Grain],
) -> Bool {
  every id: DropId {
    if done.has(id) and falling_seed(before, id) is some(seed) {
      after.get(id)?.landing is some(landing)
        and (landing is :took) == flask.should_take(seeds, seed)
        and (landing is :took | :collided or not flask.is_fresh())
    } else {
      after.get(id) == before.get(id)
    }
  }
}

spec fn owes_seed(
  owner: PlayerId,
  done: [DropId],
  drops: Drops,
  flask: Flask,
  seeds: [Grain],
) -> Bool {
  any id in done {
    falling_seed(drops, id) is some(seed) and seed.owner == owner and flask.should_take(seeds, seed)
  }
}

// Each of the drops that are `done` is its player's last if it took or was an opening seed. Nobody
// else's last drop has changed.
pub spec fn become_last_drops(
  done: [DropId],
  drops: Drops,
  before: Roster,
  after: Roster,
  flask: Flask,
  seeds: [Grain],
) -> Bool {
  (every id: DropId {
    if done.has(id) and falling_seed(drops, id) is some(seed) {
      is_ok = id is :opening(_) or flask.should_take(seeds, seed)
      after.last_landed(seed.owner) == if is_ok { seed } else { before.last_landed(seed.owner) }
    }
  })
    and every owner: PlayerId {
      after.last_landed(owner) == before.last_landed(owner)
        or any id in done { falling_seed(drops, id)?.owner == owner }
    }
}

// Tells each falling seed how it landed, charges for those that took, and updates the last drops.
pub fn land(edit drops: Drops, edit roster: Roster, flask: Flask, seeds: [Grain]) {
  proved require are_payable(drops, roster, flask)
  proved require every id: DropId {
    if falling_seed(drops, id) is some(seed) { seeds.has(seed) }
  }

  claim never panics except [counter.tick_after]
  claim have_landed(falling_ids(old drops), old drops, drops, flask, seeds)
  claim become_last_drops(falling_ids(old drops), old drops, old roster, roster, flask, seeds)
  claim every owner: PlayerId {
    owes = owes_seed(owner, falling_ids(old drops), old drops, flask, seeds)
    roster.has_paid(old roster, owner, owes, flask.tick + 1)
  }

  ids = falling_ids(drops)
  for done, id in ids {
    invariant have_landed(ids[..done], old drops, drops, flask, seeds)
    invariant become_last_drops(ids[..done], old drops, old roster, roster, flask, seeds)
    invariant every owner: PlayerId {
      owes = owes_seed(owner, ids[..done], old drops, flask, seeds)
      roster.has_paid(old roster, owner, owes, flask.tick + 1)
    }

    prove not ids[..done].has(id)
    prove falling_seed(old drops, id) is some(seed)
      and not owes_seed(seed.owner, ids[..done], old drops, flask, seeds)
    edit drop = drops.at_to_edit(id)
    drop.landing = flask.landing(seeds, drop.seed.origin)
    if drop.landing == :took { roster.spend_seed(drop.seed.owner, flask.next_tick()) }

    // An opening seed got its "ok" when it was set, so it counts even if it hits another.
    if drop.landing == :took or id is :opening(_) { roster.set_last_landed(drop.seed) }
  }
}
