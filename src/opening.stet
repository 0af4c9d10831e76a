// The life of an opening seed.
// 1. A drop in a break sets it, in place of any that the player set before.
// 2. It waits until the next round's first tick, even if its player disconnects. Meanwhile only
//    they can see it, they can't be replaced, and they can't drop an ordinary seed.
// 3. It lands with that tick's other seeds, and becomes its player's last drop.
// 4. `status` says how it landed. It's forgotten as that round ends, or if its player is replaced.
import shared_state { Table, Visitor }
import ./counter
import ./falling { Drop, Drops, falling_seed }
import ./flask { Flask }
import ./grain { Grain, PlayerId }
import ./roster { Roster }

pub type Openings { by_owner: Drops = Table() }
  // It lands in a fresh flask, so only another seed can stop it from taking.
  claim every owner: PlayerId {
    if @by_owner.get(owner) is some(drop) {
      drop.seed.owner == owner and drop.landing is none | some(:took | :collided)
    }
  }

pub fn Openings.new() -> Openings { Openings {} }

pub fn Openings.visit_tables(edit self, edit visitor: Visitor) { @by_owner.visit(edit visitor) }

pub fn Openings.set(edit self, seed: Grain) { @by_owner.put(seed.owner, Drop { seed }) }

// The player's opening seed, whether it's waiting or has landed.
pub fn Openings.get(self, owner: PlayerId) -> read Drop? { @by_owner.get(owner) }

pub fn Openings.waiting(self, owner: PlayerId) -> Grain? {
  drop = try @get(owner)
  if drop.landing is none { drop.seed } else { none }
}

pub fn Openings.all_waiting(self) -> List<Grain> {
  claim never panics
  claim every seed: Grain { result.has(seed) == (@waiting(seed.owner) == seed) }

  falling.falling_seeds(@by_owner)
}

// Lands the waiting seeds, which are among `seeds`.
pub fn Openings.land(edit self, edit roster: Roster, flask: Flask, seeds: [Grain]) {
  proved require every owner: PlayerId {
    if @waiting(owner) is some(seed) {
      flask.is_fresh() and seeds.has(seed) and falling.is_payable(seed, roster, flask)
    }
  }

  claim never panics except [counter.tick_after]
  claim every owner: PlayerId {
    if (old self).waiting(owner) is some(seed) {
      takes = flask.should_take(seeds, seed)
      @get(owner) == Drop { seed, landing: if takes { :took } else { :collided } }
        and roster.has_paid(old roster, owner, takes, flask.tick + 1)
        and roster.last_landed(owner) == seed
    } else {
      @get(owner) == (old self).get(owner) and roster.get(owner) == (old roster).get(owner)
    }
  }

  landing_now = @all_waiting()
  if landing_now.is_empty() { return }
  falling.land(edit @by_owner, edit roster, flask, seeds)

  // Each got its "ok" when it was set, so it's a last drop even if it hit another.
  spec paid = roster
  for done, seed in landing_now {
    invariant every owner: PlayerId {
      if (old self).waiting(owner) is some(landed) and landing_now[..done].has(landed) {
        paid.get(owner) is some(was) and roster.get(owner) == was.with_last_landed(landed)
      } else {
        roster.get(owner) == paid.get(owner)
      }
    }

    roster.set_last_landed(seed)
  }
}

pub fn Openings.forget(edit self, owner: PlayerId) { @by_owner.remove(owner) }

pub fn Openings.forget_all(edit self) {
  claim never panics
  claim every owner: PlayerId { @get(owner) is none }

  @by_owner = Table()
}

// The owner has an opening seed waiting in both, whose square and angle may differ.
pub spec fn Openings.differ_only_for(self, other: Openings, owner: PlayerId) -> Bool {
  @waiting(owner) is not none
    and other.waiting(owner) is not none
    and every id: PlayerId { id == owner or @get(id) == other.get(id) }
}
