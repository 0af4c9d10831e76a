// A player's seeds, which grow back one at a time.
import ./counter

pub const capacity = 3
pub const ticks_per_seed = 40

pub type Pouch { full_at_tick: Size = 0 }

pub fn Pouch.new() -> Pouch { Pouch {} }

pub fn Pouch.seeds(self, tick: Size) -> Int {
  claim result <= 3

  capacity - max(@full_at_tick - tick, 0).ceil_div(ticks_per_seed)
}

pub fn Pouch.spend(edit self, tick: Size) {
  require @seeds(tick) > 0
  claim @seeds(tick) == (old self).seeds(tick) - 1

  @full_at_tick = counter.tick_after(max(@full_at_tick, tick), ticks_per_seed)
}

pub proof fn waiting_loses_no_seeds(pouch: Pouch, tick: Size, later: Size) {
  require tick <= later
  claim pouch.seeds(tick) <= pouch.seeds(later)
}

pub proof fn a_seed_grows_back(pouch: Pouch, tick: Size, later: Size) {
  require later == tick + 40
  claim pouch.seeds(later) == min(pouch.seeds(tick) + 1, 3)
}

test "seeds grow back one at a time, up to three" {
  var pouch = Pouch()
  for _ in 0..3 { pouch.spend(100) }
  expect [100, 139, 140, 180, 220, 9999].map(tick => pouch.seeds(tick)) == [0, 0, 1, 2, 3, 3]
}
