// The limits on how often one address may join, drop and ask. The game knows nothing of them.
import server/rate

// Each name comes with seeds, and takes a place on the roster.
const join_rate: rate.Rate = rate.Rate { name: "joins", n: 100, per: 1h }

// A drop puts off lapsing, so without this one address could keep a whole roster's names in play.
const drop_rate: rate.Rate = rate.Rate { name: "drops", n: 3000, per: 1h }

// Maps share the clock's core, so a flood of them would slow the game for everyone.
const query_rate: rate.Rate = rate.Rate { name: "queries", n: 100, burst: 300 }

pub table Limit | rate: rate.Rate | message: Str {
  joins         | join_rate       | "too many players have joined from your address; try later"
  drops         | drop_rate       | "too many drops from your address; try later"
  queries       | query_rate      | "too many questions from your address; slow down"
}

pub data OverLimit { limit: Limit }

// Addresses beyond the first `max_addresses` share their counts, so they may reach a limit early.
pub data Quota { address: Text, max_addresses: Int }

// Counts one request, or fails if that would be too many.
pub fn Quota.count(self, limit: Limit) {
  is_allowed = rate.spend(rate.Rate { ..limit.rate, max_keys: @max_addresses }, @address, 1)
  if not is_allowed { fail OverLimit { limit } }
}
