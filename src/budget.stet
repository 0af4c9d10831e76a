// Shares the memory limit out in advance, since a tick that finds it nearly used up ends the game.
// Whatever clients can make the server hold needs a line here. These sizes are measured worst
// cases, rounded up, and slow/memory.stet and test/mixes.stet try them on the built server.
import ./grid { Grid }

const megabyte = 1 << 20

// The most that a Board takes for each square. game.tests holds it to this, in crowded flasks.
pub const board_bytes_per_square = 78

// A tick holds the old board until the new one is committed.
const per_square = 2 * board_bytes_per_square

// 10,000 players with their keys, opening seeds and territories, and a tick's draft of them all.
const for_roster = 8 * megabyte

// The listener, with the clients that it's turning away or closing.
const for_listener = 3 * megabyte

// Most of this is the replies that are held for a client who doesn't read.
const per_connection = 176 << 10

// An address's counts of joins, drops and questions.
const per_address = 6 << 10

const min_connections = 100
const addresses_per_connection = 10
const max_addresses = 100_000
const per_share = per_connection + addresses_per_connection * per_address

// How many connections the server takes within `limit` bytes, and how many addresses have counts
// of their own.
pub data Budget { limit: Size, connections: Int, addresses: Int }

// Past three quarters of the limit, shared_state starts to refuse changes. The last quarter is for
// the lists that a tick or a reply makes and frees again, which take up to 64 bytes a square.
fn usable_part(limit: Size) -> Int { limit / 4 * 3 }

fn for_game(grid: Grid) -> Int { grid.area() * per_square + for_roster + for_listener }

pub fn least_megabytes(grid: Grid) -> Int {
  claim result <= 256
  claim if grid.area() <= 360 * 240 { result <= 64 }

  (for_game(grid) + min_connections * per_share).ceil_div(usable_part(megabyte))
}

pub fn plan(grid: Grid, limit: Size) -> Budget? {
  claim (result is not none) == (limit >= least_megabytes(grid) * (1 << 20))
  claim if result is some(budget) {
    for_clients = budget.connections * per_connection + budget.addresses * per_address
    budget.connections >= 100 and 4 * (for_game(grid) + for_clients) <= 3 * limit
  }

  if limit < least_megabytes(grid) * megabyte { return none }
  connections = (usable_part(limit) - for_game(grid)) / per_share
  Budget {
    limit,
    connections,
    addresses: min(connections * addresses_per_connection, max_addresses),
  }
}

// README.md gives these.
expect least_megabytes(Grid { width: 16, height: 16 }) == 46
expect least_megabytes(Grid { width: 360, height: 240 }) == 63
expect least_megabytes(Grid { width: 1000, height: 1000 }) == 244
