// Runs the built server with the least memory that it starts with, while strangers try to use it
// all up.
import ../test/driver { Client, Server }

// The ticks are still rising, and a seed lands. On a slow machine, a crystal or the burner may have
// reached its square by then.
fn plays_on(edit ann: Client, place: Str) {
  ann.wait_for_tick(ann.tick() + 2)
  reply = ann.ask("drop {place}", "")
  if not reply.starts_with("ok your seed took") and not reply.ends_with("; you keep the seed") {
    Log.line("ann's drop got {reply}")
    panic("wrong reply")
  }
}

fn visit_from_many_addresses() {
  for address in 1000..131_000 {
    var stranger = Client(address)
    stranger.ask("join ann", "no ")
  }
}

fn besiege(flags: Str) {
  server = Server(flags, memory: :least)
  var ann = Client(0)
  ann.ask("join ann", "ok joined")
  plays_on(edit ann, "5 5 0")

  _ = driver.join_crowd(9999)
  ann.ask("join p9999", "no the game is full")
  plays_on(edit ann, "60 5 0")

  visit_from_many_addresses()
  plays_on(edit ann, "120 5 0")

  var strangers = driver.fill_connections()
  for stranger in strangers { stranger.flood("help\n".repeat(10_000)) }
  ann.wait_for_tick(45)  // A seed has grown back by then.
  plays_on(edit ann, "180 5 0")

  strangers.clear()
  server.stop()
}

fn main() {
  default_flask = "--luck 1 --tick 100ms --round 0"
  largest_flask = "{default_flask} --width 1000 --height 1000"
  besiege(default_flask)
  besiege(largest_flask)
  if driver.least_memory(default_flask) > 64 { panic("the default flask needs too much") }
  if not 64 < driver.least_memory(largest_flask) <= 256 {
    panic("the largest needs a wrong amount")
  }
}
