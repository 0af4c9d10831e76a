// Runs the built server with the largest flask, while a crowd sets opening seeds and ties a round.
import tasks
import ./driver { Client, Server }

const player_count = 80

fn set_opening_and_leave(number: Int) {
  var client = Client(0)
  client.ask("join player{number}", "ok joined")

  // With `--luck 1`, the burner is far from these.
  client.ask("drop {number * 12} 0 {number}", "ok your opening seed is set")
}

fn wait_until_over(edit client: Client, round: Int) {
  for _ in 0..600 {
    if client.ask("scores", "").ends_with("; round {round} is over") { return }
    _ = tasks.sleep(100ms)
  }

  panic("the round didn't end")
}

fn main() {
  server = Server("--width 1000 --height 1000 --luck 1 --round 1 --break 20")
  var visitor = Client(0)
  wait_until_over(edit visitor, 1)
  _ = tasks.map_index(player_count, number => set_opening_and_leave(number))
  wait_until_over(edit visitor, 2)
  visitor.ask("wins", "ok {player_count} winners")
  visitor.ask("scout player0", "ok player0 at tick")
  server.stop()
}
