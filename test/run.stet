// Runs the built server on real sockets, with the largest flask and a crowd of players.
import tasks
import ./driver { Client, Server }

const player_count = 80

fn play(number: Int) {
  var client = Client(0)
  client.ask("join player{number}", "ok joined")

  // With `--luck 1`, the burner is far from these.
  for y in [0, 10, 20] {
    client.ask("drop {number * 12} {y} {number}", "ok your seed took")
  }

  client.ask("map", "ok owners")
  client.ask("scout player{number}", "ok player{number} at tick")
}

fn look_around() {
  var client = Client(0)
  client.ask("scores", "ok {player_count} players")
  client.ask("grains", "ok {3 * player_count} grains")
  client.ask("probe 999 999", "ok 999,999")
  for line in ["pools", "status", "map grains", "map heat 999 999", "map 0 0 1000", "watch map"] {
    client.ask(line, "ok")
  }

  if not client.read_reply().starts_with("ok owners") { panic("the watch didn't repeat") }
}

fn main() {
  server = Server("--width 1000 --height 1000 --luck 1")
  _ = tasks.map_index(player_count, number => play(number))
  look_around()
  server.stop()
}
