// Runs the built server on real sockets, with the largest flask and a crowd of players.
import net
import tasks
import server/listener
import ./driver { expect_reply, read_reply }

const player_count = 80

fn play(port: net.Port, number: Int) {
  socket = net.connect("127.0.0.1", port)
  var client = listener.wrap_outgoing(socket.id(), 60s)
  expect_reply(edit client, "", "ok welcome")
  expect_reply(edit client, "join player{number}", "ok joined")

  // With `--luck 1`, the burner is far from these.
  for y in [0, 10, 20] {
    expect_reply(edit client, "drop {number * 12} {y} {number}", "ok your seed took")
  }

  expect_reply(edit client, "map", "ok owners")
  expect_reply(edit client, "scout player{number}", "ok player{number} at tick")
}

fn look_around(port: net.Port) {
  socket = net.connect("127.0.0.1", port)
  var client = listener.wrap_outgoing(socket.id(), 60s)
  expect_reply(edit client, "", "ok welcome")
  expect_reply(edit client, "scores", "ok {player_count} players")
  expect_reply(edit client, "grains", "ok {3 * player_count} grains")
  expect_reply(edit client, "probe 999 999", "ok 999,999")
  for line in ["pools", "status", "map grains", "map heat 999 999", "map 0 0 1000", "watch map"] {
    expect_reply(edit client, line, "ok")
  }

  if not read_reply(edit client).starts_with("ok owners") { panic("the watch didn't repeat") }
}

fn main() {
  server = driver.start_server(["--width", "1000", "--height", "1000", "--luck", "1"])
  _ = tasks.map_index(player_count, number => play(driver.port(), number))
  look_around(driver.port())
  driver.stop_server(server)
}
