// Runs the built server with the largest flask, while a crowd sets opening seeds and ties a round.
import net
import tasks
import server/listener
import ./driver { expect_reply, read_reply }

const player_count = 80

fn set_opening_and_leave(number: Int) {
  socket = net.connect("127.0.0.1", driver.port())
  var client = listener.wrap_outgoing(socket.id(), 60s)
  expect_reply(edit client, "", "ok welcome")
  expect_reply(edit client, "join player{number}", "ok joined")

  // With `--luck 1`, the burner is far from these.
  expect_reply(edit client, "drop {number * 12} 0 {number}", "ok your opening seed is set")
}

fn wait_until_over(edit client: listener.Connection, round: Int) {
  for _ in 0..600 {
    client.send("scores\n")
    if read_reply(edit client).ends_with("; round {round} is over") { return }
    _ = tasks.sleep(100ms)
  }

  panic("the round didn't end")
}

fn main() {
  flags = "--width 1000 --height 1000 --luck 1 --round 1 --break 20"
  server = driver.start_server(flags.words().map(word => copy word))
  socket = net.connect("127.0.0.1", driver.port())
  var visitor = listener.wrap_outgoing(socket.id(), 60s)
  expect_reply(edit visitor, "", "ok welcome")
  wait_until_over(edit visitor, 1)
  _ = tasks.map_index(player_count, number => set_opening_and_leave(number))
  wait_until_over(edit visitor, 2)
  expect_reply(edit visitor, "wins", "ok {player_count} winners")
  expect_reply(edit visitor, "scout player0", "ok player0 at tick")
  driver.stop_server(server)
}
