// Runs the built server with little memory, while a stranger sends lines on many connections and
// reads no reply. The server has to turn the stranger away before its memory runs out.
import net
import tasks
import server/listener
import ./driver { expect_reply }

// If the server let all of these in, their replies would take more memory than it has.
const stranger_connections = 600

fn play_beside_flood(line: Str) {
  flags: List<Text> = ["--width", "32", "--height", "24", "--luck", "1"]
  server = driver.start_server(flags, driver.with_memory(driver.least_memory(flags)))

  socket = net.connect("127.0.0.1", driver.port())
  var player = listener.wrap_outgoing(socket.id(), 60s)
  expect_reply(edit player, "", "ok welcome")
  expect_reply(edit player, "join ann", "ok joined")

  flood = "{line}\n".repeat(50_000 / (line.size + 1))
  var strangers = List<net.Conn>()
  for _ in 0..stranger_connections {
    stranger = driver.connect_from(0, is_narrow: true)
    _ = Net.write(stranger, flood)  // It may have been turned away.
    strangers.push(stranger)
  }

  for x in [0, 4, 8] {
    expect_reply(edit player, "drop {x} 0 0", "ok your seed took")
  }

  strangers.clear()
  driver.stop_server(server)
  driver.expect_nothing_stopped()
}

// Replies come about in different ways: from help, a typo, a question, a watch or a change.
fn main() {
  for line in ["help", "x", "map", "watch map", "scout ann", "join a"] { play_beside_flood(line) }
}
