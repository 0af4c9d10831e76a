// Runs the built server with little memory, while a stranger sends lines on many connections and
// reads no reply. The server has to turn the stranger away before its memory runs out.
import exec
import io
import net
import tasks
import server/listener
import ./driver { expect_reply }

// If the server let all of these in, their replies would take more than its 32 MB.
const stranger_connections = 600

fn play_beside_flood(line: Str) {
  server = driver.start_server(["--width", "32", "--height", "24", "--luck", "1"], exec.Start {
    error: :file("server.log", :truncate),
    settings: [exec.EnvVar { name: "STET_MEMORY", value: "32M" }],
  })

  socket = net.connect("127.0.0.1", driver.port())
  var player = listener.wrap_outgoing(socket.id(), 60s)
  expect_reply(edit player, "", "ok welcome")
  expect_reply(edit player, "join ann", "ok joined")

  flood = "{line}\n".repeat(50_000 / (line.size + 1))
  var strangers = List<net.Conn>()
  for _ in 0..stranger_connections {
    stranger = driver.connect_from(0, is_narrow: true)
    _ = Net.write(stranger, flood)  // It may have been turned away.
    strangers.push(stranger)
  }

  for x in [0, 4, 8] {
    expect_reply(edit player, "drop {x} 0 0", "ok your seed took")
  }

  strangers.clear()
  driver.stop_server(server)

  // At its limit, the server stops whichever connection next needs memory, which may be a player's.
  if io.read_text("server.log").contains("task stopped") {
    Log.line("a flood of {line} used up the server's memory")
    panic("a connection was stopped")
  }
}

// Replies come about in different ways: from help, a typo, a question, a watch or a change.
fn main() {
  for line in ["help", "x", "map", "watch map", "scout ann", "join a"] { play_beside_flood(line) }
}
