// Runs the built server with little memory, while a stranger sends lines on many connections and
// reads no reply. The server has to turn the stranger away before its memory runs out.
import ./driver { Client, Server }

// If the server let all of these in, their replies would take more memory than it has.
const stranger_connections = 600

fn play_beside_flood(line: Str) {
  server = Server("--width 32 --height 24 --luck 1", memory: :least)
  var player = Client(0)
  player.ask("join ann", "ok joined")

  lines = "{line}\n".repeat(50_000 / (line.size + 1))
  var strangers = List<Client>()
  for _ in 0..stranger_connections {
    stranger = Client.ungreeted(1, is_narrow: true)
    stranger.flood(lines)
    strangers.push(stranger)
  }

  for x in [0, 4, 8] { player.ask("drop {x} 0 0", "ok your seed took") }

  strangers.clear()
  server.stop()
}

// Replies come about in different ways: from help, a typo, a question, a watch or a change.
fn main() {
  for line in ["help", "x", "map", "watch map", "scout ann", "join a"] { play_beside_flood(line) }
}
