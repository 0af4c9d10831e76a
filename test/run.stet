// Runs the built server on real sockets, with the largest flask and a crowd of players.
import exec
import net
import settings
import tasks
import server/listener

const player_count = 80

// Returns a reply's last line, and drops its details.
fn read_reply(edit client: listener.Connection) -> Text {
  loop {
    line = client.read_line(80).utf8_lossy()
    if not line.starts_with(" ") { return line }
  }
}

fn expect_reply(edit client: listener.Connection, line: Str, start: Str) {
  client.send("{line}\n")
  reply = read_reply(edit client)
  if not reply.starts_with(start) {
    Log.line("after {line}, expected {start}, but got {reply}")
    panic("wrong reply")
  }
}

fn play(port: net.Port, number: Int) {
  socket = net.connect("127.0.0.1", port)
  var client = listener.wrap_outgoing(socket.id(), 60s)
  expect_reply(edit client, "", "ok welcome")
  expect_reply(edit client, "join player{number}", "ok joined")

  // With `--luck 1`, the burner is far from these.
  for y in [0, 10, 20] {
    expect_reply(edit client, "drop {number * 12} {y} {number}", "ok your seed took")
  }

  expect_reply(edit client, "map", "ok owners")
}

fn look_around(port: net.Port) {
  socket = net.connect("127.0.0.1", port)
  var client = listener.wrap_outgoing(socket.id(), 60s)
  expect_reply(edit client, "", "ok welcome")
  expect_reply(edit client, "scores", "ok {player_count} players")
  expect_reply(edit client, "grains", "ok {3 * player_count} grains")
  expect_reply(edit client, "probe 999 999", "ok 999,999")
  for line in ["pools", "status", "map grains", "map heat 999 999", "map 0 0 1000", "watch map"] {
    expect_reply(edit client, line, "ok")
  }

  if not read_reply(edit client).starts_with("ok owners") { panic("the watch didn't repeat") }
}

fn main() {
  program = Env.get("PROGRAM") else panic("PROGRAM isn't set")
  port = settings.port("PORT") else panic("PORT isn't set")
  command = exec.any_program(program, [
    "--listen",
    "127.0.0.1:{port}",
    "--width",
    "1000",
    "--height",
    "1000",
    "--luck",
    "1",
  ])
  :started(server) = exec.start(command, exec.Start { output: :pipe, error: :inherit })
    else panic("the server didn't start")
  if Exec.stream(server, :output)?.next() is none { panic("the server didn't start") }

  _ = tasks.map_index(player_count, number => play(port, number))
  look_around(port)

  if exec.stop(server, :term, 10s) is not :exited(0) { panic("the server didn't stop cleanly") }
}
