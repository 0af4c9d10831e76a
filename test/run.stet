// Runs the built server on real sockets, with the largest flask.
import exec
import net
import settings
import server/listener

// Returns a reply's last line, and drops its details.
fn read_reply(edit client: listener.Connection) -> Text {
  loop {
    line = client.read_line(1000).utf8_lossy()
    if not line.starts_with(" ") { return line }
  }
}

fn expect_reply(edit client: listener.Connection, start: Str) {
  reply = read_reply(edit client)
  if not reply.starts_with(start) {
    Log.line("expected {start}, but got {reply}")
    panic("wrong reply")
  }
}

fn main() {
  program = Env.get("PROGRAM") else panic("PROGRAM isn't set")
  port = settings.port("PORT") else panic("PORT isn't set")
  command = exec.any_program(program, [
    "--listen",
    "127.0.0.1:{port}",
    "--width",
    "1000",
    "--height",
    "1000",
  ])
  :started(server) = exec.start(command, exec.Start { output: :pipe, error: :inherit })
    else panic("the server didn't start")
  if Exec.stream(server, :output)?.next() is none { panic("the server didn't start") }

  socket = net.connect("127.0.0.1", port)
  var client = listener.wrap_outgoing(socket.id(), 30s)
  expect_reply(edit client, "ok welcome")
  client.send("probe 999 999\n")
  expect_reply(edit client, "ok 999,999")

  if exec.stop(server, :term, 10s) is not :exited(0) { panic("the server didn't stop cleanly") }
}
