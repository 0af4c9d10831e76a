// What the scripts share: starting the built server, and talking to it.
import exec
import net
import settings
import server/listener

pub fn port() -> net.Port { settings.port("PORT") else panic("PORT isn't set") }

// Returns once the server is listening.
pub fn start_server(
  flags: [Text],
  start: exec.Start = exec.Start { error: :inherit },
) -> exec.Child {
  program = Env.get("PROGRAM") else panic("PROGRAM isn't set")
  address: List<Text> = ["--listen", "127.0.0.1:{port()}"]
  command = exec.any_program(program, address + flags)
  :started(server) =
    exec.start(command, exec.Start { ..start, output: :pipe }) else panic("the server didn't start")
  if Exec.stream(server, :output)?.next() is none { panic("the server didn't start") }
  server
}

pub fn stop_server(server: exec.Child) {
  if exec.stop(server, :term, 10s) is not :exited(0) { panic("the server didn't stop cleanly") }
}

// Returns a reply's last line, and drops its details.
pub fn read_reply(edit client: listener.Connection) -> Text {
  loop {
    line = client.read_line(80).utf8_lossy()
    if not line.starts_with(" ") { return line }
  }
}

pub fn expect_reply(edit client: listener.Connection, line: Str, start: Str) {
  client.send("{line}\n")
  reply = read_reply(edit client)
  if not reply.starts_with(start) {
    Log.line("after {line}, expected {start}, but got {reply}")
    panic("wrong reply")
  }
}
