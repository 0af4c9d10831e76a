// What the scripts share: starting the built server, and talking to it.
import exec
import io
import net
import settings
import sockets { Sockets }
import tasks
import server/listener

pub fn port() -> net.Port { settings.port("PORT") else panic("PORT isn't set") }

// Returns the server, and whether it has printed that it's listening.
fn launch(flags: [Text], start: exec.Start) -> (exec.Child, Bool) {
  program = Env.get("PROGRAM") else panic("PROGRAM isn't set")
  address: List<Text> = ["--listen", "127.0.0.1:{port()}"]
  command = exec.any_program(program, address + flags)
  :started(server) =
    exec.start(command, exec.Start { ..start, output: :pipe }) else panic("the server didn't start")
  is_listening = Exec.stream(server, :output)?.next() is not none
  (server, is_listening)
}

// Returns once the server is listening.
pub fn start_server(
  flags: [Text],
  start: exec.Start = exec.Start { error: :inherit },
) -> exec.Child {
  (server, is_listening) = launch(flags, start)
  if not is_listening { panic("the server didn't start") }
  server
}

pub fn with_memory(megabytes: Int) -> exec.Start {
  exec.Start {
    error: :file("server.log", :truncate),
    settings: [exec.any_env("STET_MEMORY", "{megabytes}M")],
  }
}

// Returns the megabytes that the server asks for as it refuses to start, or none if it starts.
fn memory_asked_for(flags: [Text], megabytes: Int) -> Int? {
  (server, is_listening) = launch(flags, with_memory(megabytes))
  if is_listening {
    stop_server(server)
    return none
  }

  if exec.wait_for_end(server) is not :exited(1) { panic("the server didn't exit with 1") }
  log = io.read_text("server.log")
  rest = log.strip_prefix("not enough memory for this flask; set STET_MEMORY to ")
  rest?.strip_suffix("M or more\n")?.to_int() else panic("the server didn't ask for memory")
}

// The fewest megabytes that the server starts with. Stet allows no limit under 16.
pub fn least_memory(flags: [Text]) -> Int {
  least = memory_asked_for(flags, 16) else return 16
  if memory_asked_for(flags, least - 1) != least { panic("the server starts with less") }
  least
}

pub fn stop_server(server: exec.Child) {
  if exec.stop(server, :term, 10s) is not :exited(0) { panic("the server didn't stop cleanly") }
}

// Returns a reply's last line, and drops its details.
pub fn read_reply(edit client: listener.Connection) -> Text {
  loop {
    line = client.read_line(80).utf8_lossy()
    if not line.starts_with(" ") { return line }
  }
}

// Returns the rest of the reply's last line, which has to begin with `start`.
pub fn expect_reply(edit client: listener.Connection, line: Str, start: Str) -> ignorable Text {
  client.send("{line}\n")
  reply = read_reply(edit client)
  reply.strip_prefix(start) else {
    Log.line("after {line}, expected {start}, but got {reply}")
    panic("wrong reply")
  }
}

// Each number stands for a loopback address of its own. A narrow socket has small buffers, so that
// unread replies wait in the server and not in the kernel.
pub fn connect_from(address: Int, is_narrow: Bool = false) -> net.Conn {
  :ok(socket) = Sockets.open(:ipv4) else panic("no socket")
  if is_narrow
      and (Sockets.set_option(socket, :receive_buffer, :number(2048)) is not :done
        or Sockets.set_option(socket, :segment_size, :number(536)) is not :done) {
    panic("couldn't narrow a socket")
  }

  host = net.any_host("127.{1 + address / 65_536}.{address / 256 % 256}.{address % 256}")
  if Sockets.bind(socket, host, 0) is not :done
      or Sockets.connect(socket, "127.0.0.1", port()) is not :connected {
    panic("couldn't connect")
  }

  socket
}

pub type Client { pub socket: net.Conn, pub connection: listener.Connection, pub greeting: Text }

pub fn Client.new(address: Int, is_narrow: Bool = false) -> Client {
  socket = connect_from(address, is_narrow)
  var connection = listener.wrap_outgoing(socket.id(), 60s)
  greeting = read_reply(edit connection)
  Client { socket, connection, greeting }
}

pub fn Client.ask(edit self, line: Str, start: Str) -> ignorable Text {
  expect_reply(edit @connection, line, start)
}

pub fn Client.tick(edit self) -> Int { @ask("status", "ok tick ").to_int() else panic("no tick") }

pub fn Client.wait_for_tick(edit self, tick: Int) {
  deadline = Clock.monotonic() + 2m
  while @tick() < tick {
    if Clock.monotonic() > deadline { panic("that tick never came") }
    _ = tasks.sleep(50ms)
  }
}

// Joins p0, p1 and so on, 100 from each address after 0. Returns the lines that resume them.
pub fn join_crowd(count: Size) -> List<Text> {
  var resumes = List<Text>()
  for first in 0..count by 100 {
    var client = Client(1 + first / 100)
    for number in first..min(first + 100, count) {
      resumes.push(client.ask("join p{number}", "ok joined; to return: "))
    }
  }

  resumes
}

// Takes all the connections that are left, with narrow sockets.
pub fn fill_connections() -> List<Client> {
  var strangers = List<Client>()
  loop {
    var stranger = Client(500, is_narrow: true)
    if stranger.greeting == "no the server is full" { return strangers }
    stranger.ask("help", "ok help")  // A newcomer can take the place of one that has sent nothing.
    strangers.push(stranger)
  }
}

// At its limit, the server stops whichever connection next needs memory, which may be a player's.
pub fn expect_nothing_stopped() {
  if io.read_text("server.log").contains("stopped") { panic("a connection was stopped") }
}
