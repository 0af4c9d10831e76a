// What the scripts share: starting the built server, and talking to it.
import exec
import io
import net
import settings
import sockets { Sockets }
import tasks
import server/listener

fn port() -> net.Port { settings.port("PORT") else panic("PORT isn't set") }

// Returns the process, and whether it has printed that it's listening.
fn launch(flags: Str, start: exec.Start) -> (exec.Child, Bool) {
  program = Env.get("PROGRAM") else panic("PROGRAM isn't set")
  arguments = "--listen 127.0.0.1:{port()} {flags}".words().map(word => copy word)
  command = exec.any_program(program, arguments)
  :started(process) =
    exec.start(command, exec.Start { ..start, output: :pipe }) else panic("the server didn't start")
  is_listening = Exec.stream(process, :output)?.next() is not none
  (process, is_listening)
}

fn with_memory(megabytes: Int) -> exec.Start {
  exec.Start {
    error: :file("server.log", :truncate),
    settings: [exec.any_env("STET_MEMORY", "{megabytes}M")],
  }
}

fn stop_cleanly(process: exec.Child) {
  if exec.stop(process, :term, 10s) is not :exited(0) { panic("the server didn't stop cleanly") }
}

// Returns the megabytes that the server asks for as it refuses to start, or none if it starts.
fn memory_asked_for(flags: Str, megabytes: Int) -> Int? {
  (process, is_listening) = launch(flags, with_memory(megabytes))
  if is_listening {
    stop_cleanly(process)
    return none
  }

  if exec.wait_for_end(process) is not :exited(1) { panic("the server didn't exit with 1") }
  log = io.read_text("server.log")
  rest = log.strip_prefix("not enough memory for this flask; set STET_MEMORY to ")
  rest?.strip_suffix("M or more\n")?.to_int() else panic("the server didn't ask for memory")
}

// The fewest megabytes that the server starts with. Stet allows no limit under 16.
pub fn least_memory(flags: Str) -> Int {
  least = memory_asked_for(flags, 16) else return 16
  if memory_asked_for(flags, least - 1) != least { panic("the server starts with less") }
  least
}

// `least` is the least that the server starts with.
pub type Memory = plenty | least

pub type Server { process: exec.Child, memory: Memory }

// Returns once the server is listening.
pub fn Server.new(flags: Str, memory: Memory = :plenty) -> Server {
  start = match memory {
    :plenty => exec.Start { error: :inherit }
    :least => with_memory(least_memory(flags))
  }

  (process, is_listening) = launch(flags, start)
  if not is_listening { panic("the server didn't start") }
  Server { process, memory }
}

// Checks that the server exits cleanly, and that it never ran short of memory. At its limit, it
// stops whichever connection next needs some, which may be a player's.
pub fn Server.stop(self) {
  stop_cleanly(@process)
  if @memory is :least and io.read_text("server.log").contains("stopped") {
    panic("a connection was stopped")
  }
}

// Each number stands for a loopback address of its own. A narrow socket has small buffers, so that
// unread replies wait in the server and not in the kernel.
fn open_socket(address: Int, is_narrow: Bool) -> net.Conn {
  :ok(socket) = Sockets.open(:ipv4) else panic("no socket")
  if is_narrow
      and (Sockets.set_option(socket, :receive_buffer, :number(2048)) is not :done
        or Sockets.set_option(socket, :segment_size, :number(536)) is not :done) {
    panic("couldn't narrow a socket")
  }

  host = net.any_host("127.{1 + address / 65_536}.{address / 256 % 256}.{address % 256}")
  if Sockets.bind(socket, host, 0) is not :done
      or Sockets.connect(socket, "127.0.0.1", port()) is not :connected {
    panic("couldn't connect")
  }

  socket
}

pub type Client { socket: net.Conn, connection: listener.Connection }

const welcome = "ok welcome to Seeds in the Flask; try help"

// Connects from the loopback address with that number, and expects to be welcomed.
pub fn Client.new(address: Int) -> Client {
  var client = Client.ungreeted(address, is_narrow: false)
  if client.read_reply() != welcome { panic("a client wasn't welcomed") }
  client
}

// Connects, and leaves the greeting unread.
pub fn Client.ungreeted(address: Int, is_narrow: Bool) -> Client {
  socket = open_socket(address, is_narrow)
  connection = listener.wrap_outgoing(socket.id(), 60s)
  Client { socket, connection }
}

// Returns a reply's last line, and drops its details.
pub fn Client.read_reply(edit self) -> Text {
  loop {
    line = @connection.read_line(80).utf8_lossy()
    if not line.starts_with(" ") { return line }
  }
}

// Returns the rest of the reply's last line, which has to begin with `start`.
pub fn Client.ask(edit self, line: Str, start: Str) -> ignorable Text {
  @connection.send("{line}\n")
  reply = @read_reply()
  reply.strip_prefix(start) else {
    Log.line("after {line}, expected {start}, but got {reply}")
    panic("wrong reply")
  }
}

// Sends the lines and reads no reply. The server may have turned this client away.
pub fn Client.flood(self, lines: Str) { _ = Net.write(@socket, lines) }

pub fn Client.tick(edit self) -> Int { @ask("status", "ok tick ").to_int() else panic("no tick") }

pub fn Client.wait_for_tick(edit self, tick: Int) {
  deadline = Clock.monotonic() + 2m
  while @tick() < tick {
    if Clock.monotonic() > deadline { panic("that tick never came") }
    _ = tasks.sleep(50ms)
  }
}

// Joins p0, p1 and so on, 100 from each address after 0. Returns the lines that resume them.
pub fn join_crowd(count: Size) -> List<Text> {
  var resumes = List<Text>()
  for first in 0..count by 100 {
    var client = Client(1 + first / 100)
    for number in first..min(first + 100, count) {
      resumes.push(client.ask("join p{number}", "ok joined; to return: "))
    }
  }

  resumes
}

// Takes all the connections that are left, with narrow sockets. With the one that the caller's
// player has, there must be room for 100.
pub fn fill_connections() -> List<Client> {
  var strangers = List<Client>()
  loop {
    var stranger = Client.ungreeted(500, is_narrow: true)
    if stranger.read_reply() == "no the server is full" { break }
    stranger.ask("help", "ok help")  // A newcomer can take the place of one that has sent nothing.
    strangers.push(stranger)
  }

  if strangers.size + 1 < 100 { panic("there wasn't room for 100 connections") }
  strangers
}
