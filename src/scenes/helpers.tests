// What the scenes share. A scene runs the real main on a simulated network and clock. Each
// connection has a name, opens when it's first used, and stays open.
import server/scenarios { wait, write_bytes, write_bytes_until }
import ../main

// Starting a server

pub fn with_options(options: Str, scene: fn()) {
  flags = "--listen 127.0.0.1:8090 {options}"
  scenarios.run(main.main, settings: flags.words().list(), scene)
}

pub fn with_server(scene: fn()) { with_server_ticking(500ms, scene) }

pub fn with_server_ticking(tick: Duration, scene: fn()) {
  with_options("--width 32 --height 24 --luck 1 --tick {tick}", scene)
}

// Its ticks are so far apart that a scene can do many things within each.
pub fn with_slow_clock(round_ticks: Int, scene: fn()) {
  with_options("--width 64 --height 64 --luck 3 --tick 10s --round {round_ticks} --break 5", scene)
}

// Reading replies

pub const welcome = "ok welcome to Seeds in the Flask; try help\n"
pub const slow_down = "no too many questions from your address; slow down"

pub fn without_welcome(bytes: [u8]) -> Text { bytes.utf8_lossy().trim_prefix(welcome) }

// Sends a line, and waits for its whole reply.
pub fn ask(connection: Str, line: Str) -> Text {
  reply = write_bytes_until(connection, "{line}\n", 5s, reply => {
    without_welcome(reply.bytes()).lines().any(got => not got.starts_with(" "))
  })

  without_welcome(reply.bytes()).trim_end()
}

// Sends a line many times at once, and waits for all the replies, which have one line each.
pub fn ask_repeatedly(connection: Str, line: Str, times: Size) -> List<Text> {
  reply = write_bytes_until(connection, "{line}\n".repeat(times), 5s, reply => {
    reply.bytes().count(byte => byte == '\n') >= times
  })

  reply.bytes().utf8_lossy().lines().map(got => copy got)
}

// Sends the text as it is, waits for all of `time`, and returns the last line of each reply.
pub fn summaries_within(connection: Str, text: Str, time: Duration) -> List<Text> {
  replies = without_welcome(write_bytes_until(connection, text, time, _ => false).bytes())
  replies.lines().filter(got => not got.starts_with(" ")).map(got => copy got)
}

// Sends nothing, and returns the replies that nothing has read yet.
pub fn already_received(connection: Str) -> Text {
  write_bytes(connection, "", 1ms).bytes().utf8_lossy().trim_end()
}

// Playing

// Joins on a connection of the same name, and returns the line that resumes.
pub fn join(name: Str) -> Text {
  ask(name, "join {name}").strip_prefix("ok joined; to return: ") else panic("couldn't join")
}

// Sends a drop that isn't answered until the next tick.
pub fn send_drop(name: Str, place: Str) { _ = write_bytes(name, "drop {place}\n", 1ms) }

pub fn scout(name: Str) -> Text { ask("visitor", "scout {name}") }

// This needs a slow clock, or it may miss the tick.
pub fn wait_for_tick(tick: Int) {
  for _ in 0..40 {
    if ask("visitor", "status").ends_with("ok tick {tick}") { return }
    wait(5s)
  }

  panic("that tick never came")
}

// They join and drop at tick 0, and both seeds take at tick 1.
pub fn ann_and_bob_sow() {
  for name in ["ann", "bob"] { _ = join(name) }
  send_drop("ann", "10 10 0")
  send_drop("bob", "50 10 0")
  wait_for_tick(1)
  for name in ["ann", "bob"] {
    expect already_received(name).starts_with("ok your seed took")
  }
}

// Every kind of question, about ann or the square at `place` where it needs a subject.
pub fn every_question(place: Str) -> List<Text> {
  maps: List<Text> = ["map", "map grains", "map heat", "map heat {place}", "probe {place}"]
  maps + ["grains", "pools", "scores", "results", "wins", "scout ann", "status"]
}

test "every command in help is either in every_question, or isn't a question" with scenarios {
  with_server(() => {
    others = ["join", "resume", "drop", "watch", "help", "quit"]
    for line in ask("a", "help").lines().filter(line => line.starts_with(" ")) {
      verb = line.trim().cut(' ').0
      expect every_question("0 0").any(question => question.cut(' ').0 == verb) != others.has(verb)
    }
  })
}
