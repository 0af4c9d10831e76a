// These tests run the real main on a simulated network and clock.
import tasks
import server/scenarios { checkpoint, close, send_sigterm, write_bytes, write_bytes_until }

with scenarios

const welcome = "ok welcome to Seeds in the Flask; try help\n"

fn with_server(scenario: fn()) {
  scenarios.run(
    main,
    settings: ["--listen", "127.0.0.1:8090", "--width", "32", "--height", "24"],
    scenario,
  )
}

fn without_welcome(bytes: [u8]) -> Text { bytes.utf8_lossy().trim_prefix(welcome) }

// Sends a line on the named connection, which stays open, and returns the reply.
fn ask(connection: Str, line: Str) -> Text {
  reply = write_bytes_until(connection, "{line}\n", 5s, reply => {
    without_welcome(reply.bytes()).lines().any(got => not got.starts_with(" "))
  })

  without_welcome(reply.bytes()).trim_end()
}

test "a visitor is welcomed, can probe the flask, and can quit" {
  with_server(() => {
    expect write_bytes("a", "", 1s).bytes() == welcome
    expect ask("a", "probe 31 23\r") == "ok 31,23 is at 20.0 degrees: open liquid"
    expect ask("a", "probe 32 0") == "no that square is outside the flask"
    expect ask("a", "probe 0 24") == "no that square is outside the flask"
    expect ask("a", "help").contains("  probe X Y")

    reply = write_bytes("a", "quit\nhelp\n", 1s)
    expect reply.bytes() == "ok goodbye\n"
    expect reply.is_closed()
  })
}

test "a typo is forgiven, and a blank line is ignored" {
  with_server(() => {
    expect ask("a", "prob 1 1") == "no unknown command; try help"
    expect ask("a", "\n \nprobe 1") == "no usage: probe X Y"
  })
}

test "an overlong line or a browser's request closes the connection" {
  with_server(() => {
    long = write_bytes("a", "x".repeat(300) + "\nhelp\n", 1s)
    expect without_welcome(long.bytes()) == "no that line is too long\n"
    expect long.is_closed()

    browser = write_bytes("b", "POST / HTTP/1.1\r\nHost: x\r\n\r\nhelp\n", 1s)
    expect without_welcome(browser.bytes()) == ""
    expect browser.is_closed()
  })
}

test "a shutdown doesn't wait for an idle client" {
  with_server(() => {
    _ = ask("a", "help")
    since = checkpoint()
    send_sigterm()
    expect since.exit_codes() == [0]
    expect checkpoint().at - since.at < 1000
  })
}

// Joins on a connection of the same name, and returns the line that resumes.
fn join(name: Str) -> Text {
  ask(name, "join {name}").strip_prefix("ok joined; to come back later, send: ")
    else panic("couldn't join")
}

test "a name belongs to whoever has its key" {
  with_server(() => {
    resume_ann = join("ann")
    resume_bob = join("bob")
    close("ann")
    expect ask("thief", "join ANN") == "no that name is taken"
    expect ask("later", resume_ann) == "ok welcome back, ann"

    guess = each(resume_bob.replace("bob", "ann"), "resume ann 0", "resume nobody 0")
    reply = write_bytes("thief", "{guess}\n", 1s)
    expect reply.bytes() == "no that name and key don't match\n"
    expect reply.is_closed()
  })
}

test "of clients that ask for one name at once, just one gets it" {
  with_server(() => {
    replies = simulate(only: [], () => tasks.map_index(3, i => ask("client-{i}", "join ann")))
    expect replies.count(reply => reply.starts_with("ok joined")) == 1
    expect replies.count(reply => reply == "no that name is taken") == 2
  })
}

test "one address can't fill the roster" {
  with_server(() => {
    for i in 0..100 { expect ask("a", "join p{i}").starts_with("ok joined") }
    expect ask("b", "join more") == "no too many players have joined from your address; try later"
  })
}
