// Reading a connection's lines, and when it's closed.
import server/scenarios { wait, write_bytes }
import ./helpers { ask, summaries_within, welcome, with_server, with_slow_clock, without_welcome }

with scenarios

test "a visitor is welcomed, can probe the flask, and can quit" {
  with_server(() => {
    expect write_bytes("a", "", 1s).bytes() == welcome
    expect ask("a", "probe 31 23\r") == "ok 31,23 is at 20.0 degrees: open liquid"
    expect ask("a", "probe 32 0") == "no that square is outside the flask"
    expect ask("a", "probe 0 24") == "no that square is outside the flask"
    expect ask("a", "help").contains("  probe X Y")
    expect ask("a", "help").contains("  scout NAME")

    reply = write_bytes("a", "quit\nhelp\n", 1s)
    expect reply.bytes() == "ok goodbye\n"
    expect reply.is_closed()
  })
}

test "a typo is forgiven, and a blank line is ignored" {
  with_server(() => {
    expect ask("a", "prob 1 1") == "no unknown command; try help"
    expect ask("a", "\n \nprobe 1") == "no usage: probe X Y"
  })
}

test "a bad map or watch is refused, and the connection stays open" {
  with_slow_clock(round_ticks: 10, () => {
    expect ask("a", "map 64 0") == "no that square is outside the flask"
    expect ask("a", "map 1000 0") == "no usage: map [LAYER] [X Y [SCALE]]"
    expect ask("a", "map 0 0 1001") == "no usage: map [LAYER] [X Y [SCALE]]"
    expect ask("a", "watch scout 9x") == "no usage: watch map|probe|scores|..."
    expect ask("a", "watch scout zed") == "no nobody has that name"

    // A new connection would be welcomed first.
    expect write_bytes("a", "quit\n", 1s).bytes() == "ok goodbye\n"
  })
}

test "a line may have 256 bytes before its LF or CR LF, and no more" {
  ending = each("", "\r")
  with_slow_clock(round_ticks: 10, () => {
    expect ask("a", "probe 0 0".pad_end(256) + ending) == "ok 0,0 is at 20.0 degrees: open liquid"
    expect ask("a", "probe 0 0".pad_end(257) + ending) == "no that line is too long"
  })
}

test "an overlong line or a browser's request closes the connection" {
  with_server(() => {
    long = write_bytes("a", "x".repeat(300) + "\nhelp\n", 1s)
    expect without_welcome(long.bytes()) == "no that line is too long\n"
    expect long.is_closed()

    browser = write_bytes("b", "POST / HTTP/1.1\r\nHost: x\r\n\r\nhelp\n", 1s)
    expect without_welcome(browser.bytes()) == ""
    expect browser.is_closed()
  })
}

test "a client has a minute to go on with a line that it has begun" {
  with_server(() => {
    expect summaries_within("a", "help\nsta", 59s).last() == "ok help"
    expect summaries_within("a", "", 2s) == ["no you were silent for too long"]
  })
}

test "a silent client is sent away in the end, unless it's watching" {
  set_time_limit(120s)
  with_server(() => {
    _ = ask("silent", "help")
    _ = ask("watcher", "watch probe 0 0")
    wait(31m)
    expect summaries_within("silent", "", 1s) == ["no you were silent for too long"]
    expect summaries_within("watcher", "quit\n", 1s).last() == "ok goodbye"
  })
}
