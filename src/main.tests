// Scenes of the options and of stopping. Those of the game itself are in scenes/.
import server/scenarios { checkpoint, send_sigterm, wait, write_bytes }
import ./scenes/helpers { ask, join, with_options, with_server }

with scenarios

test "a round is 2400 ticks and a break 60, unless the options say otherwise" {
  with_server(() => {
    expect ask("a", "status").contains("\n  round 1 ends at tick 2400\n")
  })

  with_options("--width 16 --height 16 --round 1", () => {
    wait(1s)
    expect ask("a", "status").contains("\n  round 1 is over; round 2 opens at tick 61\n")
  })
}

test "a round or a break that's out of range is a bad option" {
  bad = each("--break 0", "--break 10001", "--round -1", "--round 1000001")
  scenarios.run(main, autostart: false, () => {
    since = checkpoint()
    scenarios.start("--listen 127.0.0.1:8090 {bad}".words().map(word => copy word))
    expect since.exit_codes() == [2]
  })
}

test "a shutdown doesn't wait for an idle client" {
  with_server(() => {
    _ = ask("a", "help")
    since = checkpoint()
    send_sigterm()
    expect since.exit_codes() == [0]
    expect checkpoint().at - since.at < 1000
  })
}

test "a shutdown says goodbye to an idle client and to a watcher" {
  with_options("", () => {
    _ = ask("idle", "help")
    _ = ask("watcher", "watch probe 0 0")
    since = checkpoint()
    send_sigterm()
    for client in ["idle", "watcher"] {
      reply = write_bytes(client, "", 1s)
      expect reply.bytes() == "no the server is stopping\n" and reply.is_closed()
    }

    expect since.exit_codes() == [0]
  })
}

test "a shutdown lets a falling seed land" {
  with_server(() => {
    _ = join("ann")
    _ = ask("ann", "drop 0 0 0")
    expect write_bytes("ann", "drop 4 4 0\n", 50ms).bytes().is_empty()
    since = checkpoint()
    send_sigterm()
    expect ask("ann", "").starts_with("ok your seed took at 4,4")
    expect since.exit_codes() == [0]
  })
}
