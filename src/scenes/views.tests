// What status, the maps and the lists show.
import server/scenarios { wait }
import ./helpers {
  already_received, ask, join, send_drop, wait_for_tick, with_options, with_slow_clock,
}

with scenarios

const readme: [u8] = embed "../../README.md"

// How many characters of a map's rows are the viewer's own solid.
fn own_marks(map: Str) -> Int {
  lines = map.lines()
  lines[1..lines.size - 2].sum(row => row.count("#"))
}

test "status gives the flask, the burner and the round, and the burner soon picks a goal" {
  with_slow_clock(round_ticks: 10, () => {
    expect ask("visitor", "status") == """
        the flask is 64 by 64, and freezes below 50.0 degrees
        the burner is at 12,44 with radius 8, heading for 12,44
        round 1 ends at tick 10
      ok tick 0
      """
    wait_for_tick(3)
    expect ask("visitor", "status").lines()[1]
      == "  the burner is at 12,44 with radius 8, heading for 63,40"
  })
}

test "a small crystal can be missing from the largest flask's whole map, but shows at scale 10" {
  set_time_limit(120s)
  with_options("--width 1000 --height 1000 --luck 1 --round 10 --tick 10s", () => {
    _ = join("ann")
    send_drop("ann", "101 101 0")
    wait_for_tick(10)
    expect already_received("ann").starts_with("ok your seed took")
    expect ask("ann", "grains") == "  A ann's grain from 101,101 at angle 0: 9 squares\nok 1 grain"
    expect own_marks(ask("ann", "map")) == 0
    expect own_marks(ask("ann", "map 101 101 10")) == 3
  })
}

test "equal grains are listed and lettered by their owner's name" {
  with_slow_clock(round_ticks: 10, () => {
    for name in ["zed", "ann"] { _ = join(name) }
    send_drop("zed", "10 10 0")
    send_drop("ann", "50 10 0")
    wait_for_tick(10)
    expect ask("visitor", "grains") == """
        A ann's grain from 50,10 at angle 0: 9 squares
        B zed's grain from 10,10 at angle 0: 9 squares
      ok 2 grains
      """
    expect ask("visitor", "map grains").lines()[4]
      == "    9 .....BBBB.......................AAAA......."
  })
}

test "a player's equal grains are listed by where their seeds fell" {
  with_slow_clock(round_ticks: 10, () => {
    for name in ["zed", "ann"] { _ = join(name) }
    send_drop("zed", "10 10 0")
    wait_for_tick(2)
    send_drop("ann", "30 20 0")
    wait_for_tick(3)
    send_drop("ann", "50 10 0")
    wait_for_tick(10)
    expect ask("visitor", "grains") == """
        A zed's grain from 10,10 at angle 0: 9 squares
        B ann's grain from 50,10 at angle 0: 5 squares
        C ann's grain from 30,20 at angle 0: 5 squares
      ok 3 grains
      """
  })
}

test "README.md's example runs as shown" {
  set_time_limit(120s)
  with_options("--luck 1 --tick 10s", () => {
    _ = join("ann")
    wait_for_tick(9)
    send_drop("ann", "90 80 30")
    wait_for_tick(10)
    expect readme.contains("`{already_received("ann")}`")

    wait(10m - 10s)
    wait_for_tick(70)
    lines = ask("ann", "watch map 90 80").lines().map(line => "    {line}\n")
    expect readme.contains("\n\n{lines.join("")}\n")
  })
}
