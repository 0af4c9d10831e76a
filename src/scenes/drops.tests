// Dropping seeds in a round.
import tasks
import server/scenarios { close, wait }
import ./helpers {
  already_received, ask, join, send_drop, wait_for_tick, with_server, with_slow_clock,
}

with scenarios

test "a dropped seed takes and grows, even after its player has gone" {
  with_server(() => {
    expect ask("ann", "drop 4 4 0") == "no join first"
    _ = join("ann")
    expect ask("ann", "drop 40 4 0") == "no that square is outside the flask"
    expect ask("ann", "drop 4 4 360") == "no usage: drop X Y ANGLE"
    expect ask("ann", "drop 4 4 90") == "ok your seed took at 4,4; you have 2 seeds left"
    expect ask("ann", "drop 4 4 0") == "no 4,4 is already solid; you keep the seed"
    close("ann")

    expect ask("visitor", "probe 6 4").ends_with("open liquid")
    wait(10s)
    expect ask("visitor", "probe 6 4").ends_with("ann's grain from 4,4 at angle 90")
  })
}

test "a player whose seed falls in warm liquid is told so, and keeps it" {
  with_slow_clock(round_ticks: 10, () => {
    _ = join("ann")
    wait_for_tick(3)
    send_drop("ann", "16 44 0")
    wait_for_tick(4)
    expect already_received("ann") == "no 16,44 is too warm; you keep the seed"
    expect ask("ann", "status").ends_with("\n  you have 3 seeds\nok tick 4")
  })
}

test "players who drop on one square at once both keep their seeds" {
  with_server(() => {
    names = ["ann", "bob"]
    for name in names { _ = join(name) }
    _ = ask("ann", "drop 0 0 0")  // This ends just after a tick, so the rest falls within the next.

    replies = simulate(only: [], () => tasks.map(names, name => ask(name, "drop 4 4 0")))
    expect replies.all(reply => reply == "no another seed hit 4,4 in the same tick; you keep yours")
    expect ask("bob", "drop 4 4 0") == "ok your seed took at 4,4; you have 2 seeds left"
  })
}

test "a player on several connections can't spend a seed twice" {
  with_server(() => {
    resume = join("ann")
    for i in 0..3 { _ = ask("client-{i}", resume) }
    for x in [0, 4] { _ = ask("ann", "drop {x} 0 0") }

    replies = simulate(only: [], () => tasks.map_index(3, i => ask("client-{i}", "drop {i} 8 0")))
    expect replies.count(reply => reply.starts_with("ok your seed took")) == 1
    expect ask("ann", "drop 8 0 0") == "no you have no seeds; wait for one to grow back"
  })
}
