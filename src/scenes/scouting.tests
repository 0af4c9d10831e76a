// Scouting a player.
import tasks
import server/scenarios { close }
import ./helpers {
  already_received, ann_and_bob_sow, ask, every_question, join, scout, send_drop, wait_for_tick,
  with_slow_clock,
}

with scenarios

// The third line of what `viewer` is told.
fn scouted_drop(viewer: Str, name: Str) -> Text { ask(viewer, "scout {name}").lines()[2].trim() }

test "a visitor scouts players through a round, a break and the next opening" {
  with_slow_clock(round_ticks: 10, () => {
    for name in ["ann", "bob"] { _ = join(name) }
    expect scout("ANN") == """
        ann has 0 points and holds 0 squares
        ann has 3 seeds and 0 wins
        ann has dropped no seed
      ok ann at tick 0
      """
    expect scout("zed") == "no nobody has that name"
    for words in ["", "9x", "ann bob"] { expect scout(words) == "no usage: scout NAME" }

    send_drop("ann", "10 10 0")
    expect scout("ann").contains("ann has dropped no seed")
    wait_for_tick(1)
    expect already_received("ann").starts_with("ok your seed took")
    expect scout("ann") == """
        ann has 1 point and holds 1 square
        ann has 2 seeds and 0 wins
        ann last dropped at 10,10 at angle 0
      ok ann at tick 1
      """

    send_drop("ann", "10 10 45")
    send_drop("bob", "10 10 30")
    wait_for_tick(2)
    for name in ["ann", "bob"] {
      expect already_received(name) == "no 10,10 is already solid; you keep the seed"
    }

    expect scout("ann").lines()[2] == "  ann last dropped at 10,10 at angle 0"
    expect scout("bob").lines()[2] == "  bob has dropped no seed"

    send_drop("bob", "50 10 30")
    wait_for_tick(3)
    send_drop("bob", "30 20 45")
    wait_for_tick(4)
    expect ask("watcher", "watch scout bob") == """
        bob has 3 points and holds 2 squares
        bob has 1 seed and 0 wins
        bob last dropped at 30,20 at angle 45
      ok bob at tick 4
      """
    wait_for_tick(8)
    expect already_received("watcher") == """
        bob has 23 points and holds 10 squares
        bob has 1 seed and 0 wins
        bob last dropped at 30,20 at angle 45
      ok bob at tick 8
      """

    wait_for_tick(9)
    close("bob")
    wait_for_tick(10)
    expect scout("bob") == """
        bob has 47 points and holds 14 squares
        bob has 1 seed and 1 win
        bob last dropped at 30,20 at angle 45
      ok bob at tick 10; round 1 is over
      """

    wait_for_tick(11)
    _ = join("cy")
    expect ask("cy", "drop 50 10 0").starts_with("ok")
    wait_for_tick(16)
    expect scout("cy") == """
        cy has 1 point and holds 1 square
        cy has 2 seeds and 0 wins
        cy last dropped at 50,10 at angle 0
      ok cy at tick 16
      """
    expect scout("bob") == """
        bob has 0 points and holds 0 squares
        bob has 3 seeds and 1 win
        bob last dropped at 30,20 at angle 45
      ok bob at tick 16
      """
  })
}

test "only its own player can scout an opening seed until it lands, even if it then hits another" {
  with_slow_clock(round_ticks: 3, () => {
    ann_and_bob_sow()
    _ = join("cy")
    wait_for_tick(3)
    for place in ["1 1 1", "30 20 45"] {
      for name in ["ann", "cy"] { expect ask(name, "drop {place}").starts_with("ok") }
    }

    expect ask("ann", "drop 64 0 0").starts_with("no")
    for tick in [3, 7, 8] {
      wait_for_tick(tick)
      expect scouted_drop("ann", "ann") == "ann last dropped at 30,20 at angle 45"
      for outsider in ["bob", "visitor"] {
        expect scouted_drop(outsider, "ann") == "ann last dropped at 10,10 at angle 0"
        expect scouted_drop(outsider, "cy") == "cy has dropped no seed"
      }
    }

    send_drop("bob", "30 20 5")
    wait_for_tick(9)
    expect already_received("bob").starts_with("no another seed hit")
    expect scouted_drop("visitor", "ann") == "ann last dropped at 30,20 at angle 45"
    expect scouted_drop("visitor", "cy") == "cy last dropped at 30,20 at angle 45"
    expect scouted_drop("visitor", "bob") == "bob last dropped at 50,10 at angle 0"
  })
}

test "scouts who ask at once are told the same, and the game goes on as it would have" {
  var endings = List<List<Text>>()
  for scouts in [0, 3] {
    with_slow_clock(round_ticks: 3, () => {
      ann_and_bob_sow()
      for tick in 1..10 {
        wait_for_tick(tick)
        replies =
          simulate(only: [], () => tasks.map_index(scouts, i => ask("scout-{i}", "scout ann")))
        expect replies.all(reply => reply == scout("ann"))
      }

      endings.push(every_question("10 10").map(line => ask("ann", line)))
    })
  }

  expect endings[0] == endings[1]
}
