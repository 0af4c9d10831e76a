// Rounds, breaks and opening seeds.
import tasks
import server/scenarios { close, write_bytes }
import ./helpers { ann_and_bob_sow, ask, join, scout, wait_for_tick, with_slow_clock }

with scenarios

const scores_at_10 = """
    1. ann has 42 points and holds 9 squares
    2. bob has 42 points and holds 9 squares
  ok 2 players at tick 10
  """

test "three rounds, with a tie, opening seeds and a round that nobody wins" {
  with_slow_clock(round_ticks: 10, () => {
    ann_and_bob_sow()
    wait_for_tick(9)
    expect ask("ann", "results") == "ok 0 rounds"
    expect ask("ann", "wins") == "ok 0 winners"
    expect ask("ann", "status").lines()[2] == "  round 1 ends at tick 10"

    wait_for_tick(10)
    expect ask("ann", "scores") == "{scores_at_10}; round 1 is over"
    expect ask("ann", "results") == "  round 1: ann, bob won with 42 points\nok 1 round"
    expect ask("ann", "wins") == "  1. ann has 1 win\n  2. bob has 1 win\nok 2 winners"
    expect ask("ann", "status").contains("the burner is at 16,44 ")

    wait_for_tick(11)
    expect ask("ann", "drop 30 10 45") == "ok your opening seed is set for 30,10 at angle 45"
    expect ask("ann", "drop 10 10 0") == "ok your opening seed is set for 10,10 at angle 0"
    expect ask("ann", "drop 64 10 0") == "no that square is outside the flask"
    expect ask("ann", "status")
      .ends_with("\n  your opening seed is set for 10,10 at angle 0\nok tick 11")
    expect ask("bob", "drop 10 10 30") == "ok your opening seed is set for 10,10 at angle 30"
    resume_cy = join("cy")
    _ = ask("cy", "drop 50 10 0")
    close("cy")
    expect ask("visitor", "drop 1 1 0") == "no join first"

    wait_for_tick(14)
    expect ask("ann", "scores").lines()[..2] == scores_at_10.lines()[..2]
    expect ask("ann", "probe 10 10")
      == "ok 10,10 is at 50.4 degrees: ann's grain from 10,10 at angle 0"

    wait_for_tick(15)
    expect ask("ann", "probe 10 10") == "ok 10,10 is at 20.0 degrees: open liquid"
    _ = ask("cy", resume_cy)
    for name in ["ann", "bob", "cy"] {
      status = ask(name, "status")
      expect status.contains("{name} has 0 points and holds 0 squares\n  you have 3 seeds\n")
      expect status.contains("the burner is at 16,44 ")
      expect status.lines()[2] == "  round 2 ends at tick 25"
    }

    close("cy")
    expect ask("bob", "drop 30 10 0") == "no you already have a seed falling"

    wait_for_tick(16)
    for name in ["ann", "bob"] {
      expect ask(name, "status")
        .ends_with("you have 3 seeds\n  your opening seed hit another at 10,10\nok tick 16")
    }

    _ = ask("cy", resume_cy)
    expect ask("cy", "status").ends_with("""
        cy has 1 point and holds 1 square
        you have 2 seeds
        your opening seed took at 50,10
      ok tick 16
      """)

    wait_for_tick(24)
    expect ask("cy", "status").contains("your opening seed took at 50,10")
    wait_for_tick(25)
    for name in ["ann", "bob", "cy"] { expect not ask(name, "status").contains("opening") }

    wait_for_tick(40)
    expect ask("visitor", "results") == """
        round 3: nobody won
        round 2: cy won with 42 points
        round 1: ann, bob won with 42 points
      ok 3 rounds
      """
    expect ask("visitor", "wins")
      == "  1. ann has 1 win\n  2. bob has 1 win\n  3. cy has 1 win\nok 3 winners"
  })
}

test "without rounds, the game goes on" {
  with_slow_clock(round_ticks: 0, () => {
    ann_and_bob_sow()
    wait_for_tick(10)
    expect ask("ann", "scores") == scores_at_10
    expect not ask("ann", "status").contains("round")
    expect ask("ann", "probe 13 10").ends_with("open liquid")

    wait_for_tick(20)
    expect ask("ann", "probe 13 10").ends_with("ann's grain from 10,10 at angle 0")
    expect ask("ann", "results") == "ok 0 rounds"
  })
}

test "in rounds of one tick, status never says how an opening seed landed" {
  with_slow_clock(round_ticks: 1, () => {
    _ = join("ann")
    wait_for_tick(1)
    _ = ask("ann", "drop 10 10 30")
    wait_for_tick(6)
    expect ask("ann", "status").contains("\n  your opening seed is set for 10,10 at angle 30\n")

    wait_for_tick(7)
    status = ask("ann", "status")
    expect status.contains("\n  round 2 is over; round 3 opens at tick 12\n")
    expect status.contains("\n  you have 2 seeds\n") and not status.contains("opening")
    expect scout("ann").lines()[1..3]
      == ["  ann has 2 seeds and 1 win", "  ann last dropped at 10,10 at angle 30"]
  })
}

test "a player who sets opening seeds on several connections at once has just one" {
  with_slow_clock(round_ticks: 3, () => {
    resume = join("ann")
    for i in 0..3 { _ = ask("client-{i}", resume) }
    _ = write_bytes("ann", "drop 0 0 0\ndrop 9 0 0\ndrop 18 0 0\n", 1ms)
    wait_for_tick(3)
    expect ask("client-0", "status").contains("you have 0 seeds")

    replies = simulate(only: [], () => tasks.map_index(3, i => ask("client-{i}", "drop {i} 8 0")))
    for i, reply in replies {
      expect reply == "ok your opening seed is set for {i},8 at angle 0"
    }

    wait_for_tick(9)
    expect ask("visitor", "grains").ends_with("ok 1 grain")
    expect ask("client-0", "status").contains("you have 2 seeds\n  your opening seed took")
  })
}
