// The limits on an address's joins, questions and drops.
import server/scenarios { wait }
import ./helpers {
  ask, ask_repeatedly, join, slow_down, summaries_within, wait_for_tick, with_options, with_server,
  with_slow_clock,
}

with scenarios

const too_many_drops = "no too many drops from your address; try later"

type Tries = Int where 0 <= it <= 4

// What a drop would be told, with no limit.
table Attempt | line: Str      | needs_name: Bool | is_counted: Bool | reply: Str {
  opening     | "drop 1 1 0"   | true             | true             | "ok your opening seed is set for 1,1 at angle 0"
  outside     | "drop 99 1 0"  | true             | true             | "no that square is outside the flask"
  malformed   | "drop 1 1 360" | true             | false            | "no usage: drop X Y ANGLE"
  nameless    | "drop 1 1 0"   | false            | false            | "no join first"
}

data Volley { attempt: Attempt, is_ann: Bool, tries: Tries, then_waits: Bool }

test "one address can't fill the roster" {
  with_server(() => {
    for i in 0..100 { expect ask("a", "join p{i}").starts_with("ok joined") }
    expect ask("b", "join more") == "no too many players have joined from your address; try later"
  })
}

test "a flood of questions is refused, and doesn't stop a drop from that address" {
  with_server(() => {
    _ = join("ann")
    replies = summaries_within("flood", "probe 0 0\n".repeat(400), 50ms)
    expect replies.size == 400
    expect replies.last() == slow_down
    expect ask("ann", "drop 4 4 0").starts_with("ok your seed took")
  })
}

test "an address has 3,000 drops for all its players, and one more changes nothing" {
  with_slow_clock(round_ticks: 10, () => {
    for name in ["ann", "bob"] { _ = join(name) }
    wait_for_tick(10)
    expect ask_repeatedly("ann", "drop 10 10 0", 3000)
      == List.filled(3000, "ok your opening seed is set for 10,10 at angle 0")
    expect ask("ann", "drop 20 20 0") == too_many_drops
    expect ask("bob", "drop 30 10 0") == too_many_drops
    expect ask("ann", "status").contains("your opening seed is set for 10,10 at angle 0")
    expect not ask("bob", "status").contains("opening")
  })
}

test "a drop is refused just if its address has tried 3,000 in the last hour" (volleys: [Volley]) {
  set_time_limit(120s)
  with_options("--width 16 --height 16 --tick 1m --round 1 --break 10000", () => {
    resumes = [join("ann"), join("bob")]
    wait(2m)
    _ = ask_repeatedly("ann", "drop 99 1 0", 2995)

    // The tries that were counted between waits. Two waits make more than an hour, and one doesn't.
    var counted: List<Int> = [2995]
    for number, Volley { attempt, is_ann, tries, then_waits } in volleys.first_items(8) {
      client = "client-{number}"
      _ = ask(client, if attempt.needs_name { resumes[Int(not is_ann)] } else { "help" })
      for _ in 0..tries {
        is_over = attempt.is_counted and counted.last_items(2).sum() == 3000
        expect ask(client, attempt.line) == if is_over { too_many_drops } else { attempt.reply }
        if attempt.is_counted and not is_over { counted[counted.size - 1] += 1 }
      }

      if then_waits {
        wait(55m)
        counted.push(0)
      }
    }
  })
}
