// Keys and opening seeds stay secret, in the lines that are sent.
import server/scenarios { wait }
import ./helpers { ask, every_question, join, wait_for_tick, with_server, with_slow_clock }

with scenarios

// Returns ann's key, and all that a rival and a visitor are told while she plays.
fn overheard() -> (Text, List<Text>) {
  var key = "", replies = List<Text>()
  with_server(() => {
    key = join("ann").trim_prefix("resume ann ")
    _ = ask("ann", "drop 4 4 45")
    bob_key = join("bob").trim_prefix("resume bob ")
    wait(10s)

    guesses = ["0", bob_key, "0".repeat(32), "f".repeat(32), key[..31], key[..31] + "g", key + "0"]
    for i, guess in guesses { replies.push(ask("thief-{i}", "resume ann {guess}")) }

    changes: List<Text> = ["join ann", "drop 4 4 0", "drop 20 4 0", "drop 99 4 0"]
    others: List<Text> = ["probe 99 4", "help", "resume ann", "watch scores", "quit"]
    for outsider in ["bob", "visitor"] {
      for line in changes + every_question("4 4") + others { replies.push(ask(outsider, line)) }
    }
  })

  (key, replies)
}

// All that bob and a visitor are told at each of `ticks`, once these opening seeds have been set.
fn told_after_openings(openings: [(Str, Str)], ticks: [Int]) -> List<Text> {
  var replies = List<Text>()
  with_slow_clock(round_ticks: 3, () => {
    for name in ["ann", "bob"] { _ = join(name) }
    wait_for_tick(3)
    for (name, place) in openings {
      reply = ask(name, "drop {place}")
      if name == "bob" { replies.push(reply) }
    }

    for tick in ticks {
      wait_for_tick(tick)
      for outsider in ["bob", "visitor"] {
        for line in every_question("10 10") { replies.push(ask(outsider, line)) }
      }
    }
  })

  replies
}

test "no digit of a key is the same for everyone" {
  with_server(() => {
    keys = List.filled_by(20, i => copy join("p{i}").trim_prefix("resume p{i} "))
    for at in 0..32 { expect keys.any(key => key[at] != keys[0][at]) }
  })
}

test "others are told the same, whatever a player's key is" {
  (key, replies) = overheard()
  (other_key, other_replies) = overheard()
  expect key != other_key and key.size == 32
  expect replies == other_replies
}

test "others are told the same until an opening seed lands, wherever it's set" {
  expect told_after_openings([("ann", "10 10 0"), ("bob", "10 10 5")], [3, 7, 8])
    == told_after_openings([("ann", "40 20 45"), ("bob", "10 10 5")], [3, 7, 8])
}

test "who set their opening seed first makes no difference" {
  ann = ("ann", "10 10 0")
  bob = ("bob", each("10 10 5", "12 10 0"))
  expect told_after_openings([ann, bob], [8, 9, 11]) == told_after_openings([bob, ann], [8, 9, 11])
}
