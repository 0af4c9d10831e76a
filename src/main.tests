// These tests run the real main on a simulated network and clock.
import tasks
import server/scenarios { checkpoint, close, send_sigterm, wait, write_bytes }
import ./scenes/helpers {
  already_received, ann_and_bob_sow, ask, ask_repeatedly, every_question, join, scout, send_drop,
  summaries_within, wait_for_tick, welcome, with_options, with_server, with_server_ticking,
  with_slow_clock, without_welcome,
}

with scenarios

test "a visitor is welcomed, can probe the flask, and can quit" {
  with_server(() => {
    expect write_bytes("a", "", 1s).bytes() == welcome
    expect ask("a", "probe 31 23\r") == "ok 31,23 is at 20.0 degrees: open liquid"
    expect ask("a", "probe 32 0") == "no that square is outside the flask"
    expect ask("a", "probe 0 24") == "no that square is outside the flask"
    expect ask("a", "help").contains("  probe X Y")
    expect ask("a", "help").contains("  scout NAME")

    reply = write_bytes("a", "quit\nhelp\n", 1s)
    expect reply.bytes() == "ok goodbye\n"
    expect reply.is_closed()
  })
}

test "a typo is forgiven, and a blank line is ignored" {
  with_server(() => {
    expect ask("a", "prob 1 1") == "no unknown command; try help"
    expect ask("a", "\n \nprobe 1") == "no usage: probe X Y"
  })
}

test "an overlong line or a browser's request closes the connection" {
  with_server(() => {
    long = write_bytes("a", "x".repeat(300) + "\nhelp\n", 1s)
    expect without_welcome(long.bytes()) == "no that line is too long\n"
    expect long.is_closed()

    browser = write_bytes("b", "POST / HTTP/1.1\r\nHost: x\r\n\r\nhelp\n", 1s)
    expect without_welcome(browser.bytes()) == ""
    expect browser.is_closed()
  })
}

test "a shutdown doesn't wait for an idle client" {
  with_server(() => {
    _ = ask("a", "help")
    since = checkpoint()
    send_sigterm()
    expect since.exit_codes() == [0]
    expect checkpoint().at - since.at < 1000
  })
}

test "a name belongs to whoever has its key" {
  with_server(() => {
    resume_ann = join("ann")
    resume_bob = join("bob")
    close("ann")
    expect ask("thief", "join ANN") == "no that name is taken"
    expect ask("later", resume_ann) == "ok welcome back, ann"

    guess = each(resume_bob.replace("bob", "ann"), "resume ann 0", "resume nobody 0")
    reply = write_bytes("thief", "{guess}\n", 1s)
    expect reply.bytes() == "no that name and key don't match\n"
    expect reply.is_closed()
  })
}

test "no digit of a key is the same for everyone" {
  with_server(() => {
    keys = List.filled_by(20, i => copy join("p{i}").trim_prefix("resume p{i} "))
    for at in 0..32 { expect keys.any(key => key[at] != keys[0][at]) }
  })
}

test "of clients that ask for one name at once, just one gets it" {
  with_server(() => {
    replies = simulate(only: [], () => tasks.map_index(3, i => ask("client-{i}", "join ann")))
    expect replies.count(reply => reply.starts_with("ok joined")) == 1
    expect replies.count(reply => reply == "no that name is taken") == 2
  })
}

test "one address can't fill the roster" {
  with_server(() => {
    for i in 0..100 { expect ask("a", "join p{i}").starts_with("ok joined") }
    expect ask("b", "join more") == "no too many players have joined from your address; try later"
  })
}

test "a dropped seed takes and grows, even after its player has gone" {
  with_server(() => {
    expect ask("ann", "drop 4 4 0") == "no join first"
    _ = join("ann")
    expect ask("ann", "drop 40 4 0") == "no that square is outside the flask"
    expect ask("ann", "drop 4 4 360") == "no usage: drop X Y ANGLE"
    expect ask("ann", "drop 4 4 90") == "ok your seed took at 4,4; you have 2 seeds left"
    expect ask("ann", "drop 4 4 0") == "no 4,4 is already solid; you keep the seed"
    close("ann")

    expect ask("visitor", "probe 6 4").ends_with("open liquid")
    wait(10s)
    expect ask("visitor", "probe 6 4").ends_with("ann's grain from 4,4 at angle 90")
  })
}

test "players who drop on one square at once both keep their seeds" {
  with_server(() => {
    names = ["ann", "bob"]
    for name in names { _ = join(name) }
    _ = ask("ann", "drop 0 0 0")  // This ends just after a tick, so the rest falls within the next.

    replies = simulate(only: [], () => tasks.map(names, name => ask(name, "drop 4 4 0")))
    expect replies.all(reply => reply == "no another seed hit 4,4 in the same tick; you keep yours")
    expect ask("bob", "drop 4 4 0") == "ok your seed took at 4,4; you have 2 seeds left"
  })
}

test "a player on several connections can't spend a seed twice" {
  with_server(() => {
    resume = join("ann")
    for i in 0..3 { _ = ask("client-{i}", resume) }
    for x in [0, 4] { _ = ask("ann", "drop {x} 0 0") }

    replies = simulate(only: [], () => tasks.map_index(3, i => ask("client-{i}", "drop {i} 8 0")))
    expect replies.count(reply => reply.starts_with("ok your seed took")) == 1
    expect ask("ann", "drop 8 0 0") == "no you have no seeds; wait for one to grow back"
  })
}

test "a connection spends the seeds of just the name that it last proved" {
  with_server(() => {
    resume_ann = join("ann")
    _ = join("bob")
    expect ask("bob", "join ann") == "no that name is taken"
    expect ask("bob", "drop 4 4 0") == "ok your seed took at 4,4; you have 2 seeds left"
    expect ask("ann", "status").contains("you have 3 seeds")

    _ = ask("bob", resume_ann)
    expect ask("bob", "drop 9 4 0") == "ok your seed took at 9,4; you have 2 seeds left"
    expect ask("ann", "status").contains("you have 2 seeds")
    expect ask("ann", "probe 4 4").ends_with("bob's grain from 4,4 at angle 0")
    expect ask("ann", "probe 9 4").ends_with("ann's grain from 9,4 at angle 0")
  })
}

test "a shutdown lets a falling seed land" {
  with_server(() => {
    _ = join("ann")
    _ = ask("ann", "drop 0 0 0")
    expect write_bytes("ann", "drop 4 4 0\n", 50ms).bytes().is_empty()
    since = checkpoint()
    send_sigterm()
    expect ask("ann", "").starts_with("ok your seed took at 4,4")
    expect since.exit_codes() == [0]
  })
}

test "a watch repeats every fourth tick, until the next line" {
  with_server(() => {
    expect summaries_within("a", "watch status\n", 5s) == ["ok tick 0", "ok tick 4", "ok tick 8"]
    expect summaries_within("a", "\n", 5s).is_empty()
    expect summaries_within("a", "watch probe 99 0\n", 5s)
      == ["no that square is outside the flask"]
    expect ask("a", "watch quit").starts_with("no usage: watch")
  })
}

const slow_down = "no too many questions from your address; slow down"

test "a watch goes on after its address has asked too much" {
  with_server_ticking(1ms, () => {
    // These are 250 frames a second, so the address's burst is gone in 2 s.
    replies = summaries_within("a", "watch probe 0 0\n", 3s)
    refused_at = replies.find(slow_down) else panic("no frame was refused")
    expect replies[refused_at..].any(reply => reply.starts_with("ok 0,0"))
  })
}

type Watchers = Int where 1 <= it <= 3
type Chatter = Int where 0 <= it <= 400

// With a tick of 4ms, one watcher is within the address's limit and two are over it.
test "each watcher gets a reply every fourth tick, whatever its neighbors ask" (
  watchers: Watchers,
  chatter: Chatter,
) {
  set_time_limit(120s)
  query = each(every_question("1 1"))
  with_server_ticking(4ms, () => {
    if query == "scout ann" { _ = join("ann") }
    names = List.filled_by(watchers, i => "watcher-{i}")
    began = checkpoint().at
    early = tasks.map(names, name => summaries_within(name, "watch {query}\n", 1ms))
    _ = summaries_within("neighbor", "probe 0 0\n".repeat(chatter), 1ms)

    // The watches end after 102 ticks, which is midway between two frames.
    wait(408ms - Duration.from_ms(checkpoint().at - began))
    late = tasks.map(names, name => summaries_within(name, "\n", 1ms))
    for i in 0..watchers {
      replies = early[i] + late[i]
      expect replies.size == 26
      expect replies.all(reply => reply.starts_with("ok ") or reply == slow_down)
    }
  })
}

test "a silent client is sent away in the end, unless it's watching" {
  set_time_limit(120s)
  with_server(() => {
    _ = ask("silent", "help")
    _ = ask("watcher", "watch probe 0 0")
    wait(31m)
    expect summaries_within("silent", "", 1s) == ["no you were silent for too long"]
    expect summaries_within("watcher", "quit\n", 1s).last() == "ok goodbye"
  })
}

test "a client has a minute to go on with a line that it has begun" {
  with_server(() => {
    expect summaries_within("a", "help\nsta", 59s).last() == "ok help"
    expect summaries_within("a", "", 2s) == ["no you were silent for too long"]
  })
}

test "a flood of questions is refused, and doesn't stop a drop from that address" {
  with_server(() => {
    _ = join("ann")
    replies = summaries_within("flood", "probe 0 0\n".repeat(400), 50ms)
    expect replies.size == 400
    expect replies.last() == slow_down
    expect ask("ann", "drop 4 4 0").starts_with("ok your seed took")
  })
}

// Returns ann's key, and all that a rival and a visitor are told while she plays.
fn overheard() -> (Text, List<Text>) {
  var key = "", replies = List<Text>()
  with_server(() => {
    key = join("ann").trim_prefix("resume ann ")
    _ = ask("ann", "drop 4 4 45")
    bob_key = join("bob").trim_prefix("resume bob ")
    wait(10s)

    guesses = ["0", bob_key, "0".repeat(32), "f".repeat(32), key[..31], key[..31] + "g", key + "0"]
    for i, guess in guesses { replies.push(ask("thief-{i}", "resume ann {guess}")) }

    changes: List<Text> = ["join ann", "drop 4 4 0", "drop 20 4 0", "drop 99 4 0"]
    others: List<Text> = ["probe 99 4", "help", "resume ann", "watch scores", "quit"]
    for outsider in ["bob", "visitor"] {
      for line in changes + every_question("4 4") + others { replies.push(ask(outsider, line)) }
    }
  })

  (key, replies)
}

test "others are told the same, whatever a player's key is" {
  (key, replies) = overheard()
  (other_key, other_replies) = overheard()
  expect key != other_key and key.size == 32
  expect replies == other_replies
}

test "a round is 2400 ticks and a break 60, unless the options say otherwise" {
  with_server(() => {
    expect ask("a", "status").contains("\n  round 1 ends at tick 2400\n")
  })

  with_options("--width 16 --height 16 --round 1", () => {
    wait(1s)
    expect ask("a", "status").contains("\n  round 1 is over; round 2 opens at tick 61\n")
  })
}

test "a round or a break that's out of range is a bad option" {
  bad = each("--break 0", "--break 10001", "--round -1", "--round 1000001")
  scenarios.run(main, autostart: false, () => {
    since = checkpoint()
    scenarios.start("--listen 127.0.0.1:8090 {bad}".words().map(word => copy word))
    expect since.exit_codes() == [2]
  })
}

test "a watch keeps its pace through a break, and into the next round" {
  with_options("--width 16 --height 16 --round 4 --break 8", () => {
    expect summaries_within("a", "watch map\n", 9s) == [
      "ok owners at tick 0",
      "ok owners at tick 4; round 1 is over",
      "ok owners at tick 8; round 1 is over",
      "ok owners at tick 12",
      "ok owners at tick 16; round 2 is over",
    ]
  })
}

const scores_at_10 = """
    1. ann has 42 points and holds 9 squares
    2. bob has 42 points and holds 9 squares
  ok 2 players at tick 10
  """

test "three rounds, with a tie, opening seeds and a round that nobody wins" {
  with_slow_clock(round_ticks: 10, () => {
    ann_and_bob_sow()
    wait_for_tick(9)
    expect ask("ann", "results") == "ok 0 rounds"
    expect ask("ann", "wins") == "ok 0 winners"
    expect ask("ann", "status").lines()[2] == "  round 1 ends at tick 10"

    wait_for_tick(10)
    expect ask("ann", "scores") == "{scores_at_10}; round 1 is over"
    expect ask("ann", "results") == "  round 1: ann, bob won with 42 points\nok 1 round"
    expect ask("ann", "wins") == "  1. ann has 1 win\n  2. bob has 1 win\nok 2 winners"
    expect ask("ann", "status").contains("the burner is at 16,44 ")

    wait_for_tick(11)
    expect ask("ann", "drop 30 10 45") == "ok your opening seed is set for 30,10 at angle 45"
    expect ask("ann", "drop 10 10 0") == "ok your opening seed is set for 10,10 at angle 0"
    expect ask("ann", "drop 64 10 0") == "no that square is outside the flask"
    expect ask("ann", "status")
      .ends_with("\n  your opening seed is set for 10,10 at angle 0\nok tick 11")
    expect ask("bob", "drop 10 10 30") == "ok your opening seed is set for 10,10 at angle 30"
    resume_cy = join("cy")
    _ = ask("cy", "drop 50 10 0")
    close("cy")
    expect ask("visitor", "drop 1 1 0") == "no join first"

    wait_for_tick(14)
    expect ask("ann", "scores").lines()[..2] == scores_at_10.lines()[..2]
    expect ask("ann", "probe 10 10")
      == "ok 10,10 is at 50.4 degrees: ann's grain from 10,10 at angle 0"

    wait_for_tick(15)
    expect ask("ann", "probe 10 10") == "ok 10,10 is at 20.0 degrees: open liquid"
    _ = ask("cy", resume_cy)
    for name in ["ann", "bob", "cy"] {
      status = ask(name, "status")
      expect status.contains("{name} has 0 points and holds 0 squares\n  you have 3 seeds\n")
      expect status.contains("the burner is at 16,44 ")
      expect status.lines()[2] == "  round 2 ends at tick 25"
    }

    close("cy")
    expect ask("bob", "drop 30 10 0") == "no you already have a seed falling"

    wait_for_tick(16)
    for name in ["ann", "bob"] {
      expect ask(name, "status")
        .ends_with("you have 3 seeds\n  your opening seed hit another at 10,10\nok tick 16")
    }

    _ = ask("cy", resume_cy)
    expect ask("cy", "status").ends_with("""
        cy has 1 point and holds 1 square
        you have 2 seeds
        your opening seed took at 50,10
      ok tick 16
      """)

    wait_for_tick(24)
    expect ask("cy", "status").contains("your opening seed took at 50,10")
    wait_for_tick(25)
    for name in ["ann", "bob", "cy"] { expect not ask(name, "status").contains("opening") }

    wait_for_tick(40)
    expect ask("visitor", "results") == """
        round 3: nobody won
        round 2: cy won with 42 points
        round 1: ann, bob won with 42 points
      ok 3 rounds
      """
    expect ask("visitor", "wins")
      == "  1. ann has 1 win\n  2. bob has 1 win\n  3. cy has 1 win\nok 3 winners"
  })
}

test "without rounds, the game goes on" {
  with_slow_clock(round_ticks: 0, () => {
    ann_and_bob_sow()
    wait_for_tick(10)
    expect ask("ann", "scores") == scores_at_10
    expect not ask("ann", "status").contains("round")
    expect ask("ann", "probe 13 10").ends_with("open liquid")

    wait_for_tick(20)
    expect ask("ann", "probe 13 10").ends_with("ann's grain from 10,10 at angle 0")
    expect ask("ann", "results") == "ok 0 rounds"
  })
}

test "a player who sets opening seeds on several connections at once has just one" {
  with_slow_clock(round_ticks: 3, () => {
    resume = join("ann")
    for i in 0..3 { _ = ask("client-{i}", resume) }
    _ = write_bytes("ann", "drop 0 0 0\ndrop 9 0 0\ndrop 18 0 0\n", 1ms)
    wait_for_tick(3)
    expect ask("client-0", "status").contains("you have 0 seeds")

    replies = simulate(only: [], () => tasks.map_index(3, i => ask("client-{i}", "drop {i} 8 0")))
    for i, reply in replies {
      expect reply == "ok your opening seed is set for {i},8 at angle 0"
    }

    wait_for_tick(9)
    expect ask("visitor", "grains").ends_with("ok 1 grain")
    expect ask("client-0", "status").contains("you have 2 seeds\n  your opening seed took")
  })
}

test "a visitor scouts players through a round, a break and the next opening" {
  with_slow_clock(round_ticks: 10, () => {
    for name in ["ann", "bob"] { _ = join(name) }
    expect scout("ANN") == """
        ann has 0 points and holds 0 squares
        ann has 3 seeds and 0 wins
        ann has dropped no seed
      ok ann at tick 0
      """
    expect scout("zed") == "no nobody has that name"
    for words in ["", "9x", "ann bob"] { expect scout(words) == "no usage: scout NAME" }

    send_drop("ann", "10 10 0")
    expect scout("ann").contains("ann has dropped no seed")
    wait_for_tick(1)
    expect already_received("ann").starts_with("ok your seed took")
    expect scout("ann") == """
        ann has 1 point and holds 1 square
        ann has 2 seeds and 0 wins
        ann last dropped at 10,10 at angle 0
      ok ann at tick 1
      """

    send_drop("ann", "10 10 45")
    send_drop("bob", "10 10 30")
    wait_for_tick(2)
    for name in ["ann", "bob"] {
      expect already_received(name) == "no 10,10 is already solid; you keep the seed"
    }

    expect scout("ann").lines()[2] == "  ann last dropped at 10,10 at angle 0"
    expect scout("bob").lines()[2] == "  bob has dropped no seed"

    send_drop("bob", "50 10 30")
    wait_for_tick(3)
    send_drop("bob", "30 20 45")
    wait_for_tick(4)
    expect ask("watcher", "watch scout bob") == """
        bob has 3 points and holds 2 squares
        bob has 1 seed and 0 wins
        bob last dropped at 30,20 at angle 45
      ok bob at tick 4
      """
    wait_for_tick(8)
    expect already_received("watcher") == """
        bob has 23 points and holds 10 squares
        bob has 1 seed and 0 wins
        bob last dropped at 30,20 at angle 45
      ok bob at tick 8
      """

    wait_for_tick(9)
    close("bob")
    wait_for_tick(10)
    expect scout("bob") == """
        bob has 47 points and holds 14 squares
        bob has 1 seed and 1 win
        bob last dropped at 30,20 at angle 45
      ok bob at tick 10; round 1 is over
      """

    wait_for_tick(11)
    _ = join("cy")
    expect ask("cy", "drop 50 10 0").starts_with("ok")
    wait_for_tick(16)
    expect scout("cy") == """
        cy has 1 point and holds 1 square
        cy has 2 seeds and 0 wins
        cy last dropped at 50,10 at angle 0
      ok cy at tick 16
      """
    expect scout("bob") == """
        bob has 0 points and holds 0 squares
        bob has 3 seeds and 1 win
        bob last dropped at 30,20 at angle 45
      ok bob at tick 16
      """
  })
}

// The third line of what `viewer` is told.
fn scouted_drop(viewer: Str, name: Str) -> Text { ask(viewer, "scout {name}").lines()[2].trim() }

test "only its own player can scout an opening seed until it lands, even if it then hits another" {
  with_slow_clock(round_ticks: 3, () => {
    ann_and_bob_sow()
    _ = join("cy")
    wait_for_tick(3)
    for place in ["1 1 1", "30 20 45"] {
      for name in ["ann", "cy"] { expect ask(name, "drop {place}").starts_with("ok") }
    }

    expect ask("ann", "drop 64 0 0").starts_with("no")
    for tick in [3, 7, 8] {
      wait_for_tick(tick)
      expect scouted_drop("ann", "ann") == "ann last dropped at 30,20 at angle 45"
      for outsider in ["bob", "visitor"] {
        expect scouted_drop(outsider, "ann") == "ann last dropped at 10,10 at angle 0"
        expect scouted_drop(outsider, "cy") == "cy has dropped no seed"
      }
    }

    send_drop("bob", "30 20 5")
    wait_for_tick(9)
    expect already_received("bob").starts_with("no another seed hit")
    expect scouted_drop("visitor", "ann") == "ann last dropped at 30,20 at angle 45"
    expect scouted_drop("visitor", "cy") == "cy last dropped at 30,20 at angle 45"
    expect scouted_drop("visitor", "bob") == "bob last dropped at 50,10 at angle 0"
  })
}

test "scouts who ask at once are told the same, and the game goes on as it would have" {
  var endings = List<List<Text>>()
  for scouts in [0, 3] {
    with_slow_clock(round_ticks: 3, () => {
      ann_and_bob_sow()
      for tick in 1..10 {
        wait_for_tick(tick)
        replies =
          simulate(only: [], () => tasks.map_index(scouts, i => ask("scout-{i}", "scout ann")))
        expect replies.all(reply => reply == scout("ann"))
      }

      endings.push(every_question("10 10").map(line => ask("ann", line)))
    })
  }

  expect endings[0] == endings[1]
}

// All that bob and a visitor are told at each of `ticks`, once these opening seeds have been set.
fn told_after_openings(openings: [(Str, Str)], ticks: [Int]) -> List<Text> {
  var replies = List<Text>()
  with_slow_clock(round_ticks: 3, () => {
    for name in ["ann", "bob"] { _ = join(name) }
    wait_for_tick(3)
    for (name, place) in openings {
      reply = ask(name, "drop {place}")
      if name == "bob" { replies.push(reply) }
    }

    for tick in ticks {
      wait_for_tick(tick)
      for outsider in ["bob", "visitor"] {
        for line in every_question("10 10") { replies.push(ask(outsider, line)) }
      }
    }
  })

  replies
}

test "others are told the same until an opening seed lands, wherever it's set" {
  expect told_after_openings([("ann", "10 10 0"), ("bob", "10 10 5")], [3, 7, 8])
    == told_after_openings([("ann", "40 20 45"), ("bob", "10 10 5")], [3, 7, 8])
}

test "who set their opening seed first makes no difference" {
  ann = ("ann", "10 10 0")
  bob = ("bob", each("10 10 5", "12 10 0"))
  expect told_after_openings([ann, bob], [8, 9, 11]) == told_after_openings([bob, ann], [8, 9, 11])
}

test "equal grains are listed and lettered by their owner's name" {
  with_slow_clock(round_ticks: 10, () => {
    for name in ["zed", "ann"] { _ = join(name) }
    send_drop("zed", "10 10 0")
    send_drop("ann", "50 10 0")
    wait_for_tick(10)
    expect ask("visitor", "grains") == """
        A ann's grain from 50,10 at angle 0: 9 squares
        B zed's grain from 10,10 at angle 0: 9 squares
      ok 2 grains
      """
    expect ask("visitor", "map grains").lines()[4]
      == "    9 .....BBBB.......................AAAA......."
  })
}

test "a player's equal grains are listed by where their seeds fell" {
  with_slow_clock(round_ticks: 10, () => {
    for name in ["zed", "ann"] { _ = join(name) }
    send_drop("zed", "10 10 0")
    wait_for_tick(2)
    send_drop("ann", "30 20 0")
    wait_for_tick(3)
    send_drop("ann", "50 10 0")
    wait_for_tick(10)
    expect ask("visitor", "grains") == """
        A zed's grain from 10,10 at angle 0: 9 squares
        B ann's grain from 50,10 at angle 0: 5 squares
        C ann's grain from 30,20 at angle 0: 5 squares
      ok 3 grains
      """
  })
}

const too_many_drops = "no too many drops from your address; try later"

test "an address has 3,000 drops for all its players, and one more changes nothing" {
  with_slow_clock(round_ticks: 10, () => {
    for name in ["ann", "bob"] { _ = join(name) }
    wait_for_tick(10)
    expect ask_repeatedly("ann", "drop 10 10 0", 3000)
      == List.filled(3000, "ok your opening seed is set for 10,10 at angle 0")
    expect ask("ann", "drop 20 20 0") == too_many_drops
    expect ask("bob", "drop 30 10 0") == too_many_drops
    expect ask("ann", "status").contains("your opening seed is set for 10,10 at angle 0")
    expect not ask("bob", "status").contains("opening")
  })
}

type Tries = Int where 0 <= it <= 4

// What a drop would be told, with no limit.
table Attempt | line: Str      | needs_name: Bool | is_counted: Bool | reply: Str {
  opening     | "drop 1 1 0"   | true             | true             | "ok your opening seed is set for 1,1 at angle 0"
  outside     | "drop 99 1 0"  | true             | true             | "no that square is outside the flask"
  malformed   | "drop 1 1 360" | true             | false            | "no usage: drop X Y ANGLE"
  nameless    | "drop 1 1 0"   | false            | false            | "no join first"
}

data Volley { attempt: Attempt, is_ann: Bool, tries: Tries, then_waits: Bool }

test "a drop is refused just if its address has tried 3,000 in the last hour" (volleys: [Volley]) {
  set_time_limit(120s)
  with_options("--width 16 --height 16 --tick 1m --round 1 --break 10000", () => {
    resumes = [join("ann"), join("bob")]
    wait(2m)
    _ = ask_repeatedly("ann", "drop 99 1 0", 2995)

    // The tries that were counted between waits. Two waits make more than an hour, and one doesn't.
    var counted: List<Int> = [2995]
    for number, Volley { attempt, is_ann, tries, then_waits } in volleys.first_items(8) {
      client = "client-{number}"
      _ = ask(client, if attempt.needs_name { resumes[Int(not is_ann)] } else { "help" })
      for _ in 0..tries {
        is_over = attempt.is_counted and counted.last_items(2).sum() == 3000
        expect ask(client, attempt.line) == if is_over { too_many_drops } else { attempt.reply }
        if attempt.is_counted and not is_over { counted[counted.size - 1] += 1 }
      }

      if then_waits {
        wait(55m)
        counted.push(0)
      }
    }
  })
}

test "status gives the flask, the burner and the round, and the burner soon picks a goal" {
  with_slow_clock(round_ticks: 10, () => {
    expect ask("visitor", "status") == """
        the flask is 64 by 64, and freezes below 50.0 degrees
        the burner is at 12,44 with radius 8, heading for 12,44
        round 1 ends at tick 10
      ok tick 0
      """
    wait_for_tick(3)
    expect ask("visitor", "status").lines()[1]
      == "  the burner is at 12,44 with radius 8, heading for 63,40"
  })
}

test "a player whose seed falls in warm liquid is told so, and keeps it" {
  with_slow_clock(round_ticks: 10, () => {
    _ = join("ann")
    wait_for_tick(3)
    send_drop("ann", "16 44 0")
    wait_for_tick(4)
    expect already_received("ann") == "no 16,44 is too warm; you keep the seed"
    expect ask("ann", "status").ends_with("\n  you have 3 seeds\nok tick 4")
  })
}

test "a bad map or watch is refused, and the connection stays open" {
  with_slow_clock(round_ticks: 10, () => {
    expect ask("a", "map 64 0") == "no that square is outside the flask"
    expect ask("a", "map 1000 0") == "no usage: map [LAYER] [X Y [SCALE]]"
    expect ask("a", "map 0 0 1001") == "no usage: map [LAYER] [X Y [SCALE]]"
    expect ask("a", "watch scout 9x") == "no usage: watch map|probe|scores|..."
    expect ask("a", "watch scout zed") == "no nobody has that name"

    // A new connection would be welcomed first.
    expect write_bytes("a", "quit\n", 1s).bytes() == "ok goodbye\n"
  })
}

test "a player can resume in capitals, key and all" {
  with_slow_clock(round_ticks: 10, () => {
    expect ask("later", join("ann").upper_ascii()) == "ok welcome back, ann"
  })
}

test "a line may have 256 bytes before its LF or CR LF, and no more" {
  ending = each("", "\r")
  with_slow_clock(round_ticks: 10, () => {
    expect ask("a", "probe 0 0".pad_end(256) + ending) == "ok 0,0 is at 20.0 degrees: open liquid"
    expect ask("a", "probe 0 0".pad_end(257) + ending) == "no that line is too long"
  })
}

test "in rounds of one tick, status never says how an opening seed landed" {
  with_slow_clock(round_ticks: 1, () => {
    _ = join("ann")
    wait_for_tick(1)
    _ = ask("ann", "drop 10 10 30")
    wait_for_tick(6)
    expect ask("ann", "status").contains("\n  your opening seed is set for 10,10 at angle 30\n")

    wait_for_tick(7)
    status = ask("ann", "status")
    expect status.contains("\n  round 2 is over; round 3 opens at tick 12\n")
    expect status.contains("\n  you have 2 seeds\n") and not status.contains("opening")
    expect scout("ann").lines()[1..3]
      == ["  ann has 2 seeds and 1 win", "  ann last dropped at 10,10 at angle 30"]
  })
}

// How many characters of a map's rows are the viewer's own solid.
fn own_marks(map: Str) -> Int {
  lines = map.lines()
  lines[1..lines.size - 2].sum(row => row.count("#"))
}

test "a small crystal can be missing from the largest flask's whole map, but shows at scale 10" {
  set_time_limit(120s)
  with_options("--width 1000 --height 1000 --luck 1 --round 10 --tick 10s", () => {
    _ = join("ann")
    send_drop("ann", "101 101 0")
    wait_for_tick(10)
    expect already_received("ann").starts_with("ok your seed took")
    expect ask("ann", "grains") == "  A ann's grain from 101,101 at angle 0: 9 squares\nok 1 grain"
    expect own_marks(ask("ann", "map")) == 0
    expect own_marks(ask("ann", "map 101 101 10")) == 3
  })
}

test "a shutdown says goodbye to an idle client and to a watcher" {
  with_options("", () => {
    _ = ask("idle", "help")
    _ = ask("watcher", "watch probe 0 0")
    since = checkpoint()
    send_sigterm()
    for client in ["idle", "watcher"] {
      reply = write_bytes(client, "", 1s)
      expect reply.bytes() == "no the server is stopping\n" and reply.is_closed()
    }

    expect since.exit_codes() == [0]
  })
}
