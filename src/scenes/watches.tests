// Watches, which repeat a question.
import tasks
import server/scenarios { checkpoint, wait }
import ./helpers {
  ask, every_question, join, slow_down, summaries_within, with_options, with_server,
  with_server_ticking,
}

with scenarios

type Watchers = Int where 1 <= it <= 3
type Chatter = Int where 0 <= it <= 400

test "a watch repeats every fourth tick, until the next line" {
  with_server(() => {
    expect summaries_within("a", "watch status\n", 5s) == ["ok tick 0", "ok tick 4", "ok tick 8"]
    expect summaries_within("a", "\n", 5s).is_empty()
    expect summaries_within("a", "watch probe 99 0\n", 5s)
      == ["no that square is outside the flask"]
    expect ask("a", "watch quit").starts_with("no usage: watch")
  })
}

test "a watch keeps its pace through a break, and into the next round" {
  with_options("--width 16 --height 16 --round 4 --break 8", () => {
    expect summaries_within("a", "watch map\n", 9s) == [
      "ok owners at tick 0",
      "ok owners at tick 4; round 1 is over",
      "ok owners at tick 8; round 1 is over",
      "ok owners at tick 12",
      "ok owners at tick 16; round 2 is over",
    ]
  })
}

test "a watch goes on after its address has asked too much" {
  with_server_ticking(1ms, () => {
    // These are 250 frames a second, so the address's burst is gone in 2 s.
    replies = summaries_within("a", "watch probe 0 0\n", 3s)
    refused_at = replies.find(slow_down) else panic("no frame was refused")
    expect replies[refused_at..].any(reply => reply.starts_with("ok 0,0"))
  })
}

// With a tick of 4ms, one watcher is within the address's limit and two are over it.
test "each watcher gets a reply every fourth tick, whatever its neighbors ask" (
  watchers: Watchers,
  chatter: Chatter,
) {
  set_time_limit(120s)
  query = each(every_question("1 1"))
  with_server_ticking(4ms, () => {
    if query == "scout ann" { _ = join("ann") }
    names = List.filled_by(watchers, i => "watcher-{i}")
    began = checkpoint().at
    early = tasks.map(names, name => summaries_within(name, "watch {query}\n", 1ms))
    _ = summaries_within("neighbor", "probe 0 0\n".repeat(chatter), 1ms)

    // The watches end after 102 ticks, which is midway between two frames.
    wait(408ms - Duration.from_ms(checkpoint().at - began))
    late = tasks.map(names, name => summaries_within(name, "\n", 1ms))
    for i in 0..watchers {
      replies = early[i] + late[i]
      expect replies.size == 26
      expect replies.all(reply => reply.starts_with("ok ") or reply == slow_down)
    }
  })
}
