// Joining and resuming.
import tasks
import server/scenarios { close, write_bytes }
import ./helpers { ask, join, with_server, with_slow_clock }

with scenarios

test "a name belongs to whoever has its key" {
  with_server(() => {
    resume_ann = join("ann")
    resume_bob = join("bob")
    close("ann")
    expect ask("thief", "join ANN") == "no that name is taken"
    expect ask("later", resume_ann) == "ok welcome back, ann"

    guess = each(resume_bob.replace("bob", "ann"), "resume ann 0", "resume nobody 0")
    reply = write_bytes("thief", "{guess}\n", 1s)
    expect reply.bytes() == "no that name and key don't match\n"
    expect reply.is_closed()
  })
}

test "a player can resume in capitals, key and all" {
  with_slow_clock(round_ticks: 10, () => {
    expect ask("later", join("ann").upper_ascii()) == "ok welcome back, ann"
  })
}

test "of clients that ask for one name at once, just one gets it" {
  with_server(() => {
    replies = simulate(only: [], () => tasks.map_index(3, i => ask("client-{i}", "join ann")))
    expect replies.count(reply => reply.starts_with("ok joined")) == 1
    expect replies.count(reply => reply == "no that name is taken") == 2
  })
}

test "a connection spends the seeds of just the name that it last proved" {
  with_server(() => {
    resume_ann = join("ann")
    _ = join("bob")
    expect ask("bob", "join ann") == "no that name is taken"
    expect ask("bob", "drop 4 4 0") == "ok your seed took at 4,4; you have 2 seeds left"
    expect ask("ann", "status").contains("you have 3 seeds")

    _ = ask("bob", resume_ann)
    expect ask("bob", "drop 9 4 0") == "ok your seed took at 9,4; you have 2 seeds left"
    expect ask("ann", "status").contains("you have 2 seeds")
    expect ask("ann", "probe 4 4").ends_with("bob's grain from 4,4 at angle 0")
    expect ask("ann", "probe 9 4").ends_with("ann's grain from 9,4 at angle 0")
  })
}
