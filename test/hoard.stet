// Runs the built server with a full game, while one address tries to keep every name from lapsing.
import ./driver { Client, Server }

const too_many = "no too many drops from your address; try later"

fn main() {
  server = Server("--width 16 --height 16 --tick 1ms --round 1 --break 10000")
  resumes = driver.join_crowd(10_000)
  var hoarder = Client(0), newcomer = Client(200)
  newcomer.ask("join cy", "no the game is full")
  filled_at = newcomer.tick()

  newcomer.wait_for_tick(filled_at + 1000)
  for number, resume in resumes {
    hoarder.ask(resume, "ok welcome back")
    reply = hoarder.ask("drop 10 10 0", "")
    if (reply == too_many) != (number >= 3000) {
      Log.line("drop {number + 1} got {reply}")
      panic("wrong reply")
    }
  }

  // Of those whose drops were refused, the first to have joined has lapsed on time.
  newcomer.wait_for_tick(filled_at + 7200)
  newcomer.ask("join cy", "ok joined")
  newcomer.ask("scout p3000", "no nobody has that name")

  // Another address has its own drops.
  newcomer.ask("drop 5 10 0", "ok your")
  server.stop()
}
