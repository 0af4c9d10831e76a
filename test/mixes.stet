// Runs the built server with the least memory that it starts with, in flasks of several sizes. A
// full roster crowds the flask, and strangers send a random mix of all that takes memory.
import random
import ./driver { Client, Server }

const lines = ["join a", "drop 999 999 0", "probe 1 1", "scout p1", "status", "help", "x"]
const heavy_lines = ["scores", "wins", "grains", "pools", "map grains", "watch map", "help"]

fn withstand(width: Int, height: Int, edit rng: random.Rng) {
  flags = "--width {width} --height {height} --luck 1 --tick 100ms --round 2 --break 20"
  server = Server(flags, memory: :least)
  var ann = Client(0)
  ann.ask("join ann", "ok joined")
  resumes = driver.join_crowd(9999)

  // The seeds go on the dark squares of a chessboard, which makes the most pools.
  for visit in 0..30_000 {
    var stranger = Client(1000 + visit)
    number = visit % resumes.size
    y = number / (width / 2) % height
    stranger.ask(resumes[number], "ok welcome back")
    stranger.ask("drop {number % (width / 2) * 2 + y % 2} {y} {rng.below(360)}", "")
    for _ in 0..3 { stranger.ask(lines[rng.below(lines.size)], "") }
  }

  var strangers = driver.fill_connections()
  for stranger in strangers {
    line = heavy_lines[rng.below(heavy_lines.size)]
    stranger.flood("{line}\n" + "help\n".repeat(rng.below(10_000)))
  }

  // This takes in a whole round and a break.
  ann.wait_for_tick(ann.tick() + 22)
  for line in heavy_lines { ann.ask(line, "ok") }

  strangers.clear()
  server.stop()
}

fn main() {
  var rng = random.new(1)
  for (width, height) in [(16, 16), (360, 240), (1000, 1000)] { withstand(width, height, edit rng) }
}
