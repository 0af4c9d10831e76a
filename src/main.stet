// Seeds in the Flask: a territory contest between growing crystals, played over TCP.
import cli
import net
import runtime
import tasks
import server/listener
import ./budget { least_megabytes, plan }
import ./clock
import ./game { Game, Shared }
import ./grid { Grid, Length }
import ./keyring
import ./schedule { BreakTicks, RoundTicks, Schedule }
import ./secrecy
import ./talk

// Only `resume` looks at a key, and only the clock moves the game on.
claim never uses keyring.Keyring.matches except [Game.resume]
claim never uses Game.advance except [clock.run]

// Every drop is covered by `handle_connection`'s claim about whose seed it is.
claim never uses Game.drop except [talk.handle_connection]

// And by `Session.run`'s claim that it was counted.
claim never uses Game.drop except [talk.Session.run]

type Pause = Duration where 1ms <= it <= 1m

data Options {
  listen: net.Address,             // where players connect
  width: Length = 360,             // the flask's width in squares
  height: Length = 240,            // the flask's height in squares
  tick: Pause = 500ms,             // the time between ticks
  luck: Int?,                      // a number that fixes the burner's random choices
  round_ticks: RoundTicks = 2400,  // the ticks in a round, or 0 for an endless game
  break_ticks: BreakTicks = 60,    // the ticks between rounds
}

Options is cli.Cli { round_ticks as "--round", break_ticks as "--break" }

// The exit code is 2 for a bad option, and 1 for any other failure.
fn main() {
  Options { listen: address, width, height, tick, luck, round_ticks, break_ticks } =
    cli.read<Options>("flask")
  grid = Grid { width, height }
  limit = runtime.read(:memory_limit) else Size.max_items()  // A test has no limit.
  budget = plan(grid, limit) else {
    Log.line(
      "not enough memory for this flask; set STET_MEMORY to {least_megabytes(grid)}M or more"
    )
    tasks.quit(1)
  }

  schedule = Schedule { round_ticks, break_ticks }
  with Shared = game.share(Game(grid, luck else Random.below(1 << 62), schedule)) {
    has_listened = listener.serve(
      address.host,
      address.port,
      talk.options(budget),
      port => Console.line("listening on {address.line_with_port(port)}"),
      connection => talk.handle_connection(edit connection, budget),
      talk.send_goodbye,
      background: () => clock.run(tick),
    )
    if not has_listened { tasks.quit(1) }
  }
}
