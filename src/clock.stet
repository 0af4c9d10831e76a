// Moves the game on, one tick at a time.
import shared_state
import tasks
import ./game { Shared }

pub const ticked = tasks.Notify.new()

// The pause starts when a tick's work ends, so a machine that can't keep up slows the game down
// and still has time for the players.
pub fn run(pause: Duration) {
  while tasks.sleep(pause) is :woke {
    shared_state.change(Shared, (game, tx) => {
      game.advance()
      tx.wake_all(ticked)
    })
  }
}
