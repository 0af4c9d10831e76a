// Handles one connection: it reads each line, and sends the reply.
import net
import shared_state
import tasks
import server/listener
import ./command { BadCommand, Command }
import ./game { Refusal, Shared }
import ./report { no, ok }

const max_line_size = 256

pub const options: listener.Options = listener.Options {
  idle_timeout: 30m,  // Crystals are slow, so players may sit back for a while.
  read_timeout: 1m,
  shutdown_timeout: 4s,
  files_per_connection: 0,
  limits: tasks.Limits { cpu: :per_slice(10s), memory: 4 << 20 },
}

pub fn handle_connection(edit connection: listener.Connection) {
  connection.send(ok("welcome to Seeds in the Flask; try help"))
  loop {
    connection.mark_idle()
    line = connection.read_line(max_line_size).utf8_lossy()
    if line.is_blank() { continue }

    request = command.parse(line) catch BadCommand { hint } {
      connection.send(no(hint))
      continue
    }

    connection.send(run(request) catch Refusal(refusal) { no(refusal.message) })
    if request is :quit { return }
  }
}

fn run(request: Command) -> Text {
  match request {
    :help => ok("help", command.help_lines())
    :show(query) => shared_state.read(Shared, game => report.answer(game, query))
    :quit => ok("goodbye")
  }
}

pub fn send_goodbye(socket: net.Conn, reason: listener.EndReason) {
  why = match reason {
    :full => "the server is full"
    :idle => "you were silent for too long"
    :draining => "the server is stopping"
    :too_long => "that line is too long"
    :stopped(_) | :closed | :aborted => return
  }

  _ = Net.write(socket, no(why))
}
