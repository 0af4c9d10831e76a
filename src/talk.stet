// Handles one connection: it reads each line, and sends the reply.
import codec
import net
import shared_state
import tasks
import server/listener
import server/rate
import ./budget { Budget }
import ./clock { ticked }
import ./command { BadCommand, Command, Query }
import ./falling { DropId }
import ./game { Game, Refusal, Shared }
import ./grain { Grain, PlayerId }
import ./quota { OverLimit, Quota }
import ./report { no, ok }
import ./roster { Name }

const max_line_size = 256
const ticks_per_frame = 4
const idle_timeout = 30m  // Crystals are slow, so players may sit back for a while.

pub fn options(budget: Budget) -> listener.Options {
  listener.Options {
    idle_timeout,
    read_timeout: 1m,
    shutdown_timeout: 4s,
    files_per_connection: 0,

    // The listener divides half of the limit by this. With `max_connections`, it would no longer
    // keep a few spare places for new addresses.
    memory_per_connection: budget.limit / 2 / budget.connections,
    limits: tasks.Limits { cpu: :per_slice(10s), memory: 4 << 20 },
  }
}

data Watch { query: Query, due_tick: Int }

type Session { quota: Quota, player: PlayerId? = none, watch: Watch? = none }

pub fn handle_connection(edit connection: listener.Connection, budget: Budget) {
  // A connection drops seeds only for a player whom it has joined as, or whose key it has given.
  claim before Game.drop(_, seed) {
    (any Game.join(_, _, _) returned id { id == seed.owner })
      or any Game.resume(_, _, _) returned id { id == seed.owner }
  }

  quota = Quota { address: "{connection.source()}", max_addresses: budget.addresses }
  var session = Session { quota }
  connection.send(ok("welcome to Seeds in the Flask; try help"))
  loop {
    request = session.next_request(edit connection) catch BadCommand { hint } {
      connection.send(no(hint))
      continue
    }

    if request is :drop(_, _) { connection.flush() }  // Earlier replies needn't wait for the tick.
    reply = session.run(request) catch failure {
      match failure {
        Refusal(:wrong_key) => return connection.send(no(Refusal.wrong_key.message))
        Refusal(refusal) => no(refusal.message)
        OverLimit { limit } => no(limit.message)
        listener.EndReason(reason) => fail reason
      }
    }

    connection.send(reply)
    if request is :quit { return }
  }
}

// Waits for the client's next command, or for its watch to fall due. Any line ends a watch.
fn Session.next_request(edit self, edit connection: listener.Connection) -> Command {
  loop {
    connection.mark_idle()
    bytes = if @watch.take() is some(watch) {
      connection.idle_timeout = forever
      connection.read_line_or(max_line_size, ticked, () => current_tick() >= watch.due_tick) else {
        @set_watch(watch.query)  // The watch goes on, even if this frame is refused.
        return :show(watch.query)
      }
    } else {
      connection.idle_timeout = idle_timeout
      connection.read_line(max_line_size)
    }

    line = bytes.utf8_lossy()
    if not line.is_blank() { return command.parse(line) }
  }
}

fn Session.set_watch(edit self, query: Query) {
  @watch = Watch { query, due_tick: current_tick() + ticks_per_frame }
}

fn current_tick() -> Int { shared_state.read(Shared, game => game.tick) }

fn Session.run(edit self, request: Command) -> Text {
  // A drop reaches the game only if it was counted among its address's 3,000 an hour.
  claim before Game.drop(_, _) {
    any rate.spend(limit, address, count) returned is_allowed {
      is_allowed
        and address == old @quota.address
        and count == 1
        and limit.n == 3000
        and limit.per == 1h
        and limit.burst is none
    }
  }

  match request {
    :join(name) => @join(name)
    :resume(name, key) => {
      @player = shared_state.read(Shared, game => game.resume(name, key))
      ok("welcome back, {name}")
    }
    :drop(origin, angle) => {
      owner = @player else fail Refusal.not_joined
      @quota.count(:drops)
      drop(Grain { owner, origin, angle })
    }
    :help => ok("help", command.help_lines())
    :show(query) => @answer(query)
    :watch(query) => {
      frame = @answer(query)
      @set_watch(query)
      frame
    }
    :quit => ok("goodbye")
  }
}

fn Session.answer(self, query: Query) -> Text {
  @quota.count(:queries)
  shared_state.read(Shared, game => report.answer(game, query, @player))
}

fn Session.join(edit self, name: Name) -> Text {
  @quota.count(:joins)
  key = codec.hex(Random.bytes(16))
  @player = shared_state.change(Shared, (game, _) => game.join(name, key))
  ok("joined; to return: resume {name} {key}")
}

// However the wait for a landing ends, the game doesn't keep the drop.
unique type PendingDrop { id: DropId } cleanup forget_drop(id)

fn forget_drop(id: DropId) {
  shared_state.change(Shared, (game, _) => game.forget_drop(id))
}

fn drop(seed: Grain) -> Text {
  match shared_state.change(Shared, (game, _) => game.drop(seed)) {
    :set_as_opening => ok(report.describe_opening(seed, none))
    :falling(id) => wait_for_landing(seed, PendingDrop { id })
  }
}

fn wait_for_landing(seed: Grain, take pending: PendingDrop) -> Text {
  :ok(landing) = ticked.wait_for_item(
    () => shared_state.read(Shared, game => game.landing(pending.id))
  ) else fail listener.EndReason.draining
  report.landing(seed, landing, shared_state.read(Shared, game => game.seeds_left(seed.owner)))
}

pub fn send_goodbye(socket: net.Conn, reason: listener.EndReason) {
  why = match reason {
    :full => "the server is full"
    :idle => "you were silent for too long"
    :draining => "the server is stopping"
    :too_long => "that line is too long"
    :stopped(_) | :closed | :aborted => return
  }

  _ = Net.write(socket, no(why))
}
