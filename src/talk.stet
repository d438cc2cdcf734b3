// Handles one connection: it reads each line, carries it out, and sends what's in the outbox.
import net
import shared_state
import tasks
import server/listener
import ./command
import ./hall { ClientId, Shared }
import ./help
import ./picture
import ./refusal { Refusal }

const max_line_size = 256

pub const options: listener.Options = listener.Options {
  // A player may wait a long time for the others. TCP keepalive drops one whose machine is gone.
  idle_timeout: forever,
  shutdown_timeout: 4s,
  files_per_connection: 0,
  memory_per_connection: 2 * hall.max_outbox_size,
  limits: tasks.Limits { cpu: :per_slice(10s), memory: 4 << 20 },
}

// However the connection ends, even in a panic, this is dropped, and the player's ring is told.
unique type Visit { id: ClientId } cleanup disconnect(id)

fn disconnect(id: ClientId) {
  shared_state.change(Shared, (state, tx) => state.disconnect(edit tx, id))
}

pub fn handle_connection(edit connection: listener.Connection) {
  visit = Visit { id: shared_state.change(Shared, (state, _) => state.connect()) }
  connection.send("{help.welcome}\n")
  loop {
    outbox = shared_state.change(Shared, (state, _) => state.take_outbox(visit.id))
    connection.send(outbox.text)
    if outbox.is_last { return }

    line = next_line(edit connection, visit.id) else continue
    if line.is_blank() { continue }

    // People mistype, so a bad line doesn't end the connection.
    next = run_line(visit.id, line) catch Refusal { reason } {
      tell(visit.id, "No. {reason}")
      continue
    }

    if next is :hang_up { return connection.send("Goodbye.\n") }
  }
}

// Returns none if there's something to send first.
fn next_line(edit connection: listener.Connection, id: ClientId) -> Text? {
  connection.mark_idle()
  line = connection.read_line_or(
    max_line_size,
    hall.output_signal(id),
    () => shared_state.read(Shared, state => state.has_output(id)),
  ) catch :too_long {
    connection.skip_line()
    tell(id, "No. A line can't be longer than {max_line_size} bytes.")
    return none
  }

  (try line).utf8_lossy()
}

type Next = carry_on | hang_up

fn run_line(id: ClientId, line: Str) -> Next fails Refusal {
  match command.parse(line) {
    :help => tell(id, help.commands)
    :rules => tell(id, help.rules)
    :courses => tell(id, picture.draw_courses())
    :join(ring_name, name) => {
      shared_state.change(Shared, (state, tx) => state.join(edit tx, id, ring_name, name))
    }
    :back(ring_name, name, key) => {
      shared_state.change(Shared, (state, tx) => state.come_back(edit tx, id, ring_name, name, key))
    }
    :trial(chosen) =>
      shared_state.change(Shared, (state, tx) => state.start_trial(edit tx, id, chosen))
    :leave => shared_state.change(Shared, (state, tx) => state.leave(edit tx, id))
    :in_ring(action) => shared_state.change(Shared, (state, tx) => state.act(edit tx, id, action))
    :quit => return :hang_up
  }

  :carry_on
}

// A reply goes through the outbox too, so that it stays in order with the ring's news.
fn tell(id: ClientId, text: Str) {
  shared_state.change(Shared, (state, tx) => state.tell(edit tx, id, text))
}

pub fn send_goodbye(socket: net.Conn, reason: listener.EndReason) {
  match reason {
    :full => _ = Net.write(socket, "The server is full. Try again later.\n")
    :draining => _ = Net.write(socket, "The server is shutting down. Goodbye.\n")
    :idle | :too_long | :stopped(_) | :closed | :aborted => {}
  }
}
