// Handles one connection: it admits a player, and then sends their news while their lines are read.
import net
import shared_state
import tasks
import server/listener
import ./admission { admit }
import ./hub { Shared }
import ./input { obey_lines }
import ./surgery

const time_to_join = 1m
const full_notice = "The surgery is full. Try again later.\n"

pub const options: listener.Options = listener.Options {
  shutdown_timeout: 4s,
  files_per_connection: 0,
  memory_per_connection: 2 << 20,
}

pub fn handle_connection(edit connection: listener.Connection) {
  // Nothing that a player sends makes the game's clock tick.
  claim surgery.Surgery.tick never called

  connection.send("THE MANTICORE'S DENTIST\nWhat's your name?\n")
  player = tasks.limit_waits(time_to_join, () => admit(edit connection))
    else return connection.send(full_notice)
  connection.idle_timeout = forever  // A player may only listen. TCP keepalive drops a dead one.
  connection.flush()

  // Each direction has its own task, so a player who is slow to read can still get `out`.
  socket = connection.socket
  _ = tasks.all(
    () => obey_lines(edit connection, player.name, player.seat),
    () => send_news(socket, player.name),
  )
}

// Sends what's put in the player's outbox, up to its last message.
fn send_news(socket: net.Conn, name: Str) {
  while hub.output_for(name).wait_until(forever, () => has_news(name)) {
    output = shared_state.change(Shared, (state, _) => state.take_output(name))
    (outcome, _) = net.write_counted(socket, output.text, options.write_timeout)
    if outcome is not :sent { fail listener.EndReason.aborted }
    if output.is_last { return }
  }
}

fn has_news(name: Str) -> Bool { shared_state.read(Shared, state => state.has_output(name)) }

pub fn send_goodbye(socket: net.Conn, reason: listener.EndReason) {
  match reason {
    :full => _ = Net.write(socket, full_notice)
    :draining => _ = Net.write(socket, "The surgery is closing. Goodbye.\n")
    :too_long => _ = Net.write(socket, "That line is too long. Goodbye.\n")
    :idle | :stopped(_) | :closed | :aborted => {}
  }
}
