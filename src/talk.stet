// Handles one connection: it asks for a name, and then reads commands and sends the player's news.
import net
import rate_limit { Bucket, BucketLimit }
import shared_state
import tasks
import server/listener
import ./command { max_name_size }
import ./hub { Shared }
import ./lines { LineSplitter, max_line_size }

const full_notice = "The surgery is full. Try again later.\n"

// Faster than anyone types, but too slow to bury a warning or overflow the others' outboxes.
const pace = BucketLimit { n: 5, per: 1s, burst: 20 }

pub const options: listener.Options = listener.Options {
  shutdown_timeout: 4s,
  files_per_connection: 0,
  memory_per_connection: 2 << 20,
}

// However the connection ends, its Player is dropped, which takes them off the team.
unique type Player { name: Text } cleanup leave(name)

fn leave(name: Str) {
  shared_state.change(Shared, (state, tx) => state.leave(edit tx, name))
}

pub fn handle_connection(edit connection: listener.Connection) {
  connection.send("THE MANTICORE'S DENTIST\nWhat's your name?\n")
  player = admit(edit connection) else return connection.send(full_notice)
  connection.idle_timeout = forever  // A player may only listen. TCP keepalive drops a dead one.
  var splitter = LineSplitter(), allowance = Bucket.full(pace, Clock.monotonic())
  loop {
    output = shared_state.change(Shared, (state, _) => state.take_output(player.name))
    connection.send(output.text)
    connection.flush()
    if output.is_last { return }

    connection.mark_idle()
    line = next_line(edit connection, edit splitter, player.name) else continue
    shared_state.change(Shared, (state, tx) => state.handle_line(edit tx, player.name, line))
    while allowance.try_take(pace, Clock.monotonic()) is :wait(delay) {
      if tasks.sleep(delay) is not :woke { return }
    }
  }
}

// Waits for input or news, and returns the next line if all of it has arrived.
fn next_line(
  edit connection: listener.Connection,
  edit splitter: LineSplitter,
  name: Str,
) -> List<u8>? {
  _ = connection.wait_for_input_or(
    hub.output_for(name),
    forever,
    () => shared_state.read(Shared, state => state.has_output(name)),
  )
  while connection.buffered().first() is some(byte) {
    connection.skip(1)
    if splitter.push(byte) is some(line) { return line }
  }

  none
}

// Reads names until one will do. Returns none if the team is full.
fn admit(edit connection: listener.Connection) -> Player? {
  loop {
    connection.mark_idle()
    name = command.parse_name(connection.read_line(max_line_size)) else {
      connection.send("A name is 1 to {max_name_size} letters, a to z. What's yours?\n")
      continue
    }

    shared_state.change(Shared, (state, tx) => state.join(edit tx, name)) catch refusal {
      if refusal is :full { return none }
      connection.send("That name is taken. Try another.\n")
      continue
    }

    return Player { name }
  }
}

pub fn send_goodbye(socket: net.Conn, reason: listener.EndReason) {
  match reason {
    :full => _ = Net.write(socket, full_notice)
    :draining => _ = Net.write(socket, "The surgery is closing. Goodbye.\n")
    :too_long => _ = Net.write(socket, "That line is too long. Goodbye.\n")
    :idle | :stopped(_) | :closed | :aborted => {}
  }
}
