// Handles one connection: it asks for a name, and then reads commands and sends the player's news.
import net
import shared_state
import tasks
import server/listener
import ./command { Command, max_name_size }
import ./hub { Shared }
import ./inbox { Inbox, pace }
import ./lines { LineSplitter, max_line_size }
import ./seats { Seat, Seats }
import ./surgery

const time_to_join = 1m
const full_notice = "The surgery is full. Try again later.\n"
const overflow_notice = "Slow down. Your lines are being dropped."
const time_between_overflow_notices = 5s

// Other tasks can run between reads, so small ones keep a flood from stalling the team.
const bytes_per_turn = 1024

pub const options: listener.Options = listener.Options {
  shutdown_timeout: 4s,
  files_per_connection: 0,
  memory_per_connection: 2 << 20,
}

// However the connection ends, its Player is dropped, which takes them off the team.
unique type Player { name: Text, seat: Seat } cleanup disconnect(name)

fn disconnect(name: Str) {
  shared_state.change(Shared, (state, tx) => state.disconnect(edit tx, name))
}

pub fn handle_connection(edit connection: listener.Connection) {
  // Nothing that a player sends makes the game's clock tick.
  claim surgery.Surgery.tick never called

  connection.send("THE MANTICORE'S DENTIST\nWhat's your name?\n")
  player = tasks.limit_waits(time_to_join, () => admit(edit connection))
    else return connection.send(full_notice)
  connection.idle_timeout = forever  // A player may only listen. TCP keepalive drops a dead one.
  connection.flush()

  // Each direction has its own task, so a player who is slow to read can still get `out`.
  socket = connection.socket
  _ = tasks.all(
    () => obey_lines(edit connection, player.name, player.seat),
    () => send_news(socket, player.name),
  )
}

// Sends what's put in the player's outbox, up to its last message.
fn send_news(socket: net.Conn, name: Str) {
  while hub.output_for(name).wait_until(forever, () => has_news(name)) {
    output = shared_state.change(Shared, (state, _) => state.take_output(name))
    (outcome, _) = net.write_counted(socket, output.text, options.write_timeout)
    if outcome is not :sent { fail listener.EndReason.aborted }
    if output.is_last { return }
  }
}

// Obeys the player's lines until they quit, run out of lines or are dropped.
fn obey_lines(edit connection: listener.Connection, name: Str, seat: Seat) {
  // It never writes, since that could wait for the player to read.
  claim listener.Connection.send never called

  var input = Input { splitter: LineSplitter(), inbox: Inbox(Seats.allowance(seat.number)) }
  while not is_going(name) {
    connection.mark_idle()
    if listener.is_draining() { fail listener.EndReason.draining }
    input.wait(edit connection, name)
    for order in input.inbox.take_due(Clock.monotonic()) { handle(name, order) }
    Seats.set_allowance(seat.number, input.inbox.allowance)
    if input.has_ended and input.inbox.is_empty() { handle(name, :quit) }
  }

  // They can't climb out any more, so they mustn't be left in the mouth.
  shared_state.change(Shared, (state, tx) => state.leave_team(edit tx, name))
}

// What a player has sent. It's read as soon as it arrives, so that nothing hides an `out`.
data Input {
  splitter: LineSplitter,
  inbox: Inbox,
  told_at: MonotonicTime? = none,  // When they were last told that lines were dropped.
  has_ended: Bool = false,         // A client that has finished sending may still be listening.
}

// Waits for input or the next command's turn, and reads whatever has arrived.
fn Input.wait(edit self, edit connection: listener.Connection, name: Str) {
  timeout = @inbox.time_until_next(Clock.monotonic())
  if @has_ended {
    _ = connection.wait_for(hub.output_for(name), timeout, () => is_going(name))
    return
  }

  _ = connection.wait_for_input_or(
    hub.output_for(name),
    timeout,
    () => is_going(name),
  ) catch :closed {
    @has_ended = true
  }

  if connection.buffered_size() == 0 { return }
  if not @accept(connection.read_some(bytes_per_turn)) { @tell_of_overflow(name) }
}

// Returns false if a line had to be dropped.
fn Input.accept(edit self, bytes: [u8]) -> Bool {
  var has_kept_all = true
  for byte in bytes {
    line = @splitter.push(byte) else continue
    order = command.interpret(line) else continue
    if not @inbox.add(order) { has_kept_all = false }
  }

  has_kept_all
}

fn Input.tell_of_overflow(edit self, name: Str) {
  now = Clock.monotonic()
  if @told_at is some(last) and now - last < time_between_overflow_notices { return }
  @told_at = now
  handle(name, :mistake(overflow_notice))
}

fn handle(name: Str, order: Command) {
  shared_state.change(Shared, (state, tx) => state.handle(edit tx, name, order))
}

fn is_going(name: Str) -> Bool { shared_state.read(Shared, state => state.is_going(name)) }

fn has_news(name: Str) -> Bool { shared_state.read(Shared, state => state.has_output(name)) }

// Reads names until one will do. Returns none if the team is full.
fn admit(edit connection: listener.Connection) -> Player? {
  loop {
    connection.mark_idle()
    name = command.parse_name(connection.read_line(max_line_size)) else {
      connection.send("A name is 1 to {max_name_size} letters, a to z. What's yours?\n")
      continue
    }

    seat = try Seats.take_free()
    wait_to_join(seat)
    shared_state.change(Shared, (state, tx) => state.join(edit tx, name)) catch hub.NameTaken(_) {
      connection.send("That name is taken. Try another.\n")
      continue
    }

    return Player { name, seat }
  }
}

// The whole team hears of a newcomer, so joining takes its turn as a line does.
fn wait_to_join(seat: Seat) {
  var allowance = Seats.allowance(seat.number)
  while allowance.try_take(pace, Clock.monotonic()) is :wait(delay) {
    if tasks.sleep(delay) is not :woke { fail listener.EndReason.aborted }
  }

  Seats.set_allowance(seat.number, allowance)
}

pub fn send_goodbye(socket: net.Conn, reason: listener.EndReason) {
  match reason {
    :full => _ = Net.write(socket, full_notice)
    :draining => _ = Net.write(socket, "The surgery is closing. Goodbye.\n")
    :too_long => _ = Net.write(socket, "That line is too long. Goodbye.\n")
    :idle | :stopped(_) | :closed | :aborted => {}
  }
}
