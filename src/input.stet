// Reads what a player sends once they've joined, and passes each command to the game in its turn.
import shared_state
import server/listener
import ./command { Command }
import ./hub { Shared }
import ./inbox { Inbox }
import ./lines { LineSplitter }
import ./seats { Seat, Seats }

const overflow_notice = "Slow down. Your lines are being dropped."
const time_between_overflow_notices = 5s

// Other tasks can run between reads, so small ones keep a flood from stalling the team.
const bytes_per_turn = 1024

// What a player has sent. It's read as soon as it arrives, so that nothing hides an `out`.
data Input {
  splitter: LineSplitter,
  inbox: Inbox,
  told_at: MonotonicTime? = none,  // When they were last told that lines were dropped.
  has_ended: Bool = false,         // A client that has finished sending may still be listening.
}

// Obeys the player's lines until they quit, run out of lines or are dropped.
pub fn obey_lines(edit connection: listener.Connection, name: Str, seat: Seat) {
  // It never writes, since that could wait for the player to read.
  claim listener.Connection.send never called

  var input = Input { splitter: LineSplitter(), inbox: Inbox(Seats.allowance(seat.number)) }
  while not is_going(name) {
    connection.mark_idle()
    if listener.is_draining() { fail listener.EndReason.draining }
    input.wait(edit connection, name)
    for order in input.inbox.take_due(Clock.monotonic()) { handle(name, order) }
    Seats.set_allowance(seat.number, input.inbox.allowance)
    if input.has_ended and input.inbox.is_empty() { handle(name, :quit) }
  }

  // They can't climb out any more, so they mustn't be left in the mouth.
  shared_state.change(Shared, (state, tx) => state.leave_team(edit tx, name))
}

// Waits for input or the next command's turn, and reads whatever has arrived.
fn Input.wait(edit self, edit connection: listener.Connection, name: Str) {
  timeout = @inbox.time_until_next(Clock.monotonic())
  if @has_ended {
    _ = connection.wait_for(hub.output_for(name), timeout, () => is_going(name))
    return
  }

  _ = connection.wait_for_input_or(
    hub.output_for(name),
    timeout,
    () => is_going(name),
  ) catch :closed {
    @has_ended = true
  }

  if connection.buffered_size() == 0 { return }
  if not @accept(connection.read_some(bytes_per_turn)) { @tell_of_overflow(name) }
}

// Returns false if a line had to be dropped.
fn Input.accept(edit self, bytes: [u8]) -> Bool {
  var has_kept_all = true
  for byte in bytes {
    line = @splitter.push(byte) else continue
    order = command.interpret(line) else continue
    if not @inbox.add(order) { has_kept_all = false }
  }

  has_kept_all
}

fn Input.tell_of_overflow(edit self, name: Str) {
  now = Clock.monotonic()
  if @told_at is some(last) and now - last < time_between_overflow_notices { return }
  @told_at = now
  shared_state.change(Shared, (state, tx) => state.tell(edit tx, name, overflow_notice))
}

fn handle(name: Str, order: Command) {
  shared_state.change(Shared, (state, tx) => state.handle(edit tx, name, order))
}

fn is_going(name: Str) -> Bool { shared_state.read(Shared, state => state.is_going(name)) }
