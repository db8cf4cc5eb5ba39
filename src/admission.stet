// Gives a newcomer a name and a seat on the team, for as long as their connection lasts.
import shared_state
import tasks
import server/listener
import ./command { max_name_size }
import ./hub { Shared }
import ./inbox { pace }
import ./lines { max_line_size }
import ./seats { Seat, Seats }

// However the connection ends, its Player is dropped, which takes them off the team.
pub unique type Player { pub readonly name: Text, pub readonly seat: Seat } cleanup disconnect(name)

fn disconnect(name: Str) {
  shared_state.change(Shared, (state, tx) => state.disconnect(edit tx, name))
}

// Reads names until one will do. Returns none if the team is full.
pub fn admit(edit connection: listener.Connection) -> Player? {
  loop {
    connection.mark_idle()
    name = command.parse_name(connection.read_line(max_line_size)) else {
      connection.send("A name is 1 to {max_name_size} letters, a to z. What's yours?\n")
      continue
    }

    seat = try Seats.take_free()
    wait_to_join(seat)
    shared_state.change(Shared, (state, tx) => state.join(edit tx, name)) catch hub.NameTaken(_) {
      connection.send("That name is taken. Try another.\n")
      continue
    }

    return Player { name, seat }
  }
}

// The whole team hears of a newcomer, so joining takes its turn as a line does.
fn wait_to_join(seat: Seat) {
  var allowance = Seats.allowance(seat.number)
  while allowance.try_take(pace, Clock.monotonic()) is :wait(delay) {
    if tasks.sleep(delay) is not :woke { fail listener.EndReason.aborted }
  }

  Seats.set_allowance(seat.number, allowance)
}
