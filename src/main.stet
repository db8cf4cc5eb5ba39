// The Manticore's Dentist: a cooperative game that players reach with a line-by-line TCP client.
import cli
import net
import shared_state
import tasks
import server/listener
import ./hub { Shared }
import ./seats { Seats }
import ./talk

data Options is cli.Cli {
  listen: net.Address,  // where players connect
  seed: u64?,           // makes the first manticore the same on every run
}

// The exit code is 2 for a bad option, and 1 for any other failure.
fn main() {
  Options { listen: address, seed } = cli.read<Options>("manticore")
  with Shared = hub.new(seed else Random.bytes(8).load_le64(0)),
      Seats = seats.new(Clock.monotonic()) {
    has_listened = listener.serve(
      address.host,
      address.port,
      talk.options,
      port => Console.line("listening on {address.line_with_port(port)}"),
      connection => talk.handle_connection(edit connection),
      talk.send_goodbye,
      background: keep_time,
    )
    if not has_listened { tasks.quit(1) }
  }
}

// This never catches up after a stall, since that would cut a warning short.
fn keep_time() {
  while tasks.sleep(1s) is :woke {
    shared_state.change(Shared, (state, tx) => state.tick(edit tx))
  }
}
