// The state that all connections share. Each player has an outbox, which only their own connection
// empties, so a slow player never delays the others.
import shared_state { SharedState, Table, Tx, Visitor }
import tasks

const max_players = 100
const output_added = tasks.Notify.new()

// A player who falls further behind than this is disconnected. It has to hold the longest line from
// every player, since they may all speak before a connection gets its turn to send.
const max_outbox_size = 256 << 10

// What a player has yet to be sent. If `is_last` is set, their connection ends after that.
pub data Outbox { text: Text = "", is_last: Bool = false }

pub type JoinRefusal = name_taken | full

pub shared port Shared = SharedState<Hub>

pub type Hub { outboxes: Table<Text, Outbox> = Table() }

fn Hub.visit_tables(edit self, edit visitor: Visitor) { @outboxes.visit(edit visitor) }

pub fn new() -> SharedState<Hub> { shared_state.new(Hub {}, Hub.visit_tables) }

pub fn Hub.join(edit self, edit tx: Tx, name: Str) {
  if @outboxes.has(name) { fail JoinRefusal.name_taken }
  if @outboxes.size() >= max_players { fail JoinRefusal.full }
  @outboxes.put(name, Outbox {})
  @tell_everyone(edit tx, "{name} joins the team.")
}

pub fn Hub.leave(edit self, edit tx: Tx, name: Str) {
  @outboxes.remove(name)
  @tell_everyone(edit tx, "{name} has gone home.")
}

pub fn Hub.say(edit self, edit tx: Tx, name: Str, message: Str) {
  @tell_everyone(edit tx, "{name} says: {message}")
}

pub fn Hub.tell(edit self, edit tx: Tx, name: Str, message: Str) {
  edit outbox = @outboxes.at_to_edit(name)
  if outbox.is_last { return }
  outbox.is_last = outbox.text.size + message.size > max_outbox_size
  outbox.text.add(if outbox.is_last { "You fell too far behind.\n" } else { "{message}\n" })
  tx.wake_all(output_for(name))
}

fn Hub.tell_everyone(edit self, edit tx: Tx, message: Str) {
  for name in @outboxes.keys() { @tell(edit tx, name, message) }
}

// Woken whenever this player's outbox grows.
pub fn output_for(name: Str) -> tasks.Notify { output_added.derive_from_text(name) }

pub fn Hub.has_output(self, name: Str) -> Bool { @outboxes.at(name).text != "" }

pub fn Hub.take_outbox(edit self, name: Str) -> Outbox {
  replace(edit @outboxes.at_to_edit(name), Outbox {})
}
