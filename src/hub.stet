// The state that all connections share. Each player has an outbox, which only their own connection
// empties, so a slow player never delays the others.
import shared_state { Queue, SharedState, Table, Tx, Visitor }
import tasks
import ./command { Command }
import ./event { Event, Refusal }
import ./narration { narrate }
import ./surgery { Surgery }
import ./views

const help: Str = embed "help.txt"
const output_added = tasks.Notify.new()

// A player who falls further behind than this is disconnected. It has to hold a whole burst of the
// longest lines from every player, since they may all speak before a connection gets to send.
const max_outbox_size = 1 << 20

// What a player has yet to be sent. If `is_last` is set, their connection ends after that.
data Outbox { messages: Queue<Text> = Queue(), size: Int = 0, is_last: Bool = false }

fn Outbox.visit_tables(edit self, edit visitor: Visitor) { @messages.visit(edit visitor) }

pub data Output { text: Text, is_last: Bool }

pub data NameTaken {}

pub shared port Shared = SharedState<Hub>

pub type Hub { surgery: Surgery, outboxes: Table<Text, Outbox> = Table() }

fn Hub.visit_tables(edit self, edit visitor: Visitor) {
  @outboxes.visit_with_rows(edit visitor, Outbox.visit_tables)
}

pub fn new(seed: u64) -> SharedState<Hub> {
  shared_state.new(Hub { surgery: Surgery(seed) }, Hub.visit_tables)
}

pub fn Hub.join(edit self, edit tx: Tx, name: Str) {
  if @outboxes.has(name) { fail NameTaken {} }
  @outboxes.put(name, Outbox {})
  @announce(edit tx, @surgery.join(name))
}

// Their outbox stays, and keeps their name taken, since its last messages may be slow to send.
pub fn Hub.leave_team(edit self, edit tx: Tx, name: Str) {
  if @surgery.team.any(dentist => dentist.name == name) { @announce(edit tx, @surgery.leave(name)) }
}

pub fn Hub.disconnect(edit self, edit tx: Tx, name: Str) {
  @leave_team(edit tx, name)
  @outboxes.remove(name)
}

pub fn Hub.tick(edit self, edit tx: Tx) {
  claim Surgery.tick.calls.size == 1

  @announce(edit tx, @surgery.tick())
}

// Whether they've quit, or are being dropped.
pub fn Hub.is_going(self, name: Str) -> Bool { @outboxes.at(name).is_last }

// Does what a player typed, or tells them why not.
pub fn Hub.handle(edit self, edit tx: Tx, name: Str, order: Command) {
  // A command does at most one thing in the game: what was asked, as the player who asked.
  claim before Surgery.act(_, who, action) { who == name and order == :act(action) }
  claim Surgery.act.calls.size <= 1
  claim if order is not :act(_) { @surgery == old @surgery }

  if @is_going(name) { return }
  @obey(edit tx, name, order) catch refusal { @tell(edit tx, name, refusal.advice) }
}

fn Hub.obey(edit self, edit tx: Tx, name: Str, order: Command) {
  match order {
    :act(action) => @announce(edit tx, @surgery.act(name, action))
    :say(message) => @announce(edit tx, [:said(name, message)])
    :look => @tell(edit tx, name, views.look(@surgery, @surgery.dentist(name)))
    :nerves => {
      visit = @surgery.visit else fail @surgery.empty_chair()
      @tell(edit tx, name, views.nerves(visit.mouth))
    }
    :chart => {
      departed = @surgery.last_visit else fail Refusal.no_chart
      @tell(edit tx, name, views.final_chart(departed))
    }
    :chart_of(number) => {
      today = @surgery.day else fail Refusal.never_opened
      departed = today.booking(number).latest_visit() else fail Refusal.not_charted
      @tell(edit tx, name, views.final_chart(departed))
    }
    :ledger => @tell(edit tx, name, views.ledger(@surgery))
    :help => @tell(edit tx, name, help.trim_end())
    :mistake(advice) => @tell(edit tx, name, advice)
    :quit => {
      @tell(edit tx, name, "Goodbye.")
      @outboxes.at_to_edit(name).is_last = true
    }
  }
}

// Sends a message to one player, unless they're going.
pub fn Hub.tell(edit self, edit tx: Tx, name: Str, message: Str) {
  edit outbox = @outboxes.at_to_edit(name)
  if outbox.is_last { return }
  outbox.size += message.size
  outbox.is_last = outbox.size > max_outbox_size
  outbox.messages.push_back(if outbox.is_last { "You fell too far behind." } else { message })
  tx.wake_all(output_for(name))
}

fn Hub.announce(edit self, edit tx: Tx, events: [Event]) {
  for listener in copy @surgery.team {
    for event in events {
      if narrate(event, @surgery, listener) is some(news) { @tell(edit tx, listener.name, news) }
    }
  }
}

// Woken whenever this player's outbox grows.
pub fn output_for(name: Str) -> tasks.Notify { output_added.derive_from_text(name) }

pub fn Hub.has_output(self, name: Str) -> Bool { not @outboxes.at(name).messages.is_empty() }

pub fn Hub.take_output(edit self, name: Str) -> Output {
  edit outbox = @outboxes.at_to_edit(name)
  var text = ""
  while outbox.messages.pop_front() is some(message) { text.add("{message}\n") }
  outbox.size = 0
  Output { text, is_last: outbox.is_last }
}
