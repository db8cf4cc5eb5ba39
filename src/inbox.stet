// The commands that a player has sent, waiting for their turn. Once a `climb` has been taken, the
// next `out` overtakes the rest. Any other `out` waits like them.
import rate_limit { Bucket, BucketLimit }
import ./command { Command }

// Faster than anyone types, but too slow to bury a warning or overflow the others' outboxes.
pub const pace = BucketLimit { n: 5, per: 1s, burst: 20 }

// We have to keep reading in case an `out` comes, so beyond this we drop commands.
const max_waiting = 1000

pub type Inbox {
  waiting: List<Command> = [],
  pub readonly allowance: Bucket,

  // Whether a `climb` has been taken since the last `out`. If not, another `out` isn't
  // urgent, so it waits its turn, and can't be used to flood the team.
  may_be_inside: Bool = false,
}
  claim @waiting.size <= max_waiting

pub fn Inbox.new(allowance: Bucket) -> Inbox { Inbox { allowance } }

pub fn Inbox.is_empty(self) -> Bool { @waiting.is_empty() }

fn is_out(order: Command) -> Bool { order is :act(:climb_out) }

fn is_climb(order: Command) -> Bool { order is :act(:climb(_)) }

// Whether an `out` that comes after this would undo it.
fn is_undone_by_out(order: Command) -> Bool { order is :act(:climb(_) | :mind(_)) }

// Returns false if a command had to be dropped.
pub fn Inbox.add(edit self, take order: Command) -> Bool {
  claim result == (old @waiting.size < max_waiting)
  claim if result { @waiting == old @waiting + [order] }

  // There's always room for `out`, and no flood pushes it out again.
  claim if order == :act(:climb_out) { @waiting.last() == order }
  claim if (old @waiting).has(:act(:climb_out)) { @waiting.has(:act(:climb_out)) }
  claim @may_be_inside == old @may_be_inside

  has_room = @waiting.size < max_waiting
  if has_room { @waiting.push(order) } else if is_out(order) { @waiting[max_waiting - 1] = order }

  has_room
}

spec fn Inbox.wants_out(self) -> Bool { @may_be_inside and @waiting.has(:act(:climb_out)) }

spec fn ends_inside(starts_inside: Bool, orders: [Command]) -> Bool {
  match orders.last() {
    none => starts_inside
    some(:act(:climb(_))) => true
    some(:act(:climb_out)) => false
    else => ends_inside(starts_inside, orders[..orders.size - 1])
  }
}

// Returns the commands to obey now.
pub fn Inbox.take_due(edit self, now: MonotonicTime) -> List<Command> {
  // Whatever is ahead of it, the `out` of someone who may be inside is due at once.
  claim not @wants_out()
  claim if (old self).wants_out() { result.has(:act(:climb_out)) }

  // They count as inside from any climb until an `out`.
  claim @may_be_inside == ends_inside(old @may_be_inside, result)

  var due = List<Command>()
  while @take_next(now) is some(order) {
    invariant if (old self).wants_out() { due.has(:act(:climb_out)) or @wants_out() }

    due.push(order)
  }

  due
}

fn Inbox.take_next(edit self, now: MonotonicTime) -> Command? {
  if @waiting.is_empty() { return none }
  if @allowance.try_take(pace, now) is :wait(_) { return @take_urgent_out() }
  order = @waiting.remove(0)
  if is_climb(order) or is_out(order) { @may_be_inside = is_climb(order) }
  order
}

fn Inbox.find_urgent_out(self) -> Size? {
  if @may_be_inside { @waiting.find_where(order => is_out(order)) } else { none }
}

// This drops each `climb` or `mind` that the `out` overtakes, since it would send the player back.
fn Inbox.take_urgent_out(edit self) -> Command? {
  at = try @find_urgent_out()
  @waiting = @waiting[..at].filter(order => not is_undone_by_out(order)) + copy @waiting[at + 1..]
  @may_be_inside = false
  :act(:climb_out)
}

// Returns how long it will be until a command is due, if no more are added.
pub fn Inbox.time_until_next(self, now: MonotonicTime) -> Duration {
  claim if @wants_out() { result == 0s }

  if @waiting.is_empty() { return forever }
  if @find_urgent_out() is not none or @allowance.remaining(pace, now) > 0 { return 0s }
  @allowance.time_until_refill(pace, now)
}
