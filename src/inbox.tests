const out = Command.act(:climb_out)
const climb = Command.act(:climb(:c))
const mind = Command.act(:mind(1))

fn chat(lines: Size) -> List<Command> { List.filled_by(lines, number => Command.say("{number}")) }

// Pastes these all at once, and returns each command that's obeyed, with how long it waited.
fn paste(orders: [Command]) -> List<(Command, Duration)> {
  start = Clock.monotonic()
  var inbox = Inbox(Bucket.full(pace, start)), now = start, obeyed = List<(Command, Duration)>()
  for order in orders { _ = inbox.add(order) }
  while not inbox.is_empty() {
    now += inbox.time_until_next(now)
    due = inbox.take_due(now)
    expect not due.is_empty()
    obeyed += due.map(order => (order, now - start))
  }

  obeyed
}

test "after a burst of 20, commands are taken in order at 5 a second" {
  obeyed = paste(chat(30))
  expect obeyed.map(turn => turn.0) == chat(30)
  expect obeyed[19].1 == 0s and obeyed[20].1 == 200ms and obeyed[29].1 == 2s
}

test "`out` overtakes talk without losing any, and drops only the climbs before it" {
  later_climb = Command.act(:climb(:a))
  obeyed = paste([climb] + chat(60) + [climb, out, later_climb])
  expect obeyed[20] == (out, 0s)
  expect obeyed.map(turn => turn.0).filter(order => order != out)
    == [climb] + chat(60) + [later_climb]
}

test "a `mind` that `out` overtakes doesn't leave the player minding" {
  expect paste([climb] + chat(60) + [mind, out]).map(turn => turn.0).filter(order => order != out)
    == [climb] + chat(60)
}

test "a full inbox still takes `out`" {
  obeyed = paste([climb] + chat(1500) + [out] + chat(5))
  expect obeyed.size == 1000 and obeyed[20] == (out, 0s)
}

test "repeating `out` doesn't get around the pace" {
  expect paste([climb] + List.filled(100, out)).count(turn => turn.1 == 0s) == 20
}

type Typed = climb_in | climb_out | mind | chatter

test "overtaking never changes where a player ends up, or what they say" (lines: List<Typed>) {
  typed = chat(18) + lines.map(line => match line {
    :climb_in => climb
    :climb_out => out
    :mind => mind
    :chatter => Command.say("x")
  })

  obeyed = paste(typed).map(turn => turn.0)
  expect obeyed.last_where(order => order is :act(_)) == typed.last_where(order => order is :act(_))
  expect obeyed.filter(order => order is :say(_)) == typed.filter(order => order is :say(_))
}
