// The warning before a swallow, and getting out in time.
import tasks
import server/scenarios { wait, write_bytes }
import /src/main { with_server }
import ./helpers/players {
  ask, await_in, await_text, climb, join, receive, send, with_practice, with_roxana, with_team,
}

test "only those outside see a swallow coming, but everyone is warned" with scenarios {
  with_server(() => {
    join(["ann", "bob", "cat"])
    expect send("ann", "next").contains("opens wide")
    climb("ann", "c")
    climb("cat", "a")
    expect send("bob", "look").contains("Team: ann in row c, bob outside, cat in row a.\nIt points")
    expect not ask("ann", "look").contains("It points")

    _ = await_text("bob", "Its throat bobs.")
    expect await_text("ann", "!!")
      == "!! The tongue heaves! The jaws close in 12 seconds. Everyone `out`!\n"
    wait(6s)
    _ = send("ann", "out")
    heard = await_text("ann", "The jaws creak open")
    expect heard.contains("cat was still inside") and not heard.contains("ann was still inside")
  })
}

test "`look` counts the warning down, even for someone who joins partway through" with scenarios {
  with_practice(() => {
    climb("ann", "c")
    _ = await_text("ann", "!!")
    wait(5s)
    expect send("ann", "look").ends_with("!! The jaws close in 7 seconds.\n")
    expect send("cat", "cat").ends_with("!! The jaws close in 7 seconds.\n")
    _ = await_text("ann", "SNAP")
    expect send("ann", "look").ends_with("The jaws are shut. Give it a moment.\n")
  })
}

test "a whole team can climb out at once" with scenarios {
  with_server(() => {
    team: List<Str> = ["ann", "bob", "cat"]
    join(team)
    _ = send("ann", "next")
    for player in team { climb(player, "c") }
    _ = send("ann", "dismiss")
    _ = await_text("bob", "!! It's getting up to leave!")
    _ = simulate(only: [], () => tasks.map(team, player => send(player, "out")))
    heard = await_text("bob", "SNAP")
    expect heard.count("is outside, dripping") == 3 and not heard.contains("still inside")
  })
}

test "during a warning, someone with free hands can't climb to a row" with scenarios {
  with_roxana(() => {
    climb("ann", "a")
    _ = await_text("ann", "!!")
    expect send("ann", "climb b").starts_with("Not now: the jaws are closing")
    wait(3s)
    expect ask("bob", "look").contains("Team: ann in row a, bob outside.")
  })
}

test "a server that stalls doesn't take the time out of a warning" with scenarios {
  with_server(() => {
    join(["ann"])
    _ = send("ann", "next")
    climb("ann", "c")
    _ = await_text("ann", "!!")
    scenarios.main_host().pause(30s)
    wait(31s)
    _ = send("ann", "out")
    heard = await_text("ann", "SNAP")
    expect heard.contains("ann is outside") and not heard.contains("still inside")
  })
}

test "a colleague's countdown holds, even if the manticore is dismissed" with scenarios {
  lines = each("warn\ndismiss", "dismiss\nwarn")
  with_practice(() => {
    climb("ann", "c")
    _ = await_text("bob", "Its throat bobs.")
    _ = send("bob", lines)
    expect receive("ann").contains("The jaws close in 24 seconds.")
    wait(16s)
    heard = send("ann", "out")
    expect not heard.contains("still inside")
    expect not await_text("ann", "has left").contains("still inside")
  })
}

test "one that's dismissed while its jaws are shut leaves with that swallow" with scenarios {
  with_team(() => {
    _ = send("ann", "open\nnext")
    _ = await_text("bob", "SNAP")
    _ = send("bob", "dismiss")
    var heard = await_in(1, "bob", "Roxana the Peevish has left.")
    expect heard.contains("--- The chart of Roxana") and heard.contains("It pays 0 gold")
    wait(20s)
    heard += receive("bob")
    for sign in ["!!", "SNAP", "creak open"] { expect not heard.contains(sign) }
  }, seed: 7)
}

test "an unfinished line, however long, doesn't delay the warning" with scenarios {
  size = each(3, 400, 504, 100_000)
  with_practice(() => {
    climb("ann", "c")
    _ = write_bytes("ann", "x".repeat(size), 200ms)
    _ = send("bob", "dismiss")
    wait(1s)
    expect receive("ann").ends_with("The jaws close in 12 seconds. Everyone `out`!\n")
    advice = if size > 400 { "That line is too long." } else { "That isn't a command. Try `help`." }
    expect send("ann", "\nout") == "{advice}\nann starts to climb out.\n"
    expect not await_text("ann", "SNAP").contains("still inside")
  })
}

test "no amount of pasted talk holds up `out`" with scenarios {
  pasted = each(60, 3000)
  with_practice(() => {
    climb("ann", "c")
    _ = send("bob", "dismiss")
    _ = await_text("ann", "!!")
    wait(5s)
    reply = send("ann", "say x\n".repeat(pasted) + "out")
    expect reply.contains("ann starts to climb out.")
    expect reply.count("Slow down.") == if pasted == 60 { 0 } else { 1 }
    heard = await_text("ann", "SNAP")
    expect heard.contains("ann is outside") and not heard.contains("still inside")
  })
}

test "a player whose lines are waiting hears the warning, and can answer it" with scenarios {
  with_practice(() => {
    climb("ann", "c")
    _ = send("ann", "say x\n".repeat(500))
    _ = send("bob", "dismiss")
    wait(1s)
    expect receive("ann").contains("!!")
    expect send("ann", "CLIMB  Out\r").contains("ann starts to climb out.")
    expect not await_text("ann", "SNAP").contains("still inside")
  })
}
