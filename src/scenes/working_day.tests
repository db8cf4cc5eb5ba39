// Opening a day, and closing time.
import tasks
import server/scenarios { wait }
import /src/main { with_server }
import ./helpers/ledger { entry, wait_for_second }
import ./helpers/players { await_text, climb, drop_in, join, receive, send, with_team }

test "a day has to be opened, once, and then everyone has its ledger" with scenarios {
  with_team(() => {
    expect send("ann", "look").contains("The chair is empty. Type `open`")
    expect send("ann", "help").contains("Type `open` to start a working day")
    expect send("ann", "day").starts_with("No day has been opened")
    for line in ["close", "mind 1", "next 2"] {
      expect send("ann", line).starts_with("No day is running.")
    }

    opening = send("ann", "open")
    ledger = send("ann", "day")
    expect receive("bob") == opening
      and opening.contains("--- Day 1: 900 seconds left, takings 0 gold ---")
    expect opening.count("waiting, patience 100\n") == 4
      and opening.lines()[2..] == ledger.lines()[1..]
    for at, fee in [20, 30, 40, 60] { expect entry(at + 1).contains("fee {fee} ") }
    expect send("ann", "open") == "A day is already running. See `day`.\n"
    expect send("ann", "next 5").starts_with("The manticores are numbered 1 to 4.")
    expect send("ann", "chart 1") == "That manticore hasn't left a chart.\n"
    expect send("ann", "nerves") == "The chair is empty. Type `next` to call in a manticore.\n"
  })
}

test "practice keeps a day from opening, pays nothing, and doesn't come back" with scenarios {
  with_server(() => {
    join(["ann"])
    arrival = send("ann", "next")
    expect arrival.starts_with("Roxana the Peevish pads in") and arrival.contains("a stab at a1")
    expect send("ann", "open") == "A day can't open until the chair is empty.\n"
    _ = send("ann", "dismiss")
    expect await_text("ann", "The chart of Roxana")
      .ends_with("0 wrong guesses.\n0 manticores cured so far. Type `next` when you're ready.\n")
    expect send("ann", "open").count(" new ") == 4
  }, seed: 7)
}

test "of those who open, call and close at once, one does each" with scenarios {
  with_server(() => {
    team: List<Str> = ["ann", "bob", "cat"]
    join(team + ["dan"])
    simulate(only: [], () => {
      for line in ["open", "next", "close"] { _ = tasks.map(team, player => send(player, line)) }
    })

    heard = await_text("dan", "The day is over.")
    for news in ["opens up", "pads in", "calls closing time"] { expect heard.count(news) == 1 }
    expect heard.count("went home") == 3
  })
}

test "a day runs on with nobody there, and its ledger then stays as it ended" with scenarios {
  with_server(() => {
    drop_in("eve", "open\n")
    wait(1000s, jumps: 1000)  // Longer jumps would be stalls, which the game never makes up.
    join(["ann"])
    ledger = send("ann", "day")
    expect ledger.contains("Day 1: 100 seconds left") and ledger.count("walked out") == 4
    _ = send("ann", "next\ndismiss")
    _ = await_text("ann", "has left")
    expect send("ann", "day") == ledger
  })
}

test "closing time gives the whole warning, and then the chart, the bill and the ledger"
    with scenarios {
  with_team(() => {
    _ = send("bob", "open\nmind 4")
    wait_for_second(880)
    _ = send("ann", "next")
    climb("ann", "c")
    expect await_text("ann", "!!") == """
      It's closing time. Any still waiting go home.
      !! It's getting up to leave! The jaws close in 12 seconds. Everyone `out`!

      """
    wait(6s)
    _ = send("ann", "out")
    expect send("ann", "open") == "A day is already running. See `day`.\n"
    heard = await_text("ann", "The day is over.")
    expect heard.contains("ann is outside") and not heard.contains("still inside")
    order =
      ["--- The chart of", "The bill:", "--- Day 1:"].filter_map(part => heard.find_bytes(part))
    expect order.size == 3 and order.is_sorted()
  })
}

test "with nobody there, closing time still ends the visit, and it comes back" with scenarios {
  with_team(() => {
    _ = send("ann", "open")
    _ = send("bob", "mind 1")
    wait_for_second(885)
    _ = send("ann", "next 1\nquit")
    _ = send("bob", "quit")
    wait(40s)
    expect send("cat", "cat").contains("The chair is empty.")
    ledger = send("cat", "day").lines()
    expect ledger[0] == "--- Day 1: 0 seconds left, takings 0 gold ---"
    expect ledger[1].ends_with("left still in pain, paid 0")
    expect ledger[2..5].all(line => line.ends_with("walked out, paid 0"))
    expect send("cat", "chart 1").starts_with("--- The chart of Roxana")
    booking = send("cat", "open").lines()[2]
    expect booking.starts_with("1  Roxana") and booking.contains("fee 10  return visit")
  }, seed: 7)
}
