// Treatments that are finished, with or without an `out`.
import tasks
import server/scenarios { wait }
import ./helpers/players {
  ask, await_in, await_text, climb, join, receive, send, with_practice, with_roxana,
}

test "a filling is said to raise a tooth only if it did" with scenarios {
  with_practice(() => {
    climb("ann", "a")
    _ = send("ann", "numb red1b\nfill a2")
    for player in ["ann", "bob"] {
      heard = await_text(player, "55% on row a, 19% on row b, 27% on row c.")
      expect heard.contains("ann has filled a2. [patience")
    }

    _ = send("ann", "fill a3")
    for player in ["ann", "bob"] {
      heard = await_text(player, "57% on row a, 18% on row b, 25% on row c.")
      expect heard.contains("ann has filled a3, which now stands a notch taller.")
    }
  }, seed: 17)
}

test "free hands climb out at once, and nobody climbs out without asking" with scenarios {
  with_roxana(() => {
    climb("ann", "a")
    expect send("ann", "out") == "ann starts to climb out.\n"
    _ = await_in(2, "ann", "ann is outside")
    climb("ann", "a")
    _ = send("ann", "fill a4")
    _ = await_text("ann", "ann has filled a4")
    wait(5s)
    expect ask("bob", "look").contains("Team: ann in row a, bob outside.")
  })
}

test "`out` lets a player finish their filling, and then they climb out" with scenarios {
  with_roxana(() => {
    climb("ann", "a")
    _ = send("ann", "numb red1a\nfill a4")
    _ = receive("bob")
    wait(2600ms)
    expect send("ann", "out") == "ann will finish a4, and then climb out.\n"
    expect receive("bob") == "ann will finish a4, and then climb out.\n"
    expect send("bob", "look").contains("Team: ann finishing in row a, bob outside.")
    heard = await_in(5, "ann", "ann starts to climb out.")
    expect heard.starts_with("ann has filled a4") and not heard.contains("HOWLS")
    expect send("bob", "look").contains("Team: ann climbing out, bob outside.")
    expect await_in(2, "ann", "nothing hurts")
      == "ann is outside, dripping.\nWith red1a numb, it shrugs: nothing hurts.\n"
  })
}

test "repeating `out` while finishing changes nothing, and the team hears it once" with scenarios {
  with_roxana(() => {
    climb("ann", "b")
    reply = send("ann", "numb red1a\nfile b7\nout\nout\nclimb out")
    expect reply.count("You're already on your way") == 2
    var heard = await_in(4, "bob", "ann has filed") + receive("bob")
    heard += await_in(4, "bob", "ann is outside")
    expect heard.count("ann will finish b7") == 1 and not heard.contains("already")
    expect heard.count("ann has filed b7 down a notch.") == 1
  })
}

test "someone who is finishing has full hands, keeps the tooth, and can hurt it" with scenarios {
  with_roxana(() => {
    for player in ["bob", "ann"] { climb(player, "a") }
    _ = send("ann", "numb red1a\nfill a4")
    wait(3s)
    _ = send("ann", "out")
    expect ask("ann", "tap a3") == "Your hands are full. Wait a moment.\n"
    expect ask("bob", "fill a4") == "Someone is already working on that tooth.\n"
    _ = send("bob", "wake red1a")
    wait(3s)
    expect ask("bob", "look").contains("[patience 96]")
    expect await_text("bob", "It HOWLS").contains("a notch taller. [patience 84]")
    _ = await_text("bob", "ann is outside")
    expect send("bob", "look").contains("Team: ann outside, bob in row a.")
  })
}

test "when a team answers the warning together, those with time finish, and all escape"
    with scenarios {
  with_roxana(() => {
    join(["cat"])
    team: List<(Str, Str)> = [("ann", "c1"), ("bob", "a4"), ("cat", "a1")]
    for (player, tooth) in team { climb(player, tooth[..1]) }
    _ = await_text("ann", "!!")
    _ = tasks.map(team, ((player, tooth)) => send(player, "fill {tooth}"))
    join(["dan"])

    // Ann's `out` ends her treatment, so her `climb` is refused.
    _ = simulate(only: [], () => tasks.map(team, ((player, _)) => {
      send(player, if player == "ann" { "out\nclimb b" } else { "out" })
    }))

    heard = await_text("dan", "creak open")
    expect heard.contains("The jaws won't wait, so ann abandons c1.\nann starts to climb out.\n")
    expect heard.count("has filled a") == 2 and not heard.contains("has filled c1")
    expect heard.count("is outside, dripping") == 3 and not heard.contains("still inside")
  })
}

test "an `out` that overtakes a flood still finishes the tooth" with scenarios {
  with_roxana(() => {
    climb("ann", "a")
    expect send("ann", "fill a4\n{"say x\n".repeat(500)}climb b\nout")
      .contains("ann will finish a4")
    expect await_in(10, "bob", "ann is outside").count("ann has filled a4") == 1
  })
}

test "a `fill` that `out` overtakes is refused when its turn comes" with scenarios {
  with_roxana(() => {
    climb("ann", "a")
    sent_at = Clock.monotonic()
    var heard = send("ann", "{"say x\n".repeat(25)}fill a4\nout")
    expect heard.contains("ann starts to climb out.") and heard.count("ann says: x") < 25
    heard += await_text("ann", "ann is outside")
    expect (Clock.monotonic() - sent_at).ms().ceil_div(1000) == 2
    expect heard.contains("ann says: x\nYour hands are full. Wait a moment.\n")
    expect not heard.contains("starts to fill")
  })
}
