// Treatments that are abandoned, and what the team is told of them.
import server/scenarios { wait }
import ./helpers/ledger { wait_for_second }
import ./helpers/players { ask, await_in, await_text, climb, receive, send, with_roxana, with_team }

// Bob has to be outside, to see the swallow coming.
fn await_last_second_before_warning() {
  _ = await_text("bob", "Its throat bobs.")
  wait(11s)
}

test "a climb to a row abandons the tooth, and cancels the `out`" with scenarios {
  row = each("a", "b")
  with_roxana(() => {
    climb("ann", "a")
    expect send("ann", "help").contains("abandons a wrong tooth")
    _ = send("ann", "fill a2\nout")
    climb("ann", row)
    wait(15s)
    view = ask("bob", "look")
    expect view.contains("ann in row {row}") and not view.contains("a2+")
    _ = send("bob", "dismiss")
    _ = await_text("bob", "You found 0 of 2 troubles, with 0 wrong guesses.")
  })
}

test "during a warning, a climb to any row abandons the tooth and leads out" with scenarios {
  row = each("a", "c")
  lines = each("fill a2", "fill a2\nout")
  with_roxana(() => {
    climb("ann", "a")
    await_last_second_before_warning()
    _ = send("ann", lines)
    _ = await_in(1, "bob", "!!")
    reply = ask("ann", "climb {row}")
    expect reply == "ann abandons a2.\nann starts to climb out.\n" and receive("bob") == reply
    expect await_in(2, "bob", "ann is outside") == "ann is outside, dripping.\n"
    heard = send("bob", "dismiss") + await_text("bob", "cured so far")
    expect not heard.contains("HOWLS") and not heard.contains("a2")
    expect heard.contains("You found 0 of 2 troubles, with 0 wrong guesses.")
  })
}

test "the team is told once of a tooth that's left by climbing or quitting" with scenarios {
  (line, news) = each(
    ("climb b", "ann starts to climb to row b.\nann is in row b, beside most of a helmet."),
    ("quit", "ann has gone home."),
  )
  with_roxana(() => {
    climb("ann", "a")
    _ = send("ann", "fill a2")
    _ = receive("bob")
    _ = send("ann", line)
    wait(10s)
    expect receive("bob") == "ann abandons a2.\n{news}\n"
  })
}

test "a manticore that gets up ends the treatment, and whoever typed `out` climbs" with scenarios {
  with_roxana(() => {
    climb("ann", "a")
    _ = send("ann", "fill a4\nout")
    wait(2s)
    _ = send("bob", "dismiss")
    _ = await_in(1, "bob", "ann starts to climb out.")
    heard = await_text("bob", "cured so far")
    expect heard.contains("ann is outside") and not heard.contains("still inside")
    expect heard.contains("a4     (missed)    cavity     a1       still hurts")
  })
}

test "once the manticore has got up, a second `out` starts the climb at once" with scenarios {
  with_roxana(() => {
    climb("ann", "a")
    _ = send("ann", "fill a4\nout")
    wait(2s)
    _ = send("bob", "dismiss")
    news = "ann abandons a4.\nann starts to climb out.\n"
    expect send("ann", "out") == "bob unties the bib. That's all for today.\n{news}"
    expect receive("bob") == news
    for player in ["ann", "bob"] {
      heard = await_text(player, "has left")
      expect not heard.contains("abandons") and not heard.contains("starts to climb")
    }
  })
}

test "a tooth that the jaws won't wait for gets no second message" with scenarios {
  with_roxana(() => {
    climb("ann", "c")
    await_last_second_before_warning()
    _ = send("ann", "fill c1")
    _ = receive("bob")
    news = "The jaws won't wait, so ann abandons c1.\nann starts to climb out.\n"
    expect send("ann", "out") == news
    heard = await_in(1, "bob", "!!") + await_text("bob", "creak open")
    expect heard.starts_with(news) and heard.count("c1") == 1
  })
}

test "the team is told once of a treatment that the jaws shut on" with scenarios {
  with_roxana(() => {
    climb("ann", "a")
    _ = await_text("ann", "!!")
    wait(9s)
    _ = send("ann", "fill a2")
    heard = await_in(3, "bob", "ann was still inside")
    expect heard.count("ann abandons a2.") == 1
    expect not await_text("bob", "creak open").contains("a2")
  })
}

test "at closing time, everyone is told once of each treatment that's lost" with scenarios {
  is_by_the_clock = each(false, true)
  with_team(() => {
    _ = send("bob", "open")
    if is_by_the_clock {
      _ = send("bob", "mind 1")
      wait_for_second(894)
    }

    _ = send("ann", "next")
    for player in ["ann", "bob"] { climb(player, "a") }
    _ = send("ann", "fill a4\nout")
    _ = send("bob", "fill a2")
    if is_by_the_clock {
      _ = await_in(2, "bob", "It's closing time.")
      expect receive("ann").contains("It's closing time.")
    } else {
      wait(2s)
      _ = send("bob", "close")
    }

    news = "ann abandons a4.\nann starts to climb out.\nbob abandons a2.\n"
    for heard in [await_in(1, "bob", news), receive("ann")] {
      expect heard.contains(news) and heard.count("abandons") == 2
    }

    var later = await_text("bob", "ann is outside") + send("bob", "look")
    expect later.contains("Team: ann outside, bob in row a.")
    for player in ["ann", "bob"] { later += await_text(player, "has left") }
    expect not later.contains("abandons")
  }, seed: 7)
}
