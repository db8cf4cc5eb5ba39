// Minding a manticore in the waiting room.
import server/scenarios
import /src/main { with_server }
import /src/tooth { tooth_name }
import ./helpers/ledger { booked_mouth, entry, seconds_into_day, wait_for_second }
import ./helpers/players { ask, await_text, climb, join, receive, send, with_team }

test "a minder keeps one manticore patient, and sees no pains until they stop" with scenarios {
  with_team(() => {
    _ = send("ann", "open")
    _ = send("bob", "mind 4")
    wait_for_second(80)
    expect ask("ann", "day").count("waiting, patience 90\n") == 3
    expect entry(4).ends_with("waiting, patience 100, minded by bob")

    arrival = send("ann", "next 3")
    expect arrival.contains("[patience 90]") and arrival.contains("bob minding number 4")
    expect arrival.count("a stab at") == 2 and arrival.count("a throb at") == 1
    expect not send("bob", "look").contains("It points")
    expect send("bob", "sing").starts_with("You can't do that from the waiting room.")
    expect send("bob", "out").lines()
      == ["bob stops minding number 4."] + arrival.lines().last_items(1)
    wait_for_second(87)
    expect entry(4).ends_with("waiting, patience 100")
    wait_for_second(88)
    expect entry(4).ends_with("waiting, patience 99")
  })
}

test "a minder is told just what someone inside is told" with scenarios {
  with_team(() => {
    _ = send("bob", "open\nnext\nmind 2")
    tooth = tooth_name(booked_mouth(1).troubles()[0].tooth)
    climb("ann", tooth[..1])
    _ = receive("bob")
    inside = send("ann", "tap {tooth}\nnumb red\nwake red\nfile {tooth}") + await_text("ann", "!!")
    expect inside.contains("flinches") and inside.contains("Did that help?")
    expect receive("bob") == inside and send("bob", "look") == send("ann", "look")
    expect not await_text("bob", "creak open").contains("It points")
  })
}

test "a minder who is left free outside is shown the signs, once" with scenarios {
  (line, showings) = each(("next 2", 1), ("close", 1), ("climb a", 0), ("mind 3", 0))
  with_server(() => {
    join(["bob"])
    _ = send("bob", "open\nmind 2")
    if line != "next 2" { _ = send("bob", "next") }
    expect send("bob", line).count("It points") == showings
    expect not send("bob", "look").contains("minding number 2")
  })
}

test "minders whose manticore is called see its signs once, as it arrives" with scenarios {
  with_team(() => {
    _ = send("ann", "open\nmind 2")
    _ = send("bob", "mind 2")
    expect entry(2).ends_with("minded by ann, bob")
    for heard in [send("ann", "next 2"), receive("bob")] {
      expect heard.contains("Team: ann outside, bob outside.")
      expect heard.count("a throb at b6, a stab at b7, a stab at c3") == 1
      expect not heard.contains("stops minding")
    }
  }, seed: 7)
}

test "one that's minded all day goes home at closing time, and none comes back" with scenarios {
  with_team(() => {
    _ = send("bob", "open\nmind 4")
    expect await_text("ann", "walks out").count("walks out") == 3 and seconds_into_day() == 800
    heard = await_text("bob", "The day is over.")
    expect heard.count("walks out") == 3 and heard.contains("0 seconds left, takings 0 gold")
    expect entry(4).ends_with("went home, paid 0") and seconds_into_day() == 900
    expect send("ann", "open").count("new  waiting, patience 100\n") == 4
  })
}
