// What a day earns, and who comes back.
import server/scenarios
import /src/day { Day, Number }
import /src/mouth { Enamel, Mouth, Trouble }
import /src/tooth { tooth_name }
import ./helpers/ledger { booked_mouth, entry, wait_for_second }
import ./helpers/players { ask, await_text, climb, pains, receive, send, with_team }
import ./helpers/teamwork { treat }

// Ann guesses a cavity in this many of the teeth whose enamel is like this.
fn guess_cavities(mouth: Mouth, enamel: Enamel, guesses: Size) {
  teeth =
    List.filled_by(mouth.enamel.size, tooth => tooth).filter(tooth => mouth.enamel[tooth] == enamel)
  for tooth in teeth[..guesses] { _ = send("ann", "guess {tooth_name(tooth)} cavity") }
}

// Ann treats a trouble that the test has looked up.
fn mend(edit mouth: Mouth, trouble: Trouble) {
  tool = if trouble.ailment == :cavity { "fill" } else { "file" }
  _ = treat(tooth_name(trouble.tooth), mouth.roots[trouble.tooth].twig.name, tool)
  mouth.treat(trouble)
}

// Returns what Ann is told as the manticore leaves.
fn cure(number: Number, wrong_guesses: Size = 0) -> Text {
  var mouth = booked_mouth(number)
  _ = send("ann", "next {number}")
  guess_cavities(mouth, :sound, wrong_guesses)
  _ = receive("bob")
  while mouth.troubles().first() is some(trouble) { mend(edit mouth, trouble) }
  await_text("ann", "cured so far")
}

test "a cure earns its fee, less 5 for each wrong guess, and never less than nothing"
    with scenarios {
  with_team(() => {
    _ = send("ann", "open")
    expect cure(2, wrong_guesses: 1).ends_with("""
      with 1 wrong guess.
      The bill: 30 for the cure, less 5 for 1 wrong guess. It pays 25 gold, of a fee of 30.
      1 manticore cured so far. Type `next` when you're ready.

      """)
    expect cure(1, wrong_guesses: 5).contains("less 25 for 5 wrong guesses. It pays 0 gold")
    expect ask("ann", "day").contains("takings 25 gold")
      and entry(2).ends_with("left cured, paid 25")
    expect send("ann", "next 2") == "That manticore isn't in the waiting room. See `day`.\n"
  })
}

test "four cures earn a bonus, and later ledgers remember the best day" with scenarios {
  with_team(() => {
    _ = send("ann", "open")
    for number in [4, 3, 2] { _ = cure(number) }
    wait_for_second(613 - 50)  // The last visit takes 50 seconds.
    _ = cure(1)
    ledger = ask("ann", "day")
    expect ledger.starts_with("--- Day 1: {900 - 613} seconds left, takings 178 gold ---")
    expect ledger.ends_with("That includes a bonus of 28. Best takings: 178 gold.\n")
    for number in [2, 3] {
      heard = send("ann", "open\nclose")
      expect heard.contains("--- Day {number}: 0 seconds left, takings 0 gold ---")
      expect heard.ends_with("That includes a bonus of 0. Best takings: 178 gold.\n")
    }
  })
}

test "one that leaves in pain pays for what was found, and comes back with the same mouth"
    with scenarios {
  with_team(() => {
    var mouth = booked_mouth(4)
    _ = send("ann", "open\nnext 4")
    stabs = pains().filter(pain => pain.contains("stab"))
    nerves = ask("bob", "nerves")
    mend(edit mouth, Trouble {
      tooth: mouth.enamel.find(:decayed) else panic("no cavity"),
      ailment: :cavity,
    })

    guess_cavities(mouth, :decayed, 2)
    guess_cavities(mouth, :sound, 1)
    teeth = ask("bob", "look").lines()[1..6].join("\n")
    pains_left = pains()
    _ = send("ann", "numb red\nnumb blue\ndismiss\nout")
    expect await_text("ann", "cured so far").contains("It pays 4 gold")
    chart = send("ann", "chart")
    names = List.filled_by(4, at => entry(at + 1).cut_text("fee").0.trim() + "  ")
    expect send("ann", "close").contains("--- Day 1: 0 seconds left, takings 4 gold ---")
    expect send("ann", "chart 4") == chart

    _ = send("ann", "open")
    for at in 0..3 {
      expect entry(at + 1).contains(" new ") and not entry(at + 1).starts_with(names[at])
    }

    expect entry(4).starts_with(names[3])
    expect entry(4).ends_with("fee 30  return visit  waiting, patience 100")
    expect send("ann", "chart 4") == chart
    arrival = send("ann", "next 4")
    expect arrival.contains(nerves) and arrival.contains(teeth) and pains() == pains_left
    expect pains_left.count(pain => stabs.has(pain)) == 2

    _ = send("ann", "dismiss")
    expect await_text("ann", "cured so far").contains("It pays 0 gold")
    expect send("ann", "chart 4").contains("You found 0 of 3 troubles, with 0 wrong guesses.")
    _ = send("ann", "close\nopen")
    expect entry(4).contains("fee 30  return visit")
  })
}

test "what's owed for finds stops at the fee, before wrong guesses come off" with scenarios {
  (wrong_guesses, discount, paid) = each(
    (1, "5 for 1 wrong guess", 5),
    (0, "0 for 0 wrong guesses", 10),
    (2, "10 for 2 wrong guesses", 0),
  )
  with_team(() => {
    _ = send("ann", "open\nnext 1")
    climb("ann", "b")
    _ = send("ann", "numb red\nnumb blue\nfile b7")
    _ = await_text("ann", "has filed b7")
    _ = send("ann", "fill b2")
    _ = await_text("ann", "has filled b2")
    _ = send("ann", "out")
    _ = await_text("ann", "ann is outside")
    _ = send("ann", "dismiss")
    _ = await_text("ann", "has left")

    _ = send("ann", "close\nopen\nnext 1\nguess a4 cavity")
    for tooth in ["b1", "b2", "b7"] { _ = send("ann", "guess {tooth} pressure") }
    for tooth in ["c8", "c7"].first_items(wrong_guesses) { _ = send("ann", "guess {tooth} cavity") }
    _ = send("ann", "dismiss")
    heard = await_text("ann", "cured so far")
    expect entry(1).ends_with("left still in pain, paid {paid}")
    expect heard.contains(
      "The bill: 10 for finding 4 of the troubles that it came with (limited by its fee), "
        + "less {discount}. It pays {paid} gold, of a fee of 10."
    )
  }, seed: 7)
}
