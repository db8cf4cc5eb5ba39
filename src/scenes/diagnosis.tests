// Numbing and tapping, and who is shown the pains.
import server/scenarios
import /src/main { server_rng, with_server }
import /src/mouth { Mouth }
import /src/nerve { Nerve }
import /src/patient { next_patient }
import /src/tooth { tooth_name }
import ./helpers/players {
  ask, await_text, climb, join, pains, receive, send, with_practice, with_roxana,
}

test "a lone player is shown how to check their numbing" with scenarios {
  with_server(() => {
    join(["ann"])
    _ = send("ann", "next")
    climb("ann", "a")
    expect send("ann", "numb") == "Name one nerve. See `nerves`.\n"
    expect send("ann", "numb red").ends_with("Someone will have to climb `out` and see.\n")
    _ = send("ann", "numb blue\nout")
    _ = await_text("ann", "With red and blue numb, it shrugs: nothing hurts.")
  })
}

test "a tap is felt where the ache is, and the chart shows what was typed" with scenarios {
  with_roxana(() => {
    expect receive("bob").ends_with("It points with its tail: a stab at a1, a throb at b8.\n")
    climb("ann", "a")
    _ = receive("bob")
    expect send("ann", "tap a1").starts_with("ann taps a1. Tink. Nothing.")
    expect not receive("bob").contains("clutches")
    flinch = send("ann", "tap a4")
    expect flinch.starts_with("ann taps a4. The whole jaw flinches!") and flinch.lines().size == 1
    expect receive("bob") == "{flinch}It clutches its cheek: a stab at a1.\n"

    expect send("ann", "guess a1 cavity") == "ann writes on the chart: a1, cavity.\n"
    _ = send("ann", "fill a4")
    expect await_text("ann", "It HOWLS").contains("ann has filled a4")
    _ = send("ann", "dismiss")
    _ = await_text("ann", "has left")
    expect send("ann", "chart").trim_end() == """
      --- The chart of Roxana the Peevish: still in pain ---
      Tooth  Your guess  The truth  Felt at  In the end
      a4     cavity      cavity     a1       gone
      b7     (missed)    pressure   b8       still hurts
      a1     cavity      no cavity
      You found 1 of 2 troubles, with 1 wrong guess.
      """
  })
}

test "only those outside are shown a pain stopping and coming back" with scenarios {
  with_roxana(() => {
    climb("ann", "c")
    expect send("ann", "numb red1").lines().size == 1
    expect receive("bob").ends_with("With red1 numb, it shrugs: nothing hurts.\n")
    expect send("ann", "wake red1").lines().size == 1
    expect receive("bob").ends_with("It points with its tail: a stab at a1, a throb at b8.\n")
  })
}

test "`wake` undoes only a `numb` of the same nerve" with scenarios {
  with_roxana(() => {
    climb("ann", "a")
    _ = send("ann", "numb red")
    expect send("ann", "wake red1") == "Nobody has numbed that nerve. See `nerves`.\n"
    _ = send("ann", "numb red1\nwake red")
    expect receive("bob").ends_with("With red1 numb, it shrugs: nothing hurts.\n")
    _ = send("ann", "wake red1")
    expect receive("bob").ends_with("It points with its tail: a stab at a1, a throb at b8.\n")
  })
}

// Checks what Bob sees against the nerves that Ann has numbed, going only by their names.
fn check_numbness(mouth: Mouth, numbed: [Nerve]) {
  view = ask("bob", "look")
  var expected = List<Text>()
  for tooth, root in mouth.roots {
    is_numb = numbed.any(nerve => root.twig.name.starts_with(nerve.name))
    expect view.contains("({tooth_name(tooth)})") == is_numb
    if is_numb { continue }
    if mouth.enamel[tooth] == :decayed { expected.push("a stab at {tooth_name(root.felt_at)}") }
    if mouth.bite.heights[tooth] == :high { expected.push("a throb at {tooth_name(root.felt_at)}") }
  }

  expect pains().sorted() == expected.sorted()
}

// Ann numbs each of these nerves in turn, or wakes it if it's numb. It needs the default seed.
fn toggle_nerves(nerves: [Nerve]) {
  var rng = server_rng(), numbed = List<Nerve>()
  mouth = next_patient(edit rng, :mild).mouth
  climb("ann", "c")
  for nerve in nerves {
    if numbed.find(nerve) is some(at) {
      _ = numbed.remove(at)
      _ = send("ann", "wake {nerve.name}")
    } else {
      numbed.push(nerve)
      _ = send("ann", "numb {nerve.name}")
    }

    check_numbness(mouth, numbed)
  }
}

test "numbing every nerve from the twigs up silences one branch at a time" with scenarios {
  with_practice(() => toggle_nerves(Nerve.all.sorted_by(nerve => nerve.twigs().size)))
}

// This many can be typed before the first swallow wakes them all.
type SomeNerves = List<Nerve> where it.size <= 20

test "however nerves are numbed and woken, players see just the live teeth's pains" (
  nerves: SomeNerves,
) with scenarios {
  with_practice(() => toggle_nerves(nerves))
}
