// These tests run the real main on a simulated network and clock.
import net
import random
import tasks
import server/scenarios { checkpoint, close, send_sigterm, wait, write_bytes, write_bytes_until }
import ./day { Day }
import ./mouth { Enamel, Mouth, Trouble }
import ./nerve { Nerve }
import ./patient { next_patient }
import ./tooth { tooth_name }

const default_seed = 1

// The generator that a server with the default seed starts with. A test can make the same
// manticores from it, and so look up troubles that no player is shown.
fn server_rng() -> random.Rng { random.new(default_seed) }

fn with_server(scenario: fn(), seed: Int = default_seed) {
  scenarios.run(main, settings: ["--listen", "127.0.0.1:8090", "--seed", "{seed}"], scenario)
}

// Ann and Bob have joined, and the chair is empty.
fn with_team(scenario: fn(), seed: Int = default_seed) {
  with_server(() => {
    join(["ann", "bob"])
    scenario()
  }, seed)
}

// Ann and Bob are outside the first practice patient.
fn with_practice(scenario: fn(), seed: Int = default_seed) {
  with_team(() => {
    _ = send("ann", "next")
    scenario()
  }, seed)
}

// Ann and Bob are outside a mouth with a cavity in a4 and a pressure point at b7, both on red1a.
fn with_roxana(scenario: fn()) { with_practice(scenario, seed: 7) }

// Returns what the player has been sent since they last looked.
fn receive(player: Str) -> Text { write_bytes(player, "", 200ms).bytes().utf8_lossy() }

// Types a line, and returns all that the player has been sent since they last looked.
fn send(player: Str, line: Str) -> Text {
  write_bytes(player, "{line}\n", 200ms).bytes().utf8_lossy()
}

// Types a line, and returns just what that brings.
fn ask(player: Str, line: Str) -> Text {
  _ = receive(player)
  send(player, line)
}

// Returns all that the player is sent until the wanted text arrives.
fn await_text(player: Str, wanted: Str) -> Text {
  heard = write_bytes_until(player, "", 20m, reply => reply.bytes().contains(wanted)).bytes()
  expect heard.utf8_lossy().contains(wanted)
  heard.utf8_lossy()
}

// As `await_text`, where the text has to come with this tick from now.
fn await_in(seconds: Int, player: Str, wanted: Str) -> Text {
  start = Clock.monotonic()
  heard = await_text(player, wanted)
  expect (Clock.monotonic() - start).ms().ceil_div(1000) == seconds
  heard
}

fn join(players: [Str]) {
  for player in players {
    expect send(player, player).contains("{player} joins the team.")
  }

  for player in players { _ = receive(player) }
}

fn climb(player: Str, row: Str) {
  _ = send(player, "climb {row}")
  _ = await_text(player, "{player} is in row {row}")
}

// Joins, sends these lines, and stays until the server hangs up.
fn drop_in(name: Str, lines: Str) {
  visitor = net.connect("127.0.0.1", 8090)
  visitor.add("{name}\n{lines}")
  Net.shutdown(visitor)
  while visitor.next() is not none {}
}

test "the exit code is 2 for a bad option, and 1 for an address that's in use" with scenarios {
  with_server(() => {
    for options in ["", "--listen nonsense"] {
      expect scenarios.run_command(options).exit_code == 2
    }

    expect scenarios.run_command("--listen 127.0.0.1:8090").exit_code == 1
  }, seed: 7)
}

test "players hear each other, and a mistake costs only some advice" with scenarios {
  with_team(() => {
    expect send("ann", "floss") == "That isn't a command. Try `help`.\n"
    expect send("ann", "") == ""
    expect send("ann", "say {"a".repeat(397)}") == "That line is too long.\n"
    expect send("ann", "help").contains("say WORDS")
    expect send("ann", "say Open wide\r") == "ann says: Open wide\n"
    expect receive("bob") == "ann says: Open wide\n"
  })
}

test "a name is free again once its player has quit or dropped" with scenarios {
  with_team(() => {
    expect send("other", "ann").ends_with("That name is taken. Try another.\n")
    expect send("other", "4nn").starts_with("A name is 1 to 16 letters")
    expect send("ann", "quit") == "Goodbye.\n"
    expect send("other", "ann").contains("ann joins the team.")
    close("other")
    expect receive("bob") == "ann has gone home.\nann joins the team.\nann has gone home.\n"
  })
}

test "at the name prompt, only a line of over 400 bytes ends the connection" with scenarios {
  with_team(() => {
    reply = write_bytes("cat", "{"a".repeat(401)}\n", 200ms)
    expect reply.bytes().ends_with("name?\nThat line is too long. Goodbye.\n") and reply.is_closed()
    expect send("dan", "a".repeat(400))
      .ends_with("name?\nA name is 1 to 16 letters, a to z. What's yours?\n")
    expect send("dan", "dan").starts_with("dan joins the team.")
  }, seed: 7)
}

test "bad names don't extend the minute for giving one" with scenarios {
  with_server(() => {
    for _ in 0..2 {
      expect send("lurker", "?").ends_with("What's yours?\n")
      wait(40s)
    }

    expect write_bytes("lurker", "", 200ms).is_closed()
  })
}

table Stall | text: Str {
  silence   | ""
  one_byte  | "?"
  bad_name  | "?\n"
  used_name | "?\nbob\n"
}

test "whatever a client sends in place of a name, it gets just a minute" (stalls: [Stall; 5])
    with scenarios {
  with_server(() => {
    join(["bob"])
    for stall in stalls {
      expect not write_bytes("lurker", stall.text, 200ms).is_closed()
      wait(11s)
    }

    expect not write_bytes("lurker", "", 200ms).is_closed()
    expect write_bytes("lurker", "", 5s).is_closed()
    expect send("bob", "say still here") == "bob says: still here\n"
  })
}

test "nothing that follows `quit` is obeyed" with scenarios {
  with_team(() => {
    expect send("ann", "quit\nsay boo") == "Goodbye.\n"
    expect receive("bob") == "ann has gone home.\n"
  })
}

test "a last line with no newline is ignored" with scenarios {
  with_server(() => {
    ann = net.connect("127.0.0.1", 8090)
    ann.add("ann\n")
    join(["bob"])
    ann.add("say one\nsay two")
    Net.shutdown(ann)
    var heard = List<u8>()
    while ann.next() is some(more) { heard += more }
    expect heard.utf8_lossy().ends_with("bob joins the team.\nann says: one\nGoodbye.\n")
    expect receive("bob") == "ann says: one\nann has gone home.\n"
  }, seed: 7)
}

test "of those who ask for one name at once, one gets it" with scenarios {
  with_server(() => {
    replies = simulate(only: [], () => tasks.map_index(3, i => {
      write_bytes_until("client-{i}", "ann\n", 5s, reply => reply.bytes().contains(".")).bytes()
    }))

    expect replies.count(reply => reply.contains("ann joins")) == 1
    expect replies.count(reply => reply.contains("is taken")) == 2
  })
}

test "a flood of lines is slowed down, and none is lost" with scenarios {
  with_team(() => {
    _ = send("ann", "say hi\n".repeat(100))
    expect receive("bob").lines().size < 30
    wait(20s)
    expect send("ann", "say done").ends_with("ann says: hi\nann says: done\n")
  })
}

test "a player is told again if more lines are dropped a minute later" with scenarios {
  with_team(() => {
    for lines in [1100, 600] {
      heard = send("ann", "say x\n".repeat(lines))
      wait(1m, jumps: 1000)
      expect (heard + receive("ann")).count("Slow down. Your lines are being dropped.") == 1
    }

    expect not receive("bob").contains("Slow down.")
  }, seed: 7)
}

type Paste = Int where 0 <= it <= 40

type Lull = Int where 0 <= it <= 7

test "a player is told of each dropped line, unless they were told in the last 5 seconds" (
  pastes: [(Paste, Lull); 12],
) with scenarios {
  with_team(() => {
    _ = send("ann", "say x\n".repeat(1000))
    var replies = List<(MonotonicTime, Text)>()
    for number, (lines, lull) in pastes {
      sent_at = Clock.monotonic()
      replies.push((sent_at, send("ann", "say {number}\n".repeat(lines))))
      wait(Duration.from_seconds(lull), jumps: 1000)
    }

    // What Bob never hears was dropped.
    wait(4m, jumps: 2000)
    heard = receive("bob")
    var notices = List<MonotonicTime>()
    for number, (sent_at, reply) in replies {
      has_lost_lines = heard.count("says: {number}\n") < pastes[number].0
      is_due = has_lost_lines and notices.all(told_at => sent_at - told_at >= 5s)
      expect reply.count("Slow down.") == if is_due { 1 } else { 0 }
      if is_due { notices.push(sent_at) }
    }
  })
}

test "reconnecting doesn't earn a new burst of lines" with scenarios {
  with_server(() => {
    join(["bob"])
    start = Clock.monotonic()
    for _ in 0..5 { drop_in("eve", "say x\n".repeat(20)) }
    expect Clock.monotonic() - start >= 16s
    expect receive("bob").count("eve says: x") == 100
  })
}

type Alias = eve | mallory | trudy

type Chatter = Int where 0 <= it <= 25

type Visits = List<(Alias, Chatter)> where it.size <= 20

test "however two clients come and go, the team hears no more than two players' pace" (
  visits: Visits,
) with scenarios {
  with_server(() => {
    join(["bob"])
    start = Clock.monotonic()
    _ = tasks.map(["a", "b"], client => {
      for (alias, lines) in visits { drop_in("{alias.name}{client}", "say x\n".repeat(lines)) }
      for _ in 0..25 { drop_in(client, "") }
    })

    allowed = 2 * (20 + (Clock.monotonic() - start).ms() / 200)
    heard = receive("bob")
    expect heard.count("joins the team") == 2 * (visits.size + 25)
    expect heard.count("says: x") == 2 * visits.sum(visit => visit.1)
    expect heard.count("joins the team") + heard.count("says: x") <= allowed
  })
}

test "a player who stops reading is dropped, and holds nobody up" with scenarios {
  with_team(() => {
    speech = "a".repeat(396)
    var heard = ""
    for _ in 0..3000 { heard.add(send("ann", "say {speech}")) }
    wait(2m)
    heard.add(receive("ann"))
    expect heard.count(speech) == 3000
    expect heard.contains("bob has gone home.")
  })
}

test "a shutdown says goodbye" with scenarios {
  with_server(() => {
    join(["ann"])
    since = checkpoint()
    send_sigterm()
    expect since.exit_codes() == [0]
    expect receive("ann") == "The surgery is closing. Goodbye.\n"
  })
}

test "only those outside see a swallow coming, but everyone is warned" with scenarios {
  with_server(() => {
    join(["ann", "bob", "cat"])
    expect send("ann", "next").contains("opens wide")
    climb("ann", "c")
    climb("cat", "a")
    expect send("bob", "look").contains("Team: ann in row c, bob outside, cat in row a.\nIt points")
    expect not ask("ann", "look").contains("It points")

    _ = await_text("bob", "Its throat bobs.")
    expect await_text("ann", "!!")
      == "!! The tongue heaves! The jaws close in 12 seconds. Everyone `out`!\n"
    wait(6s)
    _ = send("ann", "out")
    heard = await_text("ann", "The jaws creak open")
    expect heard.contains("cat was still inside") and not heard.contains("ann was still inside")
  })
}

test "a whole team can climb out at once" with scenarios {
  with_server(() => {
    team: List<Str> = ["ann", "bob", "cat"]
    join(team)
    _ = send("ann", "next")
    for player in team { climb(player, "c") }
    _ = send("ann", "dismiss")
    _ = await_text("bob", "!! It's getting up to leave!")
    _ = simulate(only: [], () => tasks.map(team, player => send(player, "out")))
    heard = await_text("bob", "SNAP")
    expect heard.count("is outside, dripping") == 3 and not heard.contains("still inside")
  })
}

test "a server that stalls doesn't take the time out of a warning" with scenarios {
  with_server(() => {
    join(["ann"])
    _ = send("ann", "next")
    climb("ann", "c")
    _ = await_text("ann", "!!")
    scenarios.main_host().pause(30s)
    wait(31s)
    _ = send("ann", "out")
    heard = await_text("ann", "SNAP")
    expect heard.contains("ann is outside") and not heard.contains("still inside")
  })
}

test "a colleague's countdown holds, even if the manticore is dismissed" with scenarios {
  lines = each("warn\ndismiss", "dismiss\nwarn")
  with_practice(() => {
    climb("ann", "c")
    _ = await_text("bob", "Its throat bobs.")
    _ = send("bob", lines)
    expect receive("ann").contains("The jaws close in 24 seconds.")
    wait(16s)
    heard = send("ann", "out")
    expect not heard.contains("still inside")
    expect not await_text("ann", "has left").contains("still inside")
  })
}

test "an unfinished line, however long, doesn't delay the warning" with scenarios {
  size = each(3, 400, 504, 100_000)
  with_practice(() => {
    climb("ann", "c")
    _ = write_bytes("ann", "x".repeat(size), 200ms)
    _ = send("bob", "dismiss")
    wait(1s)
    expect receive("ann").ends_with("The jaws close in 12 seconds. Everyone `out`!\n")
    advice = if size > 400 { "That line is too long." } else { "That isn't a command. Try `help`." }
    expect send("ann", "\nout") == "{advice}\nann starts to climb out.\n"
    expect not await_text("ann", "SNAP").contains("still inside")
  })
}

test "no amount of pasted talk holds up `out`" with scenarios {
  pasted = each(60, 3000)
  with_practice(() => {
    climb("ann", "c")
    _ = send("bob", "dismiss")
    _ = await_text("ann", "!!")
    wait(5s)
    reply = send("ann", "say x\n".repeat(pasted) + "out")
    expect reply.contains("ann starts to climb out.")
    expect reply.count("Slow down.") == if pasted == 60 { 0 } else { 1 }
    heard = await_text("ann", "SNAP")
    expect heard.contains("ann is outside") and not heard.contains("still inside")
  })
}

test "a player whose lines are waiting hears the warning, and can answer it" with scenarios {
  with_practice(() => {
    climb("ann", "c")
    _ = send("ann", "say x\n".repeat(500))
    _ = send("bob", "dismiss")
    wait(1s)
    expect receive("ann").contains("!!")
    expect send("ann", "CLIMB  Out\r").contains("ann starts to climb out.")
    expect not await_text("ann", "SNAP").contains("still inside")
  })
}

// Ann ends up in the back row, having read nothing. About 50 pages of help fill her connection.
fn send_ann_in_unread(pages: Size) -> net.Conn {
  join(["bob"])
  _ = send("bob", "next")
  ann = net.connect("127.0.0.1", 8090)
  ann.add("ann\nclimb c\n{"help\n".repeat(pages)}")
  wait(25s)
  ann
}

test "a player who has fallen behind in reading can still climb out" with scenarios {
  with_server(() => {
    ann = send_ann_in_unread(100)
    _ = send("bob", "dismiss")
    ann.add("out\n")
    heard = await_text("bob", "has left")
    expect heard.contains("ann is outside") and not heard.contains("still inside")
  })
}

type Pages = Int where 0 <= it <= 100

type Flood = Int where 0 <= it <= 1500

test "however much is unread either way, `out` begins at once, and the news isn't lost" (
  pages: Pages,
  flood: Flood,
) with scenarios {
  with_server(() => {
    ann = send_ann_in_unread(pages)
    ann.add("{"look\n".repeat(flood)}out\n")
    expect receive("bob").ends_with("ann starts to climb out.\n")

    var heard = List<u8>()
    while not heard.contains("ann starts to climb out.") {
      heard += ann.next() else panic("she was dropped")
    }

    expect heard.utf8_lossy().count("say WORDS") == pages
  })
}

// Visitors say more than an outbox holds, in less time than a write may wait.
fn talk_a_megabyte() {
  _ = tasks.map_index(15, i => drop_in("v".repeat(i + 1), "say {"a".repeat(396)}\n".repeat(200)))
}

test "a player who is dropped for falling behind isn't left in the mouth" with scenarios {
  set_time_limit(120s)
  with_server(() => {
    ann = send_ann_in_unread(0)
    close("bob")
    talk_a_megabyte()
    expect send("cat", "cat").contains("Team: cat outside.")
    Net.close(ann)
  })
}

type Exit = quits | finishes_sending | disconnects

test "however a player goes, and whatever they haven't read, they're gone at once" (
  pages: Pages,
  exit: Exit,
) with scenarios {
  with_server(() => {
    ann = send_ann_in_unread(pages)
    _ = receive("bob")
    match exit {
      :quits => ann.add("quit\n")
      :finishes_sending => Net.shutdown(ann)
      :disconnects => Net.close(ann)
    }

    expect receive("bob") == "ann has gone home.\n"
    wait(2m)
    expect not receive("bob").contains("ann ")
  })
}

test "a player who drops while their lines are waiting soon leaves the team" with scenarios {
  with_team(() => {
    _ = send("ann", "say x\n".repeat(500))
    close("ann")
    wait(1s)
    expect receive("bob").ends_with("ann has gone home.\n")
  })
}

test "a shutdown doesn't wait for a player's lines" with scenarios {
  with_server(() => {
    join(["ann"])
    _ = send("ann", "say x\n".repeat(500))
    since = checkpoint()
    send_sigterm()
    expect since.exit_codes() == [0]
    expect receive("ann").ends_with("The surgery is closing. Goodbye.\n")
  })
}

test "a lone player is shown how to check their numbing" with scenarios {
  with_server(() => {
    join(["ann"])
    _ = send("ann", "next")
    climb("ann", "a")
    expect send("ann", "numb") == "Name one nerve. See `nerves`.\n"
    expect send("ann", "numb red").ends_with("Someone will have to climb `out` and see.\n")
    _ = send("ann", "numb blue\nout")
    _ = await_text("ann", "With red and blue numb, it shrugs: nothing hurts.")
  })
}

test "`look` counts the warning down, even for someone who joins partway through" with scenarios {
  with_practice(() => {
    climb("ann", "c")
    _ = await_text("ann", "!!")
    wait(5s)
    expect send("ann", "look").ends_with("!! The jaws close in 7 seconds.\n")
    expect send("cat", "cat").ends_with("!! The jaws close in 7 seconds.\n")
    _ = await_text("ann", "SNAP")
    expect send("ann", "look").ends_with("The jaws are shut. Give it a moment.\n")
  })
}

test "a tap is felt where the ache is, and the chart shows what was typed" with scenarios {
  with_roxana(() => {
    expect receive("bob").ends_with("It points with its tail: a stab at a1, a throb at b8.\n")
    climb("ann", "a")
    _ = receive("bob")
    expect send("ann", "tap a1").starts_with("ann taps a1. Tink. Nothing.")
    expect not receive("bob").contains("clutches")
    flinch = send("ann", "tap a4")
    expect flinch.starts_with("ann taps a4. The whole jaw flinches!") and flinch.lines().size == 1
    expect receive("bob") == "{flinch}It clutches its cheek: a stab at a1.\n"

    expect send("ann", "guess a1 cavity") == "ann writes on the chart: a1, cavity.\n"
    _ = send("ann", "fill a4")
    expect await_text("ann", "It HOWLS").contains("ann has filled a4")
    _ = send("ann", "dismiss")
    _ = await_text("ann", "has left")
    expect send("ann", "chart").trim_end() == """
      --- The chart of Roxana the Peevish: still in pain ---
      Tooth  Your guess  The truth  Felt at  In the end
      a4     cavity      cavity     a1       gone
      b7     (missed)    pressure   b8       still hurts
      a1     cavity      no cavity
      You found 1 of 2 troubles, with 1 wrong guess.
      """
  })
}

test "only those outside are shown a pain stopping and coming back" with scenarios {
  with_roxana(() => {
    climb("ann", "c")
    expect send("ann", "numb red1").lines().size == 1
    expect receive("bob").ends_with("With red1 numb, it shrugs: nothing hurts.\n")
    expect send("ann", "wake red1").lines().size == 1
    expect receive("bob").ends_with("It points with its tail: a stab at a1, a throb at b8.\n")
  })
}

// Checks what Bob sees against the nerves that Ann has numbed, going only by their names.
fn check_numbness(mouth: Mouth, numbed: [Nerve]) {
  view = ask("bob", "look")
  var expected = List<Text>()
  for tooth, root in mouth.roots {
    is_numb = numbed.any(nerve => root.twig.name.starts_with(nerve.name))
    expect view.contains("({tooth_name(tooth)})") == is_numb
    if is_numb { continue }
    if mouth.enamel[tooth] == :decayed { expected.push("a stab at {tooth_name(root.felt_at)}") }
    if mouth.bite.heights[tooth] == :high { expected.push("a throb at {tooth_name(root.felt_at)}") }
  }

  expect pains().sorted() == expected.sorted()
}

// Ann numbs each of these nerves in turn, or wakes it if it's numb. It needs the default seed.
fn toggle_nerves(nerves: [Nerve]) {
  var rng = server_rng(), numbed = List<Nerve>()
  mouth = next_patient(edit rng, 0).mouth
  climb("ann", "c")
  for nerve in nerves {
    if numbed.find(nerve) is some(at) {
      _ = numbed.remove(at)
      _ = send("ann", "wake {nerve.name}")
    } else {
      numbed.push(nerve)
      _ = send("ann", "numb {nerve.name}")
    }

    check_numbness(mouth, numbed)
  }
}

test "numbing every nerve from the twigs up silences one branch at a time" with scenarios {
  with_practice(() => toggle_nerves(Nerve.all.sorted_by(nerve => nerve.twigs().size)))
}

// This many can be typed before the first swallow wakes them all.
type SomeNerves = List<Nerve> where it.size <= 20

test "however nerves are numbed and woken, players see just the live teeth's pains" (
  nerves: SomeNerves,
) with scenarios {
  with_practice(() => toggle_nerves(nerves))
}

test "`out` lets a player finish their filling, and then they climb out" with scenarios {
  with_roxana(() => {
    climb("ann", "a")
    _ = send("ann", "numb red1a\nfill a4")
    _ = receive("bob")
    wait(2600ms)
    expect send("ann", "out") == "ann will finish a4, and then climb out.\n"
    expect receive("bob") == "ann will finish a4, and then climb out.\n"
    expect send("bob", "look").contains("Team: ann finishing in row a, bob outside.")
    heard = await_in(5, "ann", "ann starts to climb out.")
    expect heard.starts_with("ann has filled a4") and not heard.contains("HOWLS")
    expect send("bob", "look").contains("Team: ann climbing out, bob outside.")
    expect await_in(2, "ann", "nothing hurts")
      == "ann is outside, dripping.\nWith red1a numb, it shrugs: nothing hurts.\n"
  })
}

test "repeating `out` while finishing changes nothing, and the team hears it once" with scenarios {
  with_roxana(() => {
    climb("ann", "b")
    reply = send("ann", "numb red1a\nfile b7\nout\nout\nclimb out")
    expect reply.count("You're already on your way") == 2
    var heard = await_in(4, "bob", "ann has filed") + receive("bob")
    heard += await_in(4, "bob", "ann is outside")
    expect heard.count("ann will finish b7") == 1 and not heard.contains("already")
    expect heard.count("ann has filed b7 down a notch.") == 1
  })
}

test "someone who is finishing has full hands, keeps the tooth, and can hurt it" with scenarios {
  with_roxana(() => {
    for player in ["bob", "ann"] { climb(player, "a") }
    _ = send("ann", "numb red1a\nfill a4")
    wait(3s)
    _ = send("ann", "out")
    expect ask("ann", "tap a3") == "Your hands are full. Wait a moment.\n"
    expect ask("bob", "fill a4") == "Someone is already working on that tooth.\n"
    _ = send("bob", "wake red1a")
    wait(3s)
    expect ask("bob", "look").contains("[patience 96]")
    expect await_text("bob", "It HOWLS").contains("a notch taller. [patience 84]")
    _ = await_text("bob", "ann is outside")
    expect send("bob", "look").contains("Team: ann outside, bob in row a.")
  })
}

test "a climb to a row abandons the tooth, and cancels the `out`" with scenarios {
  row = each("a", "b")
  with_roxana(() => {
    climb("ann", "a")
    expect send("ann", "help").contains("abandons a wrong tooth")
    _ = send("ann", "fill a2\nout")
    climb("ann", row)
    wait(15s)
    view = ask("bob", "look")
    expect view.contains("ann in row {row}") and not view.contains("a2+")
    _ = send("bob", "dismiss")
    _ = await_text("bob", "You found 0 of 2 troubles, with 0 wrong guesses.")
  })
}

test "a manticore that gets up ends the treatment, and whoever typed `out` climbs" with scenarios {
  with_roxana(() => {
    climb("ann", "a")
    _ = send("ann", "fill a4\nout")
    wait(2s)
    _ = send("bob", "dismiss")
    _ = await_in(1, "bob", "ann starts to climb out.")
    heard = await_text("bob", "cured so far")
    expect heard.contains("ann is outside") and not heard.contains("still inside")
    expect heard.contains("a4     (missed)    cavity     a1       still hurts")
  })
}

test "free hands climb out at once, and nobody climbs out without asking" with scenarios {
  with_roxana(() => {
    climb("ann", "a")
    expect send("ann", "out") == "ann starts to climb out.\n"
    _ = await_in(2, "ann", "ann is outside")
    climb("ann", "a")
    _ = send("ann", "fill a4")
    _ = await_text("ann", "ann has filled a4")
    wait(5s)
    expect ask("bob", "look").contains("Team: ann in row a, bob outside.")
  })
}

test "when a team answers the warning together, those with time finish, and all escape"
    with scenarios {
  with_roxana(() => {
    join(["cat"])
    team: List<(Str, Str)> = [("ann", "c1"), ("bob", "a4"), ("cat", "a1")]
    for (player, tooth) in team { climb(player, tooth[..1]) }
    _ = await_text("ann", "!!")
    _ = tasks.map(team, ((player, tooth)) => send(player, "fill {tooth}"))
    join(["dan"])

    // Ann's `out` ends her treatment, so her `climb` is refused.
    _ = simulate(only: [], () => tasks.map(team, ((player, _)) => {
      send(player, if player == "ann" { "out\nclimb b" } else { "out" })
    }))

    heard = await_text("dan", "creak open")
    expect heard.contains("The jaws won't wait, so ann abandons c1.\nann starts to climb out.\n")
    expect heard.count("has filled a") == 2 and not heard.contains("has filled c1")
    expect heard.count("is outside, dripping") == 3 and not heard.contains("still inside")
  })
}

test "an `out` that overtakes a flood still finishes the tooth" with scenarios {
  with_roxana(() => {
    climb("ann", "a")
    expect send("ann", "fill a4\n{"say x\n".repeat(500)}climb b\nout")
      .contains("ann will finish a4")
    expect await_in(10, "bob", "ann is outside").count("ann has filled a4") == 1
  })
}

test "a `fill` that `out` overtakes is refused when its turn comes" with scenarios {
  with_roxana(() => {
    climb("ann", "a")
    sent_at = Clock.monotonic()
    var heard = send("ann", "{"say x\n".repeat(25)}fill a4\nout")
    expect heard.contains("ann starts to climb out.") and heard.count("ann says: x") < 25
    heard += await_text("ann", "ann is outside")
    expect (Clock.monotonic() - sent_at).ms().ceil_div(1000) == 2
    expect heard.contains("ann says: x\nYour hands are full. Wait a moment.\n")
    expect not heard.contains("starts to fill")
  })
}

test "`wake` undoes only a `numb` of the same nerve" with scenarios {
  with_roxana(() => {
    climb("ann", "a")
    _ = send("ann", "numb red")
    expect send("ann", "wake red1") == "Nobody has numbed that nerve. See `nerves`.\n"
    _ = send("ann", "numb red1\nwake red")
    expect receive("bob").ends_with("With red1 numb, it shrugs: nothing hurts.\n")
    _ = send("ann", "wake red1")
    expect receive("bob").ends_with("It points with its tail: a stab at a1, a throb at b8.\n")
  })
}

// Bob has to be outside, to see the swallow coming.
fn await_last_second_before_warning() {
  _ = await_text("bob", "Its throat bobs.")
  wait(11s)
}

test "during a warning, a climb to any row abandons the tooth and leads out" with scenarios {
  row = each("a", "c")
  lines = each("fill a2", "fill a2\nout")
  with_roxana(() => {
    climb("ann", "a")
    await_last_second_before_warning()
    _ = send("ann", lines)
    _ = await_in(1, "bob", "!!")
    reply = ask("ann", "climb {row}")
    expect reply == "ann abandons a2.\nann starts to climb out.\n" and receive("bob") == reply
    expect await_in(2, "bob", "ann is outside") == "ann is outside, dripping.\n"
    heard = send("bob", "dismiss") + await_text("bob", "cured so far")
    expect not heard.contains("HOWLS") and not heard.contains("a2")
    expect heard.contains("You found 0 of 2 troubles, with 0 wrong guesses.")
  })
}

test "during a warning, someone with free hands can't climb to a row" with scenarios {
  with_roxana(() => {
    climb("ann", "a")
    _ = await_text("ann", "!!")
    expect send("ann", "climb b").starts_with("Not now: the jaws are closing")
    wait(3s)
    expect ask("bob", "look").contains("Team: ann in row a, bob outside.")
  })
}

test "once the manticore has got up, a second `out` starts the climb at once" with scenarios {
  with_roxana(() => {
    climb("ann", "a")
    _ = send("ann", "fill a4\nout")
    wait(2s)
    _ = send("bob", "dismiss")
    news = "ann abandons a4.\nann starts to climb out.\n"
    expect send("ann", "out") == "bob unties the bib. That's all for today.\n{news}"
    expect receive("bob") == news
    for player in ["ann", "bob"] {
      heard = await_text(player, "has left")
      expect not heard.contains("abandons") and not heard.contains("starts to climb")
    }
  })
}

test "the team is told once of a tooth that's left by climbing or quitting" with scenarios {
  (line, news) = each(
    ("climb b", "ann starts to climb to row b.\nann is in row b, beside most of a helmet."),
    ("quit", "ann has gone home."),
  )
  with_roxana(() => {
    climb("ann", "a")
    _ = send("ann", "fill a2")
    _ = receive("bob")
    _ = send("ann", line)
    wait(10s)
    expect receive("bob") == "ann abandons a2.\n{news}\n"
  })
}

test "the team is told once of a treatment that the jaws shut on" with scenarios {
  with_roxana(() => {
    climb("ann", "a")
    _ = await_text("ann", "!!")
    wait(9s)
    _ = send("ann", "fill a2")
    heard = await_in(3, "bob", "ann was still inside")
    expect heard.count("ann abandons a2.") == 1
    expect not await_text("bob", "creak open").contains("a2")
  })
}

test "a tooth that the jaws won't wait for gets no second message" with scenarios {
  with_roxana(() => {
    climb("ann", "c")
    await_last_second_before_warning()
    _ = send("ann", "fill c1")
    _ = receive("bob")
    news = "The jaws won't wait, so ann abandons c1.\nann starts to climb out.\n"
    expect send("ann", "out") == news
    heard = await_in(1, "bob", "!!") + await_text("bob", "creak open")
    expect heard.starts_with(news) and heard.count("c1") == 1
  })
}

test "a filling is said to raise a tooth only if it did" with scenarios {
  with_practice(() => {
    climb("ann", "a")
    _ = send("ann", "numb red1b\nfill a2")
    for player in ["ann", "bob"] {
      heard = await_text(player, "55% on row a, 19% on row b, 27% on row c.")
      expect heard.contains("ann has filled a2. [patience")
    }

    _ = send("ann", "fill a3")
    for player in ["ann", "bob"] {
      heard = await_text(player, "57% on row a, 18% on row b, 25% on row c.")
      expect heard.contains("ann has filled a3, which now stands a notch taller.")
    }
  }, seed: 17)
}

// Returns a manticore's line in the ledger.
fn entry(number: Int) -> Text {
  ledger = ask("ann", "day")
  ledger.lines().first_where(line => line.starts_with("{number}  ")) else panic("no such line")
}

test "a day has to be opened, once, and then everyone has its ledger" with scenarios {
  with_team(() => {
    expect send("ann", "look").contains("The chair is empty. Type `open`")
    expect send("ann", "help").contains("Type `open` to start a working day")
    expect send("ann", "day").starts_with("No day has been opened")
    for line in ["close", "mind 1", "next 2"] {
      expect send("ann", line).starts_with("No day is running.")
    }

    opening = send("ann", "open")
    ledger = send("ann", "day")
    expect receive("bob") == opening
      and opening.contains("--- Day 1: 900 seconds left, takings 0 gold ---")
    expect opening.count("waiting, patience 100\n") == 4
      and opening.lines()[2..] == ledger.lines()[1..]
    for at, fee in [20, 30, 40, 60] { expect entry(at + 1).contains("fee {fee} ") }
    expect send("ann", "open") == "A day is already running. See `day`.\n"
    expect send("ann", "next 5").starts_with("The manticores are numbered 1 to 4.")
    expect send("ann", "chart 1") == "That manticore hasn't left a chart.\n"
    expect send("ann", "nerves") == "The chair is empty. Type `next` to call in a manticore.\n"
  })
}

test "a day runs on with nobody there, and its ledger then stays as it ended" with scenarios {
  with_server(() => {
    drop_in("eve", "open\n")
    wait(1000s, jumps: 1000)  // Longer jumps would be stalls, which the game never makes up.
    join(["ann"])
    ledger = send("ann", "day")
    expect ledger.contains("Day 1: 100 seconds left") and ledger.count("walked out") == 4
    _ = send("ann", "next\ndismiss")
    _ = await_text("ann", "has left")
    expect send("ann", "day") == ledger
  })
}

test "of those who open, call and close at once, one does each" with scenarios {
  with_server(() => {
    team: List<Str> = ["ann", "bob", "cat"]
    join(team + ["dan"])
    simulate(only: [], () => {
      for line in ["open", "next", "close"] { _ = tasks.map(team, player => send(player, line)) }
    })

    heard = await_text("dan", "The day is over.")
    for news in ["opens up", "pads in", "calls closing time"] { expect heard.count(news) == 1 }
    expect heard.count("went home") == 3
  })
}

// The mouth that this number has on the first day, with the default seed and no practice before it.
fn booked_mouth(number: day.Number) -> Mouth {
  var rng = server_rng()
  Day(none, edit rng).booking(number).patient.mouth
}

// Ann guesses a cavity in this many of the teeth whose enamel is like this.
fn guess_cavities(mouth: Mouth, enamel: Enamel, guesses: Size) {
  teeth =
    List.filled_by(mouth.enamel.size, tooth => tooth).filter(tooth => mouth.enamel[tooth] == enamel)
  for tooth in teeth[..guesses] { _ = send("ann", "guess {tooth_name(tooth)} cavity") }
}

// Ann treats a trouble that the test has looked up.
fn mend(edit mouth: Mouth, trouble: Trouble) {
  tool = if trouble.ailment == :cavity { "fill" } else { "file" }
  _ = treat(tooth_name(trouble.tooth), mouth.roots[trouble.tooth].twig.name, tool)
  mouth.treat(trouble)
}

// Returns what Ann is told as the manticore leaves.
fn cure(number: day.Number, wrong_guesses: Size = 0) -> Text {
  var mouth = booked_mouth(number)
  _ = send("ann", "next {number}")
  guess_cavities(mouth, :sound, wrong_guesses)
  _ = receive("bob")
  while mouth.troubles().first() is some(trouble) { mend(edit mouth, trouble) }
  await_text("ann", "cured so far")
}

test "a cure earns its fee, less 5 for each wrong guess, and never less than nothing"
    with scenarios {
  with_team(() => {
    _ = send("ann", "open")
    expect cure(2, wrong_guesses: 1).ends_with("""
      with 1 wrong guess.
      The bill: 30 for the cure, less 5 for 1 wrong guess. It pays 25 gold, of a fee of 30.
      1 manticore cured so far. Type `next` when you're ready.

      """)
    expect cure(1, wrong_guesses: 5).contains("less 25 for 5 wrong guesses. It pays 0 gold")
    expect ask("ann", "day").contains("takings 25 gold")
      and entry(2).ends_with("left cured, paid 25")
    expect send("ann", "next 2") == "That manticore isn't in the waiting room. See `day`.\n"
  })
}

fn seconds_into_day() -> Int {
  900 - (ask("ann", "day").words().get(3)?.to_int() else panic("the ledger has no time"))
}

// Waits until the day has run for this long.
fn wait_for_second(second: Int) {
  wait(Duration.from_seconds(second - seconds_into_day() - 1), jumps: 1000)
  while seconds_into_day() < second {}
}

test "four cures earn a bonus, and later ledgers remember the best day" with scenarios {
  with_team(() => {
    _ = send("ann", "open")
    for number in [4, 3, 2] { _ = cure(number) }
    wait_for_second(613 - 50)  // The last visit takes 50 seconds.
    _ = cure(1)
    ledger = ask("ann", "day")
    expect ledger.starts_with("--- Day 1: {900 - 613} seconds left, takings 178 gold ---")
    expect ledger.ends_with("That includes a bonus of 28. Best takings: 178 gold.\n")
    for number in [2, 3] {
      heard = send("ann", "open\nclose")
      expect heard.contains("--- Day {number}: 0 seconds left, takings 0 gold ---")
      expect heard.ends_with("That includes a bonus of 0. Best takings: 178 gold.\n")
    }
  })
}

test "one that leaves in pain pays for what was found, and comes back with the same mouth"
    with scenarios {
  with_team(() => {
    var mouth = booked_mouth(4)
    _ = send("ann", "open\nnext 4")
    stabs = pains().filter(pain => pain.contains("stab"))
    nerves = ask("bob", "nerves")
    mend(edit mouth, Trouble {
      tooth: mouth.enamel.find(:decayed) else panic("no cavity"),
      ailment: :cavity,
    })

    guess_cavities(mouth, :decayed, 2)
    guess_cavities(mouth, :sound, 1)
    teeth = ask("bob", "look").lines()[1..6].join("\n")
    pains_left = pains()
    _ = send("ann", "numb red\nnumb blue\ndismiss\nout")
    expect await_text("ann", "cured so far").contains("It pays 4 gold")
    chart = send("ann", "chart")
    names = List.filled_by(4, at => entry(at + 1).cut_text("fee").0.trim() + "  ")
    expect send("ann", "close").contains("--- Day 1: 0 seconds left, takings 4 gold ---")
    expect send("ann", "chart 4") == chart

    _ = send("ann", "open")
    for at in 0..3 {
      expect entry(at + 1).contains(" new ") and not entry(at + 1).starts_with(names[at])
    }

    expect entry(4).starts_with(names[3])
    expect entry(4).ends_with("fee 30  return visit  waiting, patience 100")
    expect send("ann", "chart 4") == chart
    arrival = send("ann", "next 4")
    expect arrival.contains(nerves) and arrival.contains(teeth) and pains() == pains_left
    expect pains_left.count(pain => stabs.has(pain)) == 2

    _ = send("ann", "dismiss")
    expect await_text("ann", "cured so far").contains("It pays 0 gold")
    expect send("ann", "chart 4").contains("You found 0 of 3 troubles, with 0 wrong guesses.")
    _ = send("ann", "close\nopen")
    expect entry(4).contains("fee 30  return visit")
  })
}

test "what's owed for finds stops at the fee, before wrong guesses come off" with scenarios {
  (wrong_guesses, discount, paid) = each(
    (1, "5 for 1 wrong guess", 5),
    (0, "0 for 0 wrong guesses", 10),
    (2, "10 for 2 wrong guesses", 0),
  )
  with_team(() => {
    _ = send("ann", "open\nnext 1")
    climb("ann", "b")
    _ = send("ann", "numb red\nnumb blue\nfile b7")
    _ = await_text("ann", "has filed b7")
    _ = send("ann", "fill b2")
    _ = await_text("ann", "has filled b2")
    _ = send("ann", "out")
    _ = await_text("ann", "ann is outside")
    _ = send("ann", "dismiss")
    _ = await_text("ann", "has left")

    _ = send("ann", "close\nopen\nnext 1\nguess a4 cavity")
    for tooth in ["b1", "b2", "b7"] { _ = send("ann", "guess {tooth} pressure") }
    for tooth in ["c8", "c7"].first_items(wrong_guesses) { _ = send("ann", "guess {tooth} cavity") }
    _ = send("ann", "dismiss")
    heard = await_text("ann", "cured so far")
    expect entry(1).ends_with("left still in pain, paid {paid}")
    expect heard.contains(
      "The bill: 10 for finding 4 of the troubles that it came with (limited by its fee), "
        + "less {discount}. It pays {paid} gold, of a fee of 10."
    )
  }, seed: 7)
}

test "practice keeps a day from opening, pays nothing, and doesn't come back" with scenarios {
  with_server(() => {
    join(["ann"])
    arrival = send("ann", "next")
    expect arrival.starts_with("Roxana the Peevish pads in") and arrival.contains("a stab at a1")
    expect send("ann", "open") == "A day can't open until the chair is empty.\n"
    _ = send("ann", "dismiss")
    expect await_text("ann", "The chart of Roxana")
      .ends_with("0 wrong guesses.\n0 manticores cured so far. Type `next` when you're ready.\n")
    expect send("ann", "open").count(" new ") == 4
  }, seed: 7)
}

test "a minder keeps one manticore patient, and sees no pains until they stop" with scenarios {
  with_team(() => {
    _ = send("ann", "open")
    _ = send("bob", "mind 4")
    wait_for_second(80)
    expect ask("ann", "day").count("waiting, patience 90\n") == 3
    expect entry(4).ends_with("waiting, patience 100, minded by bob")

    arrival = send("ann", "next 3")
    expect arrival.contains("[patience 90]") and arrival.contains("bob minding number 4")
    expect arrival.count("a stab at") == 2 and arrival.count("a throb at") == 1
    expect not send("bob", "look").contains("It points")
    expect send("bob", "sing").starts_with("You can't do that from the waiting room.")
    expect send("bob", "out").lines()
      == ["bob stops minding number 4."] + arrival.lines().last_items(1)
    wait_for_second(87)
    expect entry(4).ends_with("waiting, patience 100")
    wait_for_second(88)
    expect entry(4).ends_with("waiting, patience 99")
  })
}

test "a minder is told just what someone inside is told" with scenarios {
  with_team(() => {
    _ = send("bob", "open\nnext\nmind 2")
    tooth = tooth_name(booked_mouth(1).troubles()[0].tooth)
    climb("ann", tooth[..1])
    _ = receive("bob")
    inside = send("ann", "tap {tooth}\nnumb red\nwake red\nfile {tooth}") + await_text("ann", "!!")
    expect inside.contains("flinches") and inside.contains("Did that help?")
    expect receive("bob") == inside and send("bob", "look") == send("ann", "look")
    expect not await_text("bob", "creak open").contains("It points")
  })
}

test "a minder who is left free outside is shown the signs, once" with scenarios {
  (line, showings) = each(("next 2", 1), ("close", 1), ("climb a", 0), ("mind 3", 0))
  with_server(() => {
    join(["bob"])
    _ = send("bob", "open\nmind 2")
    if line != "next 2" { _ = send("bob", "next") }
    expect send("bob", line).count("It points") == showings
    expect not send("bob", "look").contains("minding number 2")
  })
}

test "minders whose manticore is called see its signs once, as it arrives" with scenarios {
  with_team(() => {
    _ = send("ann", "open\nmind 2")
    _ = send("bob", "mind 2")
    expect entry(2).ends_with("minded by ann, bob")
    for heard in [send("ann", "next 2"), receive("bob")] {
      expect heard.contains("Team: ann outside, bob outside.")
      expect heard.count("a throb at b6, a stab at b7, a stab at c3") == 1
      expect not heard.contains("stops minding")
    }
  }, seed: 7)
}

test "one that's dismissed while its jaws are shut leaves with that swallow" with scenarios {
  with_team(() => {
    _ = send("ann", "open\nnext")
    _ = await_text("bob", "SNAP")
    _ = send("bob", "dismiss")
    var heard = await_in(1, "bob", "Roxana the Peevish has left.")
    expect heard.contains("--- The chart of Roxana") and heard.contains("It pays 0 gold")
    wait(20s)
    heard += receive("bob")
    for sign in ["!!", "SNAP", "creak open"] { expect not heard.contains(sign) }
  }, seed: 7)
}

test "with nobody there, closing time still ends the visit, and it comes back" with scenarios {
  with_team(() => {
    _ = send("ann", "open")
    _ = send("bob", "mind 1")
    wait_for_second(885)
    _ = send("ann", "next 1\nquit")
    _ = send("bob", "quit")
    wait(40s)
    expect send("cat", "cat").contains("The chair is empty.")
    ledger = send("cat", "day").lines()
    expect ledger[0] == "--- Day 1: 0 seconds left, takings 0 gold ---"
    expect ledger[1].ends_with("left still in pain, paid 0")
    expect ledger[2..5].all(line => line.ends_with("walked out, paid 0"))
    expect send("cat", "chart 1").starts_with("--- The chart of Roxana")
    booking = send("cat", "open").lines()[2]
    expect booking.starts_with("1  Roxana") and booking.contains("fee 10  return visit")
  }, seed: 7)
}

test "one that's minded all day goes home at closing time, and none comes back" with scenarios {
  with_team(() => {
    _ = send("bob", "open\nmind 4")
    expect await_text("ann", "walks out").count("walks out") == 3 and seconds_into_day() == 800
    heard = await_text("bob", "The day is over.")
    expect heard.count("walks out") == 3 and heard.contains("0 seconds left, takings 0 gold")
    expect entry(4).ends_with("went home, paid 0") and seconds_into_day() == 900
    expect send("ann", "open").count("new  waiting, patience 100\n") == 4
  })
}

test "closing time gives the whole warning, and then the chart, the bill and the ledger"
    with scenarios {
  with_team(() => {
    _ = send("bob", "open\nmind 4")
    wait_for_second(880)
    _ = send("ann", "next")
    climb("ann", "c")
    expect await_text("ann", "!!") == """
      It's closing time. Any still waiting go home.
      !! It's getting up to leave! The jaws close in 12 seconds. Everyone `out`!

      """
    wait(6s)
    _ = send("ann", "out")
    expect send("ann", "open") == "A day is already running. See `day`.\n"
    heard = await_text("ann", "The day is over.")
    expect heard.contains("ann is outside") and not heard.contains("still inside")
    order =
      ["--- The chart of", "The bill:", "--- Day 1:"].filter_map(part => heard.find_bytes(part))
    expect order.size == 3 and order.is_sorted()
  })
}

test "at closing time, everyone is told once of each treatment that's lost" with scenarios {
  is_by_the_clock = each(false, true)
  with_team(() => {
    _ = send("bob", "open")
    if is_by_the_clock {
      _ = send("bob", "mind 1")
      wait_for_second(894)
    }

    _ = send("ann", "next")
    for player in ["ann", "bob"] { climb(player, "a") }
    _ = send("ann", "fill a4\nout")
    _ = send("bob", "fill a2")
    if is_by_the_clock {
      _ = await_in(2, "bob", "It's closing time.")
      expect receive("ann").contains("It's closing time.")
    } else {
      wait(2s)
      _ = send("bob", "close")
    }

    news = "ann abandons a4.\nann starts to climb out.\nbob abandons a2.\n"
    for heard in [await_in(1, "bob", news), receive("ann")] {
      expect heard.contains(news) and heard.count("abandons") == 2
    }

    var later = await_text("bob", "ann is outside") + send("bob", "look")
    expect later.contains("Team: ann outside, bob in row a.")
    for player in ["ann", "bob"] { later += await_text(player, "has left") }
    expect not later.contains("abandons")
  }, seed: 7)
}

// The rest of this file is a team that plays from nothing but the text that it's sent. Ann works
// inside, while Bob watches the manticore.

// Bob sees to any whim, and to any swallow.
fn tend() {
  view = send("bob", "look")
  for (sign, comfort) in [("ears", "sing"), ("hind leg", "scratch"), ("reflection", "praise")] {
    if view.contains(sign) { _ = send("bob", comfort) }
  }

  if view.contains("Its throat bobs") and not view.contains("Cured!") {
    _ = send("bob", "warn")
    expect send("ann", "out").contains("! bob shouts a warning!")
    expect not await_text("bob", "creak open").contains("still inside")
  }
}

fn work_in(row: Str) {
  wait(3s)  // People take a moment to type.
  tend()
  if not send("ann", "climb {row}").contains("already there") {
    _ = await_text("ann", "ann is in row {row}")
  }
}

// Returns the pains that Bob can see now, such as "a stab at b2".
fn pains() -> List<Text> {
  view = ask("bob", "look")
  list = view.cut_text("its tail: ").1 else return []
  list.cut('.').0.split_text(", ").map(pain => "{pain}")
}

fn teeth_on(nerve: Str) -> List<Text> {
  outline = ask("ann", "nerves")
  line = outline.lines().first_where(line => line.words().first() == nerve) else panic("no nerve")
  line.words().filter(word => word.size == 2).map(word => "{word}")
}

fn silences(nerve: Str, pain: Str) -> Bool {
  work_in("a")
  _ = send("ann", "numb {nerve}")
  is_quiet = not pains().has(pain)
  _ = send("ann", "wake {nerve}")
  is_quiet
}

fn trace_to_twig(pain: Str) -> Text {
  trunk = if teeth_on("red").has(pain.last_bytes(2)) { "red" } else { "blue" }
  branch = if silences("{trunk}1", pain) { "{trunk}1" } else { "{trunk}2" }
  if silences("{branch}a", pain) { "{branch}a" } else { "{branch}b" }
}

// Returns whether that cured the manticore.
fn treat(tooth: Str, twig: Str, tool: Str) -> Bool {
  work_in(tooth[..1])
  if not send("ann", "numb {twig}\n{tool} {tooth}").contains("It will take") {
    _ = send("ann", "wake {twig}")
    return false
  }

  is_cured = await_text("ann", "The bite settles").contains("Cured!")
  _ = send("ann", if is_cured { "out" } else { "wake {twig}" })
  is_cured
}

// Treats each tooth on the pain's twig that flinches, until the pain stops. Returns whether that
// cured the manticore.
fn relieve(pain: Str) -> Bool {
  twig = trace_to_twig(pain)
  throb = pain.replace("stab", "throb")
  for tooth in teeth_on(twig) {
    work_in(tooth[..1])
    if not send("ann", "tap {tooth}").contains("flinches") { continue }
    if pain != throb and treat(tooth, twig, "fill") { return true }
    for _ in 0..2 {
      if pains().has(throb) and treat(tooth, twig, "file") { return true }
    }

    if not pains().has(pain) { break }
  }

  false
}

test "a team that traces each pain cures ever harder manticores" with scenarios {
  set_time_limit(120s)
  with_team(() => {
    expect send("ann", "chart") == "No manticore has left a chart yet.\n"
    for cures in 1..=4 {
      _ = send("bob", "next")
      while not relieve(pains().first() else panic("nothing hurts, but it isn't cured")) {}
      farewell = await_text("bob", "when you're ready")
      expect farewell.contains(": cured ---") and farewell.contains("\n{cures} manticore")
      expect not farewell.contains("still hurts") and not farewell.contains("still inside")
      expect farewell.contains(send("bob", "chart"))
    }
  })
}
