// What becomes of the lines that players send, and how fast they're taken.
import net
import tasks
import server/scenarios { wait }
import /src/main { with_server }
import ./helpers/players { drop_in, join, receive, send, with_team }

test "players hear each other, and a mistake costs only some advice" with scenarios {
  with_team(() => {
    expect send("ann", "floss") == "That isn't a command. Try `help`.\n"
    expect send("ann", "") == ""
    expect send("ann", "say {"a".repeat(397)}") == "That line is too long.\n"
    expect send("ann", "help").contains("say WORDS")
    expect send("ann", "say Open wide\r") == "ann says: Open wide\n"
    expect receive("bob") == "ann says: Open wide\n"
  })
}

test "a last line with no newline is ignored" with scenarios {
  with_server(() => {
    ann = net.connect("127.0.0.1", 8090)
    ann.add("ann\n")
    join(["bob"])
    ann.add("say one\nsay two")
    Net.shutdown(ann)
    var heard = List<u8>()
    while ann.next() is some(more) { heard += more }
    expect heard.utf8_lossy().ends_with("bob joins the team.\nann says: one\nGoodbye.\n")
    expect receive("bob") == "ann says: one\nann has gone home.\n"
  }, seed: 7)
}

test "a flood of lines is slowed down, and none is lost" with scenarios {
  with_team(() => {
    _ = send("ann", "say hi\n".repeat(100))
    expect receive("bob").lines().size < 30
    wait(20s)
    expect send("ann", "say done").ends_with("ann says: hi\nann says: done\n")
  })
}

test "a player is told again if more lines are dropped a minute later" with scenarios {
  with_team(() => {
    for lines in [1100, 600] {
      heard = send("ann", "say x\n".repeat(lines))
      wait(1m, jumps: 1000)
      expect (heard + receive("ann")).count("Slow down. Your lines are being dropped.") == 1
    }

    expect not receive("bob").contains("Slow down.")
  }, seed: 7)
}

type Paste = Int where 0 <= it <= 40

type Lull = Int where 0 <= it <= 7

test "a player is told of each dropped line, unless they were told in the last 5 seconds" (
  pastes: [(Paste, Lull); 12],
) with scenarios {
  with_team(() => {
    _ = send("ann", "say x\n".repeat(1000))
    var replies = List<(MonotonicTime, Text)>()
    for number, (lines, lull) in pastes {
      sent_at = Clock.monotonic()
      replies.push((sent_at, send("ann", "say {number}\n".repeat(lines))))
      wait(Duration.from_seconds(lull), jumps: 1000)
    }

    // What Bob never hears was dropped.
    wait(4m, jumps: 2000)
    heard = receive("bob")
    var notices = List<MonotonicTime>()
    for number, (sent_at, reply) in replies {
      has_lost_lines = heard.count("says: {number}\n") < pastes[number].0
      is_due = has_lost_lines and notices.all(told_at => sent_at - told_at >= 5s)
      expect reply.count("Slow down.") == if is_due { 1 } else { 0 }
      if is_due { notices.push(sent_at) }
    }
  })
}

test "reconnecting doesn't earn a new burst of lines" with scenarios {
  with_server(() => {
    join(["bob"])
    start = Clock.monotonic()
    for _ in 0..5 { drop_in("eve", "say x\n".repeat(20)) }
    expect Clock.monotonic() - start >= 16s
    expect receive("bob").count("eve says: x") == 100
  })
}

type Alias = eve | mallory | trudy

type Chatter = Int where 0 <= it <= 25

type Visits = List<(Alias, Chatter)> where it.size <= 20

test "however two clients come and go, the team hears no more than two players' pace" (
  visits: Visits,
) with scenarios {
  with_server(() => {
    join(["bob"])
    start = Clock.monotonic()
    _ = tasks.map(["a", "b"], client => {
      for (alias, lines) in visits { drop_in("{alias.name}{client}", "say x\n".repeat(lines)) }
      for _ in 0..25 { drop_in(client, "") }
    })

    allowed = 2 * (20 + (Clock.monotonic() - start).ms() / 200)
    heard = receive("bob")
    expect heard.count("joins the team") == 2 * (visits.size + 25)
    expect heard.count("says: x") == 2 * visits.sum(visit => visit.1)
    expect heard.count("joins the team") + heard.count("says: x") <= allowed
  })
}
