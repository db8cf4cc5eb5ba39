// Whole visits, played from nothing but the text that the team is sent.
import server/scenarios
import ./helpers/players { ask, await_text, pains, receive, send, with_team }
import ./helpers/teamwork { treat, work_in }

test "the visit in README.md goes as it's shown" with scenarios {
  steps: List<(Str, Str)> = [
    ("next", "a stab at a1, a throb at b8"),
    ("climb a", "ann is in row a"),
    ("numb red1", "nothing hurts"),
    ("wake red1", "a stab at a1, a throb at b8"),
    ("numb red1a", "nothing hurts"),
    ("wake red1a", "a stab at a1, a throb at b8"),
    ("tap a4", "It clutches its cheek: a stab at a1"),
    ("numb red1a", "nothing hurts"),
    ("fill a4", "ann has filled a4"),
    ("out", "ann is outside"),
    ("dismiss", "You found 1 of 2 troubles"),
  ]
  with_team(() => {
    for (line, sight) in steps {
      _ = receive("bob")
      _ = send("ann", line)
      _ = await_text("bob", sight)
    }
  }, seed: 7)
}

fn teeth_on(nerve: Str) -> List<Text> {
  outline = ask("ann", "nerves")
  line = outline.lines().first_where(line => line.words().first() == nerve) else panic("no nerve")
  line.words().filter(word => word.size == 2).map(word => "{word}")
}

fn silences(nerve: Str, pain: Str) -> Bool {
  work_in("a")
  _ = send("ann", "numb {nerve}")
  is_quiet = not pains().has(pain)
  _ = send("ann", "wake {nerve}")
  is_quiet
}

fn trace_to_twig(pain: Str) -> Text {
  trunk = if teeth_on("red").has(pain.last_bytes(2)) { "red" } else { "blue" }
  branch = if silences("{trunk}1", pain) { "{trunk}1" } else { "{trunk}2" }
  if silences("{branch}a", pain) { "{branch}a" } else { "{branch}b" }
}

// Treats each tooth on the pain's twig that flinches, until the pain stops. Returns whether that
// cured the manticore.
fn relieve(pain: Str) -> Bool {
  twig = trace_to_twig(pain)
  throb = pain.replace("stab", "throb")
  for tooth in teeth_on(twig) {
    work_in(tooth[..1])
    if not send("ann", "tap {tooth}").contains("flinches") { continue }
    if pain != throb and treat(tooth, twig, "fill") { return true }
    for _ in 0..2 {
      if pains().has(throb) and treat(tooth, twig, "file") { return true }
    }

    if not pains().has(pain) { break }
  }

  false
}

test "a team that traces each pain cures ever harder manticores" with scenarios {
  set_time_limit(120s)
  with_team(() => {
    expect send("ann", "chart") == "No manticore has left a chart yet.\n"
    for cures in 1..=4 {
      _ = send("bob", "next")
      while not relieve(pains().first() else panic("nothing hurts, but it isn't cured")) {}
      farewell = await_text("bob", "when you're ready")
      expect farewell.contains(": cured ---") and farewell.contains("\n{cures} manticore")
      expect not farewell.contains("still hurts") and not farewell.contains("still inside")
      expect farewell.contains(send("bob", "chart"))
    }
  })
}
