// Runs the built server on real sockets, with the largest team and the longest lines that it
// allows.
import exec
import net
import settings
import tasks

const team_size = 100
const burst = 20
const tooth_count = 24

// Reads until `wanted` has arrived this many times.
fn await_text(player: net.Conn, wanted: Str, times: Int = 1) -> Text {
  var heard = ""
  while heard.count(wanted) < times {
    more = tasks.limit_waits(60s, () => player.next()) else panic("never heard {wanted}")
    heard.add(more.utf8_lossy())
  }

  heard
}

fn name_for(number: Int) -> Text {
  letters = "abcdefghij".char_list()
  "{letters[number / 10]}{letters[number % 10]}"
}

fn row_for(number: Size) -> Char { "abc".char_list()[number % 3] }

fn main() {
  program = Env.get("PROGRAM") else panic("PROGRAM isn't set")
  port = settings.port("PORT") else panic("PORT isn't set")
  command = exec.any_program(program, ["--listen", "127.0.0.1:{port}"])
  :started(server) = exec.start(command, exec.Start { output: :pipe, error: :inherit })
    else panic("the server didn't start")
  if Exec.stream(server, :output)?.next() is none { panic("the server didn't start") }

  var team = List<net.Conn>()
  for number in 0..team_size {
    player = net.connect("127.0.0.1", port)
    player.add("{name_for(number)}\n".bytes)
    _ = await_text(player, "joins the team")
    team.push(player)
  }

  latecomer = net.connect("127.0.0.1", port)
  latecomer.add("late\n".bytes)
  _ = await_text(latecomer, "The surgery is full.")

  speech = "a".repeat(396)
  for player in team { player.add("say {speech}\n".repeat(burst).bytes) }

  // They read together, since the server drops a player who stops reading for too long.
  _ = tasks.map(team, player => await_text(player, speech, team_size * burst).size)

  // With a dentist on every tooth and the whole team repeating `out`, each tooth is filed once.
  team[0].add("next\n".bytes)
  for player in team { _ = await_text(player, "opens wide") }
  for number, player in team { player.add("climb {row_for(number)}\n".bytes) }
  for player in team { _ = await_text(player, "is in row", team_size) }
  team[0].add("numb red\nnumb blue\n".bytes)
  _ = await_text(team[0], "numbs blue")
  for number, player in team {
    filing = if number < tooth_count { "file {row_for(number)}{number / 3 + 1}\n" } else { "" }
    player.add("{filing}{"out\n".repeat(burst - 1)}".bytes)
  }

  for player in team {
    heard = await_text(player, "is outside, dripping", team_size)
    if heard.count("will finish") != tooth_count { panic("a finish wasn't announced just once") }
    if heard.count("has filed") != tooth_count { panic("a tooth wasn't filed just once") }
  }

  // On the real clock, the whole team can dawdle in the back row and still get out, even with a
  // long line unfinished as the warning comes, and a flood of talk ahead of each `out`.
  for player in team { player.add("climb c\nlook\nnerves\nhelp\n".bytes) }
  for player in team { _ = await_text(player, "is in row c", team_size) }
  for player in team[1..] { player.add("x".repeat(504).bytes) }
  team[0].add("dismiss\n".bytes)
  for player in team { _ = await_text(player, "The jaws close in 12 seconds.") }
  _ = tasks.sleep(4s)
  for player in team { player.add("{"say x\n".repeat(60)}out\n".bytes) }
  for player in team {
    heard = await_text(player, "The chart of")
    if heard.count("is outside, dripping") != team_size { panic("someone didn't get out") }
  }

  // The whole team can mind one manticore, and closing time frees them all.
  team[0].add("open\n".bytes)
  for player in team { _ = await_text(player, "--- Day 1:") }
  for player in team { player.add("mind 4\n".bytes) }
  for player in team { _ = await_text(player, "goes to mind", team_size) }
  for player in team { player.add("day\n".bytes) }
  for player in team { _ = await_text(player, "minded by") }
  team[0].add("close\n".bytes)
  for player in team { _ = await_text(player, "stops minding", team_size) }

  // Nobody is dropped when every line of the team's burst sends everyone a ledger.
  _ = tasks.sleep(4s)
  for player in team {
    player.add("{"open\nclose\n".repeat(burst / 2)}say done\n".bytes)
  }

  _ = tasks.map(team, player => await_text(player, "says: done", team_size).size)

  // A client that has finished sending still has all of its lines obeyed.
  team[0].add("{"say y\n".repeat(25)}say farewell\n".bytes)
  Net.shutdown(team[0])
  _ = await_text(team[0], "says: farewell")

  if exec.stop(server, :term, 10s) is not :exited(0) { panic("the server didn't stop cleanly") }
}
