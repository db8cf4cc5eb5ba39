// Runs the built server on real sockets, with the largest team and the longest lines that it
// allows.
import exec
import net
import settings

const team_size = 100

// Reads until `wanted` has arrived this many times.
fn await_text(player: net.Conn, wanted: Str, times: Int = 1) {
  var heard = ""
  while heard.count(wanted) < times {
    heard.add((player.next() else panic("never heard {wanted}")).utf8_lossy())
  }
}

fn name_for(number: Int) -> Text {
  letters = "abcdefghij".char_list()
  "{letters[number / 10]}{letters[number % 10]}"
}

fn main() {
  program = Env.get("PROGRAM") else panic("PROGRAM isn't set")
  port = settings.port("PORT") else panic("PORT isn't set")
  command = exec.any_program(program, ["--listen", "127.0.0.1:{port}"])
  :started(server) = exec.start(command, exec.Start { output: :pipe, error: :inherit })
    else panic("the server didn't start")
  if Exec.stream(server, :output)?.next() is none { panic("the server didn't start") }

  var team = List<net.Conn>()
  for number in 0..team_size {
    player = net.connect("127.0.0.1", port)
    player.add("{name_for(number)}\n".bytes)
    await_text(player, "joins the team")
    team.push(player)
  }

  latecomer = net.connect("127.0.0.1", port)
  latecomer.add("late\n".bytes)
  await_text(latecomer, "The surgery is full.")

  speech = "a".repeat(1020)
  for player in team { player.add("say {speech}\n".bytes) }
  for player in team { await_text(player, speech, team_size) }

  if exec.stop(server, :term, 10s) is not :exited(0) { panic("the server didn't stop cleanly") }
}
