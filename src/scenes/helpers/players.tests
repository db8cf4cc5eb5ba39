// How a scene sets up a team, and how its players type and listen.
import net
import server/scenarios { write_bytes, write_bytes_until }
import /src/main { default_seed, with_server }

// Ann and Bob have joined, and the chair is empty.
pub fn with_team(scenario: fn(), seed: Int = default_seed) {
  with_server(() => {
    join(["ann", "bob"])
    scenario()
  }, seed)
}

// Ann and Bob are outside the first practice patient.
pub fn with_practice(scenario: fn(), seed: Int = default_seed) {
  with_team(() => {
    _ = send("ann", "next")
    scenario()
  }, seed)
}

// Ann and Bob are outside a mouth with a cavity in a4 and a pressure point at b7, both on red1a.
pub fn with_roxana(scenario: fn()) { with_practice(scenario, seed: 7) }

// Returns what the player has been sent since they last looked.
pub fn receive(player: Str) -> Text { write_bytes(player, "", 200ms).bytes().utf8_lossy() }

// Types a line, and returns all that the player has been sent since they last looked.
pub fn send(player: Str, line: Str) -> Text {
  write_bytes(player, "{line}\n", 200ms).bytes().utf8_lossy()
}

// Types a line, and returns just what that brings.
pub fn ask(player: Str, line: Str) -> Text {
  _ = receive(player)
  send(player, line)
}

// Returns all that the player is sent until the wanted text arrives.
pub fn await_text(player: Str, wanted: Str) -> Text {
  heard = write_bytes_until(player, "", 20m, reply => reply.bytes().contains(wanted)).bytes()
  expect heard.utf8_lossy().contains(wanted)
  heard.utf8_lossy()
}

// As `await_text`, where the text has to come with this tick from now.
pub fn await_in(seconds: Int, player: Str, wanted: Str) -> Text {
  start = Clock.monotonic()
  heard = await_text(player, wanted)
  expect (Clock.monotonic() - start).ms().ceil_div(1000) == seconds
  heard
}

pub fn join(players: [Str]) {
  for player in players {
    expect send(player, player).contains("{player} joins the team.")
  }

  for player in players { _ = receive(player) }
}

// Joins, sends these lines, and stays until the server hangs up.
pub fn drop_in(name: Str, lines: Str) {
  visitor = net.connect("127.0.0.1", 8090)
  visitor.add("{name}\n{lines}")
  Net.shutdown(visitor)
  while visitor.next() is not none {}
}

pub fn climb(player: Str, row: Str) {
  _ = send(player, "climb {row}")
  _ = await_text(player, "{player} is in row {row}")
}

// Returns the pains that Bob can see now, such as "a stab at b2".
pub fn pains() -> List<Text> {
  view = ask("bob", "look")
  list = view.cut_text("its tail: ").1 else return []
  list.cut('.').0.split_text(", ").map(pain => "{pain}")
}
