// How a scene reads the day's ledger, and looks up what it doesn't show.
import server/scenarios { wait }
import /src/day { Day, Number }
import /src/main { server_rng }
import /src/mouth { Mouth }
import ./players { ask }

// Returns a manticore's line in the ledger.
pub fn entry(number: Int) -> Text {
  ledger = ask("ann", "day")
  ledger.lines().first_where(line => line.starts_with("{number}  ")) else panic("no such line")
}

pub fn seconds_into_day() -> Int {
  900 - (ask("ann", "day").words().get(3)?.to_int() else panic("the ledger has no time"))
}

// Waits until the day has run for this long.
pub fn wait_for_second(second: Int) {
  wait(Duration.from_seconds(second - seconds_into_day() - 1), jumps: 1000)
  while seconds_into_day() < second {}
}

// The mouth that this number has on the first day, with the default seed and no practice before it.
pub fn booked_mouth(number: Number) -> Mouth {
  var rng = server_rng()
  Day(none, edit rng).booking(number).patient.mouth
}
