// Careful treatment, in which Ann works inside while Bob watches the manticore.
import server/scenarios { wait }
import ./players { await_text, send }

// Bob sees to any whim, and to any swallow.
fn tend() {
  view = send("bob", "look")
  for (sign, comfort) in [("ears", "sing"), ("hind leg", "scratch"), ("reflection", "praise")] {
    if view.contains(sign) { _ = send("bob", comfort) }
  }

  if view.contains("Its throat bobs") and not view.contains("Cured!") {
    _ = send("bob", "warn")
    expect send("ann", "out").contains("! bob shouts a warning!")
    expect not await_text("bob", "creak open").contains("still inside")
  }
}

pub fn work_in(row: Str) {
  wait(3s)  // People take a moment to type.
  tend()
  if not send("ann", "climb {row}").contains("already there") {
    _ = await_text("ann", "ann is in row {row}")
  }
}

// Returns whether that cured the manticore.
pub fn treat(tooth: Str, twig: Str, tool: Str) -> Bool {
  work_in(tooth[..1])
  if not send("ann", "numb {twig}\n{tool} {tooth}").contains("It will take") {
    _ = send("ann", "wake {twig}")
    return false
  }

  is_cured = await_text("ann", "The bite settles").contains("Cured!")
  _ = send("ann", if is_cured { "out" } else { "wake {twig}" })
  is_cured
}
