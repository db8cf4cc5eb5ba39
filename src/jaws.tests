// Returns each phase that begins in the first 70 seconds, and when.
fn timeline(leaves_at: Int) -> List<(Int, Phase)> {
  var jaws = Jaws(40), changes = List<(Int, Phase)>()
  for second in 1..=70 {
    if jaws.tick(second >= leaves_at, 40) is some(phase) { changes.push((second, phase)) }
  }

  changes
}

test "a swallow is seen, then announced, then over" {
  expect timeline(99) == [(40, :gulping), (52, :closing), (64, :shut), (67, :relaxed)]
}

test "a manticore that leaves gives the whole warning, whenever it decides to" {
  leaves_at = each(1..64)
  warned_at = min(leaves_at, 52)
  changes = timeline(leaves_at).filter(change => change.1 != :gulping)
  expect changes[..2] == [(warned_at, :closing), (warned_at + 12, :shut)]
}
