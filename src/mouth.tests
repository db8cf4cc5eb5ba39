import ./samples { at, felt, sample_mouth, trouble }

test "troubles are felt in the wrong teeth" {
  expect sample_mouth().troubles() == [trouble("a2", :cavity), trouble("a7", :pressure)]
  expect sample_mouth().complaints() == [felt("b2", :cavity), felt("b7", :pressure)]
}

test "only the nerves above the real tooth silence a pain, until they wake" {
  nerve = each(Nerve.all)
  var mouth = sample_mouth()
  mouth.numb(nerve)
  expect mouth.complaints().has(felt("b2", :cavity)) == (nerve is not :red | :red1 | :red1b)
  mouth.wake(nerve)
  expect mouth == sample_mouth()
}

test "numbing the tooth where a pain is felt doesn't help" {
  var mouth = sample_mouth()
  mouth.roots[at("a2")].felt_at = at("b1")
  mouth.numb(:red1a)
  expect mouth.is_numb(at("b1")) and mouth.complaints().has(felt("b1", :cavity))
}

test "a tooth stays numb while any nerve above it is" {
  var mouth = sample_mouth()
  mouth.numb(:red)
  mouth.numb(:red1b)
  mouth.wake(each(Nerve.red, Nerve.red1b))
  expect mouth.is_numb(at("a2"))
}

test "a tap jars live neighbors, and stops at the end of the row" {
  var mouth = sample_mouth()
  mouth.enamel[at("b8")] = :decayed
  expect mouth.tap(at(each("a1", "a2", "a3"))) == [felt("b2", :cavity)]
  expect mouth.tap(at(each("a4", "b2", "c1"))) == []
  mouth.numb(:red1b)
  expect mouth.tap(at("a2")) == []
}

test "a filling can turn a cavity into a pressure point" {
  var mouth = sample_mouth()
  mouth.bite = Bite { heights: [:level; tooth_count] }
  mouth.treat(trouble("a2", :cavity))
  expect mouth.troubles() == [trouble("a2", :pressure)]
}

test "any mouth is cured by treating what's wrong with it" (start: Mouth) {
  var mouth = copy start

  // A tooth can take one filling and five filings at most.
  for _ in 0..6 * tooth_count { mouth.treat(mouth.troubles().first() else break) }
  expect mouth.troubles() == []
}
