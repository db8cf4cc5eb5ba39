// The nerves: two trunks, each forking into two branches, each forking into two twigs.

pub table Nerve | parent: Nerve? {
  red           | none
  red1          | :red
  red1a         | :red1
  red1b         | :red1
  red2          | :red
  red2a         | :red2
  red2b         | :red2
  blue          | none
  blue1         | :blue
  blue1a        | :blue1
  blue1b        | :blue1
  blue2         | :blue
  blue2a        | :blue2
  blue2b        | :blue2
}

// Whether pain in `other` has to pass through this nerve on its way to the brain.
pub fn Nerve.carries(self, other: Nerve) -> Bool {
  other == self or other.parent == self or other.parent?.parent == self
}

pub fn trunks() -> List<Nerve> { Nerve.all.filter(nerve => nerve.parent is none) }

// Returns the ends of this nerve's branches, which is where teeth are attached.
pub fn Nerve.twigs(self) -> List<Nerve> {
  Nerve.all.filter(end => @carries(end) and Nerve.all.all(other => other.parent != end))
}

expect trunks() == [:red, :blue]
expect Nerve.red.twigs() == [:red1a, :red1b, :red2a, :red2b]
expect Nerve.blue2a.twigs() == [:blue2a]

test "a nerve carries exactly the nerves that are named after it" {
  nerve = each(Nerve.all)
  other = each(Nerve.all)
  expect nerve.carries(other) == other.name.starts_with(nerve.name)
}
