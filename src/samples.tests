// What several modules' tests share.
import random { Rng }
import ./bite { Bite }
import ./mouth { Ailment, Complaint, Mouth, Root, Trouble }
import ./nerve { Nerve }
import ./patient { Patient }
import ./tooth { Tooth, teeth_per_row, tooth_count, tooth_named }
import ./visit { Visit }

// Who acts in a random game.
pub type Teammate = ann | bob | cat

pub fn at(name: Str) -> Tooth { tooth_named(name) else panic("no such tooth") }

pub fn trouble(name: Str, ailment: Ailment) -> Trouble { Trouble { tooth: at(name), ailment } }

pub fn felt(name: Str, ailment: Ailment) -> Complaint { Complaint { felt_at: at(name), ailment } }

// Each column has a twig, from red1a to blue2b, and pain is felt one row further back. There's a
// cavity in a2, and a7 is high. It shelters c4, which is proud.
pub fn sample_mouth() -> Mouth {
  twigs = Nerve.red.twigs() + Nerve.blue.twigs()
  var sample = Mouth {
    roots: [Root { twig: :red1a, felt_at: 0 }; tooth_count],
    enamel: [:sound; tooth_count],
    bite: Bite { heights: [:level; tooth_count] },
  }

  for tooth in 0..tooth_count {
    felt_at = (tooth + teeth_per_row) % tooth_count
    sample.roots[tooth] = Root { twig: twigs[tooth % teeth_per_row], felt_at }
  }

  sample.enamel[at("a2")] = :decayed
  sample.bite.heights[at("a7")] = :high
  sample.bite.heights[at("c4")] = :proud
  sample
}

// Max has just sat down, with the sample mouth.
pub fn sample_visit(edit rng: Rng) -> Visit {
  Visit(Patient { name: "Max", mouth: sample_mouth() }, edit rng)
}
