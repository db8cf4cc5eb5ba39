// Makes up the manticores in the waiting room.
import random { Rng }
import ./bite { Bite }
import ./mouth { Enamel, Mouth, Root }
import ./nerve { trunks }
import ./tooth { Row, Tooth, tooth_count }

// A low tooth can take a filling without standing proud, so not every filling needs the file.
const low_teeth = 6

const names: List<Text> = [
  "Mordred", "Hecuba", "Xerxes", "Gertrude", "Balthazar", "Roxana", "Percival", "Jezebel",
]

const titles: List<Text> = [
  "the Unflossed", "the Peevish", "Eater of Knights", "the Toffee-Fancier", "Bane of Hygienists",
  "the Overdue",
]

pub data Patient { name: Text, mouth: Mouth }

pub fn Patient.first_name(self) -> Text { @name.cut(' ').0 }

// Besides these, every mouth has one high tooth. The proud ones don't hurt until it's filed.
data Difficulty { cavities: Size, proud_teeth: Size }

table difficulty_after(cures: Int) -> Difficulty {
  0    => Difficulty { cavities: 1, proud_teeth: 1 }
  1    => Difficulty { cavities: 2, proud_teeth: 1 }
  2    => Difficulty { cavities: 2, proud_teeth: 2 }
  else => Difficulty { cavities: 3, proud_teeth: 2 }
}

// The more manticores the team has cured, the worse the next one's mouth is.
pub fn next_patient(edit rng: Rng, cures: Int) -> Patient {
  difficulty = difficulty_after(cures)
  name = "{names[rng.below(names.size)]} {titles[rng.below(titles.size)]}"
  roots = random_roots(edit rng)
  bite = random_bite(edit rng, difficulty.proud_teeth)
  var enamel = [Enamel.sound; tooth_count]
  for tooth in shuffled_teeth(edit rng)[..difficulty.cavities] { enamel[tooth] = :decayed }
  Patient { name, mouth: Mouth { roots, enamel, bite } }
}

// Makes up a manticore with none of these names, whether whole or first. Its mouth is the kind that
// follows `grade` cures.
pub fn patient_not_named(edit rng: Rng, grade: Int, taken: [Text]) -> Patient {
  loop {
    patient = next_patient(edit rng, grade)
    if not taken.has(patient.name) and not taken.has(patient.first_name()) { return patient }
  }
}

fn shuffled_teeth(edit rng: Rng) -> List<Tooth> {
  var teeth = List<Tooth>()
  for tooth in 0..tooth_count { teeth.push(tooth) }
  rng.shuffle(edit teeth)
  teeth
}

// Gives each twig one tooth from every row, and has each tooth's pain felt in another on its trunk.
fn random_roots(edit rng: Rng) -> [Root; tooth_count] {
  var roots = [Root { twig: :red1a, felt_at: 0 }; tooth_count]
  var twigs = trunks().flat_map(trunk => trunk.twigs())
  for row in Row.all {
    rng.shuffle(edit twigs)
    for column, twig in twigs { roots[row.tooth(column)].twig = twig }
  }

  for trunk in trunks() {
    ring = shuffled_teeth(edit rng).filter(tooth => trunk.carries(roots[tooth].twig))
    for at, tooth in ring { roots[tooth].felt_at = ring[(at + 1) % ring.size] }
  }

  roots
}

fn random_bite(edit rng: Rng, proud_teeth: Size) -> Bite {
  teeth = shuffled_teeth(edit rng)
  var bite = Bite { heights: [:level; tooth_count] }
  bite.heights[teeth[0]] = :high
  for tooth in teeth[1..].first_items(proud_teeth) { bite.heights[tooth] = :proud }
  for tooth in teeth.last_items(low_teeth) { bite.heights[tooth] = :low }
  bite
}
