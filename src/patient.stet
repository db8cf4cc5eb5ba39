// Makes up the manticores in the waiting room.
import random { Rng }
import ./bite { Bite }
import ./mouth { Enamel, Mouth, Root }
import ./nerve { trunks }
import ./tooth { Row, Tooth, tooth_count }

// A low tooth can take a filling without standing proud, so not every filling needs the file.
const low_teeth = 6

const names: List<Text> = [
  "Mordred", "Hecuba", "Xerxes", "Gertrude", "Balthazar", "Roxana", "Percival", "Jezebel",
]

const titles: List<Text> = [
  "the Unflossed", "the Peevish", "Eater of Knights", "the Toffee-Fancier", "Bane of Hygienists",
  "the Overdue",
]

pub data Patient { name: Text, mouth: Mouth }

pub fn Patient.first_name(self) -> Text { @name.cut(' ').0 }

// How bad a mouth is, mildest first. Besides these, every mouth has one high tooth. The proud ones
// don't hurt until it's filed.
pub table Grade | cavities: Size | proud_teeth: Size {
  mild          | 1              | 1
  moderate      | 2              | 1
  bad           | 2              | 2
  dire          | 3              | 2
}

// The more manticores the team has cured, the worse a practice patient's mouth is.
pub table practice_grade(cures: Int) -> Grade {
  0    => :mild
  1    => :moderate
  2    => :bad
  else => :dire
}

pub fn next_patient(edit rng: Rng, grade: Grade) -> Patient {
  name = "{names[rng.below(names.size)]} {titles[rng.below(titles.size)]}"
  roots = random_roots(edit rng)
  bite = random_bite(edit rng, grade.proud_teeth)
  var enamel = [Enamel.sound; tooth_count]
  for tooth in shuffled_teeth(edit rng)[..grade.cavities] { enamel[tooth] = :decayed }
  Patient { name, mouth: Mouth { roots, enamel, bite } }
}

// Makes up a manticore that has none of these first names, and none of these whole names.
pub fn patient_not_named(
  edit rng: Rng,
  grade: Grade,
  first_names: [Text],
  whole_names: [Text],
) -> Patient {
  loop {
    patient = next_patient(edit rng, grade)
    is_taken = whole_names.has(patient.name) or first_names.has(patient.first_name())
    if not is_taken { return patient }
  }
}

fn shuffled_teeth(edit rng: Rng) -> List<Tooth> {
  var teeth = List<Tooth>()
  for tooth in 0..tooth_count { teeth.push(tooth) }
  rng.shuffle(edit teeth)
  teeth
}

// Gives each twig one tooth from every row, and has each tooth's pain felt in another on its trunk.
fn random_roots(edit rng: Rng) -> [Root; tooth_count] {
  var roots = [Root { twig: :red1a, felt_at: 0 }; tooth_count]
  var twigs = trunks().flat_map(trunk => trunk.twigs())
  for row in Row.all {
    rng.shuffle(edit twigs)
    for column, twig in twigs { roots[row.tooth(column)].twig = twig }
  }

  for trunk in trunks() {
    ring = shuffled_teeth(edit rng).filter(tooth => trunk.carries(roots[tooth].twig))
    for at, tooth in ring { roots[tooth].felt_at = ring[(at + 1) % ring.size] }
  }

  roots
}

fn random_bite(edit rng: Rng, proud_teeth: Size) -> Bite {
  teeth = shuffled_teeth(edit rng)
  var bite = Bite { heights: [:level; tooth_count] }
  bite.heights[teeth[0]] = :high
  for tooth in teeth[1..].first_items(proud_teeth) { bite.heights[tooth] = :proud }
  for tooth in teeth.last_items(low_teeth) { bite.heights[tooth] = :low }
  bite
}
