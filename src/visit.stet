// One manticore's time in the chair.
import random { Rng }
import ./dentist { Dentist }
import ./event { Care, Event }
import ./jaws { Calm, Jaws }
import ./mouth { Mouth }
import ./patient { Patient }

pub data Visit {
  name: Text,
  mouth: Mouth,
  jaws: Jaws,
  is_leaving: Bool = false,  // It leaves when its jaws next shut.
}

fn random_calm(edit rng: Rng) -> Calm { rng.between(40, 70) }

pub fn Visit.new(patient: Patient, edit rng: Rng) -> Visit {
  claim result.jaws.phase == :relaxed

  Visit { name: patient.name, mouth: patient.mouth, jaws: Jaws(random_calm(edit rng)) }
}

pub fn Visit.attend(edit self, dentist: Dentist, care: Care) -> List<Event> {
  match care {
    :dismiss => {
      @is_leaving = true
      [:dismissed(dentist.name)]
    }
  }
}

// Lets a second pass.
pub fn Visit.tick(edit self, edit rng: Rng) -> List<Event> {
  claim @jaws.follows_fairly(old @jaws)
  claim if @jaws.phase == :closing and old @jaws.phase != :closing {
    result.has(:closing(@is_leaving))
  }

  phase = @jaws.tick(@is_leaving, random_calm(edit rng)) else return []
  match phase {
    :gulping => [:gulping]
    :closing => [:closing(@is_leaving)]
    :shut => [:shut]
    :relaxed => [:opened]
  }
}
