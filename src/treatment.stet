// A filling or a filing that's under way.
import ./mouth { Ailment, Trouble }

const filling_seconds = 8
const filing_seconds = 4

// How much of a treatment is left. A filling is the longest.
pub type WorkSeconds = Int where 1 <= it <= filling_seconds

// What a player does once their treatment is over.
pub type Afterward = stay | climb_out

pub data Treatment { suspect: Trouble, seconds_left: WorkSeconds, afterward: Afterward = :stay }

table seconds_to_treat(ailment: Ailment) -> WorkSeconds {
  :cavity   => filling_seconds
  :pressure => filing_seconds
}

pub fn Treatment.new(suspect: Trouble) -> Treatment {
  Treatment { suspect, seconds_left: seconds_to_treat(suspect.ailment) }
}
