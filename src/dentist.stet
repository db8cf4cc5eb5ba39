// Where a player is, and what they're busy with.
import ./day { Number }
import ./mouth { Trouble }
import ./tooth { Row, Tooth }
import ./treatment { Treatment }

const seconds_per_row = 2

pub const max_depth = 3 * seconds_per_row

// How far inside a player is, in seconds of climbing. 0 is outside.
pub type Depth = Int where 0 <= it <= max_depth

pub type Job = climbing(to: Depth) | treating(Treatment)

// `minding` is the waiting manticore that they're keeping company. Only someone outside can.
pub data Dentist { name: Text, depth: Depth = 0, job: Job? = none, minding: Number? = none }

pub fn depth_of(row: Row) -> Depth { (Int(row) + 1) * seconds_per_row }

pub fn row_at(depth: Depth) -> Row? { Row.all.first_where(row => depth_of(row) == depth) }

pub fn Dentist.is_outside(self) -> Bool { @depth == 0 }

// Whether they can see the signs that the manticore in the chair gives.
pub fn Dentist.is_watching(self) -> Bool { @is_outside() and @minding is none }

// Whether they're inside, with their hands free.
pub spec fn Dentist.is_ready(self) -> Bool { @depth > 0 and @job is none }

pub fn Dentist.is_treating(self, tooth: Tooth) -> Bool {
  @job is :treating(treatment) and treatment.suspect.tooth == tooth
}

// Whether they've typed `out`, and are finishing a treatment first.
pub fn Dentist.is_finishing(self) -> Bool {
  @job is :treating(treatment) and treatment.afterward == :climb_out
}

// What they're treating, if anything.
pub spec fn Dentist.suspect(self) -> Trouble? {
  if @job is :treating(treatment) { treatment.suspect } else { none }
}

pub spec fn Dentist.work_left(self) -> Int {
  if @job is :treating(treatment) { treatment.seconds_left } else { 0 }
}

// Whether this treatment of theirs is in its last second.
pub spec fn Dentist.is_about_to_end(self, suspect: Trouble) -> Bool {
  @job is :treating(treatment) and treatment.suspect == suspect and treatment.seconds_left <= 1
}

// Whether they'll be outside in this many seconds, and stay there, with no further command.
pub spec fn Dentist.is_out_within(self, seconds: Int) -> Bool {
  (@depth == 0 and @job is none)
    or (@depth <= seconds and @job == :climbing(0))
    or (@job is :treating(treatment)
      and treatment.afterward == :climb_out
      and treatment.seconds_left + @depth <= seconds)
}

// Lets a second pass, and returns the job if that finished it.
pub fn Dentist.tick(edit self) -> Job? {
  match try @job {
    :climbing(to) => {
      @depth += (to - @depth).sign()
      if @depth != to { return none }
    }
    :treating(treatment) => {
      if treatment.seconds_left > 1 {
        @job = :treating(Treatment { ..treatment, seconds_left: treatment.seconds_left - 1 })
        return none
      }
    }
  }

  @job.take()
}

test "a climb takes two seconds for each row" {
  var ann = Dentist { name: "ann", depth: depth_of(:c), job: :climbing(depth_of(:a)) }
  for _ in 0..3 { expect ann.tick() is none }
  expect row_at(ann.depth) is none
  expect ann.tick() == :climbing(depth_of(:a))
  expect row_at(ann.depth) == :a and ann.job is none
}
