// The cycle of swallows, a second at a time.
import ./dentist { Depth, max_depth }

pub const warning_seconds = 12
const gulping_seconds = 12
const shut_seconds = 3

// Even from the back row, the warning leaves six seconds to read it and type `out`.
claim warning_seconds >= max_depth + 6

// How long the manticore can hold still between swallows.
pub type Calm = Int where 40 <= it <= 70

// While it's `gulping`, only those outside can tell that a swallow is coming. Once it's `closing`,
// everyone has been warned.
pub type Phase = relaxed | gulping | closing | shut

pub type Jaws { pub readonly phase: Phase, pub readonly seconds_left: Int }
  claim 1 <= @seconds_left <= 70

pub fn Jaws.new(calm: Calm) -> Jaws { Jaws { phase: :relaxed, seconds_left: calm } }

// Returns none unless a swallow is on its way.
pub fn Jaws.seconds_until_shut(self) -> Int? {
  match @phase {
    :gulping => @seconds_left + warning_seconds
    :closing => @seconds_left
    :relaxed | :shut => none
  }
}

// Whether someone this deep can work for this long before they climb out. The work has to end by
// the time the jaws shut, and mustn't cost them an escape that they could still make.
pub fn Jaws.leave_time_to_finish(self, work_seconds: Int, depth: Depth) -> Bool {
  until_shut = @seconds_until_shut() else return true
  can_escape = depth <= until_shut
  work_seconds <= if can_escape { until_shut - depth } else { until_shut }
}

pub spec fn Jaws.may_shut(self) -> Bool {
  @phase == :shut or (@phase == :closing and @seconds_left == 1)
}

// Whether the jaws may go from `before` to this in a second: a warning starts at its full length,
// counts down by one, and has to run out before they shut.
pub spec fn Jaws.follows_fairly(self, before: Jaws) -> Bool {
  match @phase {
    :closing => @seconds_left == if before.phase == :closing { before.seconds_left - 1 } else { 12 }
    :shut => before.may_shut()
    :relaxed | :gulping => before.phase != :closing
  }
}

// Lets a second pass, and returns the phase that it began, if any. A manticore in a hurry
// doesn't wait for its next swallow.
pub fn Jaws.tick(edit self, is_hurried: Bool, next_calm: Calm) -> Phase? {
  claim @follows_fairly(old self)
  claim result == if @phase == old @phase { none } else { @phase }

  is_cut_short = is_hurried and @phase is :relaxed | :gulping
  if @seconds_left > 1 and not is_cut_short {
    @seconds_left -= 1
    return none
  }

  self = match @phase {
    :relaxed if not is_hurried => Jaws { phase: :gulping, seconds_left: gulping_seconds }
    :relaxed | :gulping => Jaws { phase: :closing, seconds_left: warning_seconds }
    :closing => Jaws { phase: :shut, seconds_left: shut_seconds }
    :shut => Jaws(next_calm)
  }

  @phase
}
