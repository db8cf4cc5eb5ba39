// One manticore's time in the chair.
import random { Rng }
import ./chart { Chart }
import ./dentist { Dentist, Job, depth_of }
import ./event { Care, Event, Refusal }
import ./jaws { Calm, Jaws }
import ./mouth { Mouth, Trouble }
import ./patient { Patient }
import ./temper { Temper }
import ./tooth { Tooth, row_of }
import ./treatment { Treatment }

pub data Visit {
  name: Text,
  mouth: Mouth,
  jaws: Jaws,
  chart: Chart,
  temper: Temper = Temper {},
  is_swallow_announced: Bool = false,  // Whether a colleague has warned of the coming swallow.
  is_leaving: Bool = false,            // It leaves when its jaws next shut.
}

fn random_calm(edit rng: Rng) -> Calm { rng.between(40, 70) }

pub fn Visit.new(patient: Patient, edit rng: Rng) -> Visit {
  claim result.jaws.phase == :relaxed

  Visit {
    name: patient.name,
    mouth: patient.mouth,
    jaws: Jaws(random_calm(edit rng)),
    chart: Chart(patient.mouth),
  }
}

pub fn Visit.is_cured(self) -> Bool {
  claim result == every trouble: Trouble { not @mouth.has(trouble.tooth, trouble.ailment) }

  @mouth.troubles().is_empty()
}

fn check_inside(dentist: Dentist) {
  if dentist.job is not none { fail Refusal.busy }
  if dentist.is_outside() { fail Refusal.not_inside }
}

fn check_outside(dentist: Dentist) {
  if not dentist.is_outside() { fail Refusal.not_outside }
  if dentist.minding is not none { fail Refusal.minding }
}

fn check_reach(dentist: Dentist, tooth: Tooth) {
  if dentist.job is not none { fail Refusal.busy }
  if dentist.depth != depth_of(row_of(tooth)) { fail Refusal.wrong_row }
}

pub fn Visit.attend(edit self, dentist: Dentist, care: Care) -> List<Event> {
  if @is_leaving and care is not :guess(_) | :warn { fail Refusal.leaving }
  match care {
    :tap(tooth) => {
      check_reach(dentist, tooth)
      felt = @mouth.tap(tooth)
      @temper.annoy(if felt.is_empty() { :tap } else { :flinch })
      [:tapped(dentist.name, tooth, felt)]
    }
    :numb(nerve) => {
      check_inside(dentist)
      if @mouth.numbed.has(nerve) { fail Refusal.already_numb }
      @mouth.numb(nerve)
      @temper.annoy(:numbing)
      [:numbed(dentist.name, nerve)]
    }
    :wake(nerve) => {
      check_inside(dentist)
      if not @mouth.numbed.has(nerve) { fail Refusal.not_numb }
      @mouth.wake(nerve)
      [:woke(dentist.name, nerve)]
    }
    :soothe(comfort) => {
      check_outside(dentist)
      if @temper.patience == 0 { fail Refusal.leaving }
      if @temper.whim is none { fail Refusal.no_whim }
      [:soothed(dentist.name, comfort, @temper.soothe(comfort))]
    }
    :warn => {
      check_outside(dentist)
      seconds = @jaws.seconds_until_shut() else fail Refusal.no_swallow
      @is_swallow_announced = true
      [:warned(dentist.name, seconds)]
    }
    :guess(suspect) => {
      @chart.guess(suspect)
      [:guessed(dentist.name, suspect)]
    }
    :dismiss => {
      @is_leaving = true
      [:dismissed(dentist.name)]
    }
  }
}

// The tooth doesn't change until the job is finished, so it can be dropped at any time.
pub fn Visit.begin_treatment(self, edit dentist: Dentist, suspect: Trouble) -> List<Event> {
  if @is_leaving { fail Refusal.leaving }
  check_reach(dentist, suspect.tooth)
  if not @mouth.can_treat(suspect) {
    fail if suspect.ailment == :cavity { Refusal.already_filled } else { Refusal.only_a_stump }
  }

  job = Job.treating(Treatment(suspect))
  dentist.job = job
  [:began(dentist.name, job)]
}

pub fn Visit.finish_treatment(edit self, who: Str, suspect: Trouble) -> List<Event> {
  earlier = @mouth.bite
  @mouth.treat(suspect)
  treated = Event.treated(who, suspect, @mouth.bite.is_taller_than(earlier, suspect.tooth))
  @chart.guess(suspect)
  is_painless = @mouth.is_numb(suspect.tooth)
  @temper.annoy(if is_painless { :painless_treatment } else { :painful_treatment })
  if is_painless { [treated] } else { [treated, :howled] }
}

fn Visit.tick_mood(edit self, edit rng: Rng) -> List<Event> {
  if @is_leaving { return [] }
  whim = @temper.tick(edit rng)
  @is_leaving = @is_cured() or @temper.patience == 0
  if @is_leaving {
    return [if @is_cured() { :cured } else { :fed_up }]
  }

  if whim is some(comfort) { [:whim(comfort)] } else { [] }
}

// Lets a second pass, once the treatments that end in it are finished.
pub fn Visit.tick(edit self, edit rng: Rng) -> List<Event> {
  claim @jaws.follows_fairly(old @jaws)
  claim if @jaws.phase == :closing and old @jaws.phase != :closing {
    result.has(:closing(@is_leaving))
  }

  // Treatments that end in the same second count as one change, since nothing is felt between them.
  @chart.observe(@mouth)

  var events = @tick_mood(edit rng)

  // Even a manticore that's leaving keeps to the countdown that a colleague has called.
  is_hurried = @is_leaving and not @is_swallow_announced
  match @jaws.tick(is_hurried, random_calm(edit rng)) {
    none => {}
    :gulping => events.push(:gulping)
    :closing => {
      if not @is_leaving and not @is_swallow_announced { @temper.annoy(:unannounced_swallow) }
      events.push(:closing(@is_leaving))
    }
    :shut => {
      @mouth.wake_all()
      @is_swallow_announced = false
      events.push(:shut)
    }
    :relaxed => events.push(:opened)
  }

  events
}
