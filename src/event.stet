// What players can ask for, why they may be refused, and what can happen.
import ./bill { Bill }
import ./day { Number }
import ./dentist { Depth, Job }
import ./mouth { Complaint, Trouble }
import ./nerve { Nerve }
import ./temper { Comfort }
import ./tooth { Row, Tooth }

pub type Action =
  | open_day
  | close_day
  | call_next
  | call(Number)
  | mind(Number)
  | climb(Row)
  | climb_out
  | treat(Trouble)
  | attend(Care)

// Something that's done for the manticore in the chair.
pub type Care =
  | tap(Tooth)
  | numb(Nerve)
  | wake(Nerve)
  | soothe(Comfort)
  | warn
  | guess(Trouble)
  | dismiss

pub table Refusal | advice: Str {
  no_patient      | "The chair is empty. Type `open` to start a working day, or `next` to practice."
  none_called     | "The chair is empty. Type `next` to call in a manticore."
  chair_taken     | "One manticore at a time."
  jaws_closing    | "Not now: the jaws are closing, and the only way to climb is `out`."
  jaws_shut       | "The jaws are shut. Give it a moment."
  already_there   | "You're already there."
  on_the_way      | "You're already on your way out, as soon as this tooth is done."
  busy            | "Your hands are full. Wait a moment."
  not_inside      | "You can't reach from out here. Try `climb a`."
  wrong_row       | "You can't reach that tooth. `climb` to its row first."
  tooth_taken     | "Someone is already working on that tooth."
  already_filled  | "That tooth already has a filling."
  only_a_stump    | "There's nothing left of that tooth to file."
  already_numb    | "That nerve is already numb."
  not_numb        | "Nobody has numbed that nerve. See `nerves`."
  leaving         | "It's on its way out, and won't hold still."
  not_outside     | "That's a job for someone outside."
  minding         | "You can't do that from the waiting room. Type `out` to stop minding."
  no_whim         | "It doesn't want fussing over just now. Watch for a sign."
  no_swallow      | "Its throat is still. There's nothing to warn of."
  no_chart        | "No manticore has left a chart yet."
  not_charted     | "That manticore hasn't left a chart."
  never_opened    | "No day has been opened yet. Type `open` to start one."
  no_day          | "No day is running. Type `open` to start one."
  day_running     | "A day is already running. See `day`."
  already_closed  | "It's already closing time."
  practicing      | "A day can't open until the chair is empty."
  not_waiting     | "That manticore isn't in the waiting room. See `day`."
}

// Why a tooth was abandoned. The team is given a reason only when `out` leaves no time to finish.
pub type Cause = interrupted | no_time_to_finish

pub type Event =
  | joined(who: Text)
  | left(who: Text)
  | said(who: Text, message: Text)
  | arrived(patient: Text)
  | dismissed(who: Text)
  | began(who: Text, job: Job)
  | climbed(who: Text, to: Depth)
  | treated(who: Text, suspect: Trouble, is_taller: Bool)
  | will_finish(who: Text, tooth: Tooth)
  | abandoned(who: Text, tooth: Tooth, cause: Cause)
  | tapped(who: Text, tooth: Tooth, felt: List<Complaint>)
  | numbed(who: Text, nerve: Nerve)
  | woke(who: Text, nerve: Nerve)
  | guessed(who: Text, suspect: Trouble)
  | howled
  | whim(Comfort)
  | soothed(who: Text, comfort: Comfort, was_wanted: Bool)
  | warned(who: Text, seconds: Int)
  | fed_up
  | cured
  | gulping
  | closing(is_leaving: Bool)
  | shut
  | caught(who: Text)
  | opened
  | departed(patient: Text, bill: Bill?)  // Practice has no bill.
  | day_opened(who: Text)
  | began_minding(who: Text, number: Number)
  | stopped_minding(who: Text, number: Number)
  | walked_out(number: Number, patient: Text)
  | closed_early(who: Text)
  | closing_time
  | day_ended
