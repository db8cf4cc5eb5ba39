// What players can ask for, why they may be refused, and what can happen.
import ./dentist { Job }
import ./tooth { Row }

pub type Action = call_next | climb(Row) | climb_out | attend(Care)

// Something that's done for the manticore in the chair.
pub type Care = | dismiss

pub table Refusal | advice: Str {
  no_patient      | "The chair is empty. Type `next` to call in a manticore."
  chair_taken     | "One manticore at a time."
  jaws_closing    | "Not now: the jaws are closing, and the only way to climb is `out`."
  jaws_shut       | "The jaws are shut. Give it a moment."
  already_there   | "You're already there."
}

pub type Event =
  | joined(who: Text)
  | left(who: Text)
  | said(who: Text, message: Text)
  | arrived(patient: Text)
  | dismissed(who: Text)
  | began(who: Text, job: Job)
  | finished(who: Text, job: Job)
  | gulping
  | closing(is_leaving: Bool)
  | shut
  | caught(who: Text)
  | opened
  | departed(patient: Text)
