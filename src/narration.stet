// Puts events into words. What a player is told depends on which side of the teeth they're on.
import ./dentist { Dentist, Job, row_at }
import ./event { Event }
import ./jaws { warning_seconds }
import ./surgery { Surgery }
import ./views

// Returns none if the listener can't tell that this happened.
pub fn narrate(event: Event, surgery: Surgery, listener: Dentist) -> Text? {
  // Everyone hears the warning, wherever they are.
  claim if event is :closing(_) { result is not none }

  is_sign = event is :gulping
  if is_sign and not listener.is_outside() { return none }
  ([describe(event)] + follow_up(event, surgery, listener)).join("\n")
}

fn describe(event: Event) -> Text {
  match event {
    :joined(who) => "{who} joins the team."
    :left(who) => "{who} has gone home."
    :said(who, message) => "{who} says: {message}"
    :arrived(patient) => "{patient} pads in, glowers at everyone, and opens wide."
    :dismissed(who) => "{who} unties the bib. That's all for today."
    :began(who, job) => describe_start(who, job)
    :finished(who, job) => describe_finish(who, job)
    :gulping => views.gulping
    :closing(is_leaving) => {
      cause = if is_leaving { "It's getting up to leave" } else { "The tongue heaves" }
      "!! {cause}! {views.countdown(warning_seconds)} Everyone `out`!"
    }
    :shut => "SNAP. Three rows of teeth meet."
    :caught(who) => "{who} was still inside, and is spat across the room."
    :opened => "The jaws creak open again."
    :departed(patient) => "{patient} has left."
  }
}

fn describe_start(who: Str, job: Job) -> Text {
  match job {
    :climbing(to) => "{who} starts to climb {views.heading(to)}."
  }
}

fn describe_finish(who: Str, job: Job) -> Text {
  match job {
    :climbing(to) => match row_at(to) {
      none => "{who} is outside, dripping."
      some(:a) => "{who} is in row a, ankle-deep in drool."
      some(:b) => "{who} is in row b, beside most of a helmet."
      some(:c) => "{who} is in row c, under the swinging uvula."
    }
  }
}

// Returns what the listener sees for themselves once the event has changed their view.
fn follow_up(event: Event, surgery: Surgery, listener: Dentist) -> List<Text> {
  if event == :joined(listener.name) {
    return ["Type `help` to learn the trade.", views.look(surgery, listener)]
  }

  visit = surgery.visit else return []
  if event is :arrived(_) {
    return ["Its nerves:", views.nerves(visit.mouth), views.look(surgery, listener)]
  }

  if event == :finished(listener.name, :climbing(0)) { views.signs(visit) } else { [] }
}
