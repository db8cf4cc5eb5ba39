// Puts events into words. What a player is told depends on whether they're watching from outside.
import ./bill { Bill }
import ./dentist { Dentist, Depth, Job, row_at }
import ./event { Event }
import ./jaws { warning_seconds }
import ./mouth { Trouble }
import ./surgery { Surgery }
import ./tooth { tooth_name }
import ./treatment { Treatment }
import ./views
import ./visit { Visit }

// Returns none if the listener can't tell that this happened.
pub fn narrate(event: Event, surgery: Surgery, listener: Dentist) -> Text? {
  // Everyone hears the warning, wherever they are.
  claim if event is :closing(_) { result is not none }

  is_sign = event is :gulping | :whim(_)
  if is_sign and not listener.is_watching() { return none }
  headline = describe(event) + patience_after(event, surgery)
  ([headline] + follow_up(event, surgery, listener)).join("\n")
}

fn describe(event: Event) -> Text {
  match event {
    :joined(who) => "{who} joins the team."
    :left(who) => "{who} has gone home."
    :said(who, message) => "{who} says: {message}"
    :arrived(patient) => "{patient} pads in, glowers at everyone, and opens wide."
    :dismissed(who) => "{who} unties the bib. That's all for today."
    :began(who, job) => describe_start(who, job)
    :climbed(who, to) => describe_arrival(who, to)
    :treated(who, suspect, is_taller) => describe_treatment(who, suspect, is_taller)
    :will_finish(who, tooth) => "{who} will finish {tooth_name(tooth)}, and then climb out."
    :abandoned(who, tooth, :interrupted) => "{who} abandons {tooth_name(tooth)}."
    :abandoned(who, tooth, :no_time_to_finish) => {
      "The jaws won't wait, so {who} abandons {tooth_name(tooth)}."
    }
    :tapped(who, tooth, felt) => {
      reaction = if felt.is_empty() { "Tink. Nothing." } else { "The whole jaw flinches!" }
      "{who} taps {tooth_name(tooth)}. {reaction}"
    }
    :numbed(who, nerve) => "{who} numbs {nerve.name}."
    :woke(who, nerve) => "{who} rubs the numbing paste off {nerve.name}."
    :guessed(who, suspect) =>
      "{who} writes on the chart: {tooth_name(suspect.tooth)}, {suspect.ailment.name}."
    :howled => "It HOWLS. That tooth wasn't numb."
    :whim(comfort) => comfort.hint
    :soothed(who, comfort, was_wanted) => {
      "{who} {comfort.deed}. {if was_wanted { "It settles a little." } else { "It is insulted." }}"
    }
    :warned(who, seconds) => "! {who} shouts a warning! {views.countdown(seconds)}"
    :fed_up => "Its tail lashes. It has run out of patience."
    :cured => "It tries its bite, blinks, and purrs like a rockslide. Cured!"
    :gulping => views.gulping
    :closing(is_leaving) => {
      cause = if is_leaving { "It's getting up to leave" } else { "The tongue heaves" }
      "!! {cause}! {views.countdown(warning_seconds)} Everyone `out`!"
    }
    :shut => "SNAP. Three rows of teeth meet."
    :caught(who) => "{who} was still inside, and is spat across the room."
    :opened => "The jaws creak open again. Every nerve is rinsed and awake."
    :departed(patient, _) => "{patient} has left."
    :day_opened(who) => "{who} opens up. Type `next` to call in a manticore."
    :began_minding(who, number) => "{who} goes to mind number {number}."
    :stopped_minding(who, number) => "{who} stops minding number {number}."
    :walked_out(number, patient) => "Number {number}, {patient}, is sick of waiting, and walks out."
    :closed_early(who) => "{who} calls closing time. Any still waiting go home."
    :closing_time => "It's closing time. Any still waiting go home."
    :day_ended => "The day is over. Type `open` to start another."
  }
}

fn describe_start(who: Str, job: Job) -> Text {
  match job {
    :climbing(to) => "{who} starts to climb {views.heading(to)}."
    :treating(Treatment { suspect, seconds_left, .. }) => {
      verb = if suspect.ailment == :cavity { "fill" } else { "file" }
      "{who} starts to {verb} {tooth_name(suspect.tooth)}. It will take {seconds_left} seconds."
    }
  }
}

fn describe_arrival(who: Str, depth: Depth) -> Text {
  match row_at(depth) {
    none => "{who} is outside, dripping."
    some(:a) => "{who} is in row a, ankle-deep in drool."
    some(:b) => "{who} is in row b, beside most of a helmet."
    some(:c) => "{who} is in row c, under the swinging uvula."
  }
}

fn describe_treatment(who: Str, suspect: Trouble, is_taller: Bool) -> Text {
  tooth = tooth_name(suspect.tooth)
  match suspect.ailment {
    :cavity if is_taller => "{who} has filled {tooth}, which now stands a notch taller."
    :cavity => "{who} has filled {tooth}."
    :pressure => "{who} has filed {tooth} down a notch."
  }
}

// Returns a note of the patience that's left, if this is the kind of event that changes it.
fn patience_after(event: Event, surgery: Surgery) -> Text {
  visit = surgery.visit else return ""
  match event {
    :tapped(_, _, _) | :numbed(_, _) | :treated(_, _, _) | :soothed(_, _, _) | :shut => {
      " [patience {visit.temper.patience}]"
    }
    else => ""
  }
}

// Returns what the listener sees for themselves once the event has changed their view.
fn follow_up(event: Event, surgery: Surgery, listener: Dentist) -> List<Text> {
  if event == :joined(listener.name) {
    return ["Type `help` to learn the trade.", views.look(surgery, listener)]
  }

  if event is :departed(_, bill) and surgery.last_visit is some(departed) {
    return farewell(surgery, departed, bill)
  }

  if event is :day_opened(_) | :day_ended { return [views.ledger(surgery)] }

  visit = surgery.visit else return []
  match event {
    :arrived(_) => ["Its nerves:", views.nerves(visit.mouth), views.look(surgery, listener)]
    :climbed(who, 0) if who == listener.name => views.signs(visit)
    :stopped_minding(who, _) if who == listener.name and listener.job is none => views.signs(visit)
    :treated(_, _, _) => [views.bite(visit.mouth)] + complaints(visit, listener)
    :numbed(_, _) if not surgery.team.any(dentist => dentist.is_watching()) => {
      ["Did that help? Someone will have to climb `out` and see."]
    }
    :numbed(_, _) | :woke(_, _) | :opened => complaints(visit, listener)
    :tapped(_, _, felt) if listener.is_watching() and not felt.is_empty() => {
      ["It clutches its cheek: {views.pains(felt)}."]
    }
    else => []
  }
}

fn farewell(surgery: Surgery, departed: Visit, bill: Bill?) -> List<Text> {
  var lines: List<Text> = [views.final_chart(departed)]
  if bill is some(paid) { lines.push(views.receipt(paid)) }
  has_ended_day = bill is not none and not surgery.is_day_running()
  prompt = if has_ended_day { "" } else { " Type `next` when you're ready." }
  lines + ["{surgery.cures.with_noun("manticore", "manticores")} cured so far.{prompt}"]
}

fn complaints(visit: Visit, listener: Dentist) -> List<Text> {
  if listener.is_watching() { [views.complaints(visit.mouth)] } else { [] }
}
