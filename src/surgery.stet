// The whole game: a team, and the manticores that it sees. Time passes only by `tick`, and each
// change returns the events that it caused.
import random { Rng }
import ./day { Booking, Day, Number, Place }
import ./dentist { Dentist, Depth, depth_of, max_depth }
import ./ending {
  endings, is_true_of_player, is_true_of_second, tells_each_ending_once, treatments,
}
import ./event { Action, Event, Refusal }
import ./jaws { Jaws }
import ./mouth { Mouth, Trouble }
import ./patient { next_patient }
import ./tooth { Row, Tooth }
import ./visit { Visit }

pub type Surgery {
  pub readonly team: List<Dentist> = [],
  pub readonly visit: Visit? = none,
  pub readonly last_visit: Visit? = none,
  pub readonly cures: Int = 0,
  pub readonly day: Day? = none,  // The day that's running, or else the last one.
  rng: Rng,
}
  // Whatever happens, the jaws only shut at the end of a whole warning.
  claim every method { is_fair((old self).jaws(), @jaws()) }

  // Once the team has been given a countdown, nothing takes more than a second off it.
  claim every method {
    if (old self).countdown() is some(seconds) and seconds > 1 {
      @countdown() == seconds or @countdown() == seconds - 1
    }
  }

  // Nobody is left inside shut jaws, or in a manticore that has gone.
  claim if @visit is none or @visit?.jaws.phase == :shut {
    every dentist in @team { dentist.depth == 0 and dentist.job is none }
  }

  // Patience that has run out doesn't come back.
  claim every method {
    if old @visit?.temper.patience == 0 { @latest_visit()?.temper.patience == 0 }
  }

  // Whatever is wrong in the mouth is on its chart.
  claim if @visit is some(visit) {
    every trouble: Trouble {
      if visit.mouth.has(trouble.tooth, trouble.ailment) { visit.chart.troubles.has(trouble) }
    }
  }

  // A chart gains only troubles that are there to be felt when a call ends, and loses none.
  claim every method {
    if old @visit is some(was) {
      @latest_visit() is some(now) and now.chart.follows_truly(was.chart, now.mouth)
    } else if @visit is some(now) {
      now.chart.is_new_for(now.mouth)
    }
  }

  // The chart that a manticore left stays as it is until the next one leaves.
  claim every method {
    @last_visit == old @last_visit or (old @visit is not none and @visit is none)
  }

  // Each treatment that's under way has its tooth to itself, and can be finished.
  claim if @visit is some(visit) { can_all_finish(@team, visit.mouth) }

  // Finishing a treatment never costs anyone an escape that they could make by climbing at once.
  claim every dentist in @team {
    if dentist.is_finishing() and dentist.depth <= @time_to_escape() { @is_escaping(dentist) }
  }

  // A minder is outside and not climbing, and their manticore is waiting.
  claim every dentist in @team {
    dentist.minding == if_waiting(@day, dentist.minding)
      and (dentist.minding is none or (dentist.depth == 0 and dentist.job is none))
  }

  // While a day runs, the chair is taken just when one of its manticores is down as being there.
  claim if @day is some(today) and today.is_running() {
    (@visit is not none) == any booking in today.bookings { booking.place is :in_chair }
  }

  // No two are down as being in the chair.
  claim if @day is some(today) {
    every one in today.bookings {
      every other in today.bookings {
        if one.place is :in_chair and other.place is :in_chair { one.number == other.number }
      }
    }
  }

  // A mouth changes only in the chair, and each visit goes into the ledger once, as it ended.
  claim every method {
    if old @day is some(was) {
      @day is some(now) and every at in 0..4 {
        if now.number == was.number {
          now.bookings[at] == Booking { ..was.bookings[at], place: now.bookings[at].place }
            and @may_move(old self, was.bookings[at], now.bookings[at].place)
        } else {
          not was.is_running() and now.bookings[at].is_day_after(was.bookings[at])
        }
      }
    }
  }

// Whether a manticore may get to this place, as the surgery goes from `before` to this.
spec fn Surgery.may_move(self, before: Surgery, booking: Booking, to: Place) -> Bool {
  match (booking.place, to) {
    (:waiting(patience), :in_chair) => {
      before.visit is none
        and @visit is some(visit)
        and visit.name == booking.patient.name
        and visit.mouth == booking.patient.mouth
        and visit.temper.patience == patience
    }
    (:waiting(_), _) => to is not :seen(_)
    (:in_chair, :seen(visit)) => @visit is none and @last_visit == visit
    else => to == booking.place
  }
}

spec fn can_all_finish(team: [Dentist], mouth: Mouth) -> Bool {
  every seat, dentist in team {
    if dentist.treatment() is some(suspect) {
      mouth.can_treat(suspect) and every other in 0..team.size {
        other == seat or not team[other].is_treating(suspect.tooth)
      }
    }
  }
}

// The manticore in the chair, or else the one that left last.
spec fn Surgery.latest_visit(self) -> Visit? { @visit else @last_visit }

// This number if its manticore is in the waiting room, and otherwise none.
spec fn if_waiting(today: Day?, number: Number?) -> Number? {
  if (try today).booking(try number).is_waiting() { number } else { none }
}

spec fn Surgery.jaws(self) -> Jaws? { @visit?.jaws }

// The seconds until the jaws shut, if a colleague or the beast has warned of it.
spec fn Surgery.countdown(self) -> Int? {
  visit = try @visit
  is_announced = visit.is_swallow_announced or visit.jaws.phase == :closing
  if is_announced { visit.jaws.seconds_until_shut() } else { none }
}

// The time that's left for getting out. With no swallow on its way, there's time for a whole
// filling and the longest climb.
spec fn Surgery.time_to_escape(self) -> Int { @jaws()?.seconds_until_shut() else (8 + max_depth) }

// Whether they'll be out in time with no further command. A manticore that has got up may shut its
// jaws sooner, but it ends their treatment on the next tick.
spec fn Surgery.is_escaping(self, dentist: Dentist) -> Bool {
  dentist.is_out_within(@time_to_escape())
    or (dentist.is_finishing() and @visit?.is_leaving == true and dentist.depth < @time_to_escape())
}

// A manticore arrives with its jaws relaxed, and can only leave once they could have shut.
spec fn is_fair(before: Jaws?, after: Jaws?) -> Bool {
  was = before else return after is none or after?.phase == :relaxed
  now = after else return was.may_shut()
  now == was or now.follows_fairly(was)
}

pub fn Surgery.new(seed: u64) -> Surgery { Surgery { rng: random.new(seed) } }

pub fn Surgery.join(edit self, name: Str) -> List<Event> {
  claim @team == old @team + [Dentist { name }] and @visit == old @visit

  @team.push(Dentist { name })
  [:joined(name)]
}

pub fn Surgery.leave(edit self, name: Str) -> List<Event> {
  claim @visit == old @visit
  claim every was in old @team { was.name == name or @team.has(was) }
  claim every dentist in @team { dentist.name != name }
  claim tells_each_ending_once(result, old @team, @team)
  claim every event in result { is_true_of_player(event, name) }

  abandoned = abandonments(@team.filter(dentist => dentist.name == name))
  @team.retain(dentist => dentist.name != name)
  abandoned + [:left(name)]
}

fn Surgery.seat_of(self, name: Str) -> Size {
  @team.find_where(dentist => dentist.name == name) else panic("only those who have joined can act")
}

pub fn Surgery.dentist(self, name: Str) -> read Dentist { @team[@seat_of(name)] }

pub fn Surgery.is_day_running(self) -> Bool { @day is some(today) and today.is_running() }

// What to tell someone who finds the chair empty.
pub fn Surgery.empty_chair(self) -> Refusal {
  if @is_day_running() { :none_called } else { :no_patient }
}

pub fn Surgery.act(edit self, name: Str, action: Action) -> List<Event> {
  // No command hurries the jaws, or gets in another player's way. It can only free a minder, whose
  // manticore has left the waiting room.
  claim if old @visit is not none { @jaws() == (old self).jaws() }
  claim @team.size == old @team.size
  claim every seat, was in old @team {
    was.name == name or @team[seat] == Dentist { ..was, minding: if_waiting(@day, was.minding) }
  }

  // A refusal changes nothing.
  claim if fails { identical(self, old self) }

  // Nothing keeps a player from climbing out, and only their own treatment delays it.
  claim if action == :climb_out {
    @team[(old self).seat_of(name)].is_out_within((old self).dentist(name).work_left() + max_depth)
  }

  // Whoever has time for the climb alone escapes by typing `out`, whatever they were doing.
  claim if action == :climb_out and (old self).dentist(name).depth <= (old self).time_to_escape() {
    @is_escaping(@team[(old self).seat_of(name)])
  }

  // If there's time for their treatment too, `out` leaves it running as it was.
  claim if action == :climb_out and old @visit?.is_leaving == false {
    was = (old self).dentist(name)
    if was.job is :treating(suspect, left, _) and left + was.depth <= (old self).time_to_escape() {
      @team[(old self).seat_of(name)]
        == Dentist { ..was, job: :treating(suspect, left, :climb_out) }
    }
  }

  // Once the manticore has got up, no tooth will be finished, so `out` starts the climb at once.
  claim if action == :climb_out and old @visit?.is_leaving == true {
    (old self).dentist(name).is_outside()
      or (succeeds and @team[(old self).seat_of(name)].job == :climbing(0))
  }

  // Until then, repeating it is refused.
  claim if action == :climb_out and (old self).dentist(name).is_finishing() {
    fails == (old @visit?.is_leaving == false)
  }

  // An accepted climb replaces both the treatment and the `out`.
  claim if succeeds and action is :climb(row) {
    to = if (old self).jaws()?.phase == :closing { 0 } else { depth_of(row) }
    @team[(old self).seat_of(name)].job == :climbing(to)
  }

  // Anyone who is filling or filing can abandon the tooth with one `climb`. During a warning,
  // anyone else's is refused.
  claim if action is :climb(_) and (old self).dentist(name).treatment() is not none {
    succeeds and @team[(old self).seat_of(name)].treatment() is none
  } else if action is :climb(_) and (old self).jaws()?.phase == :closing {
    fails
  }

  // Only their own `climb` turns them back, so a line that `out` overtook can't.
  claim if action is not :climb(_) {
    every seat, was in old @team {
      every seconds: Int {
        if was.is_out_within(seconds) { @team[seat].is_out_within(seconds) }
      }
    }
  }

  claim if action is not :climb(_) {
    every seat, was in old @team {
      if (old self).is_escaping(was) { @is_escaping(@team[seat]) }
    }
  }

  // `numb` and `wake` do just what they say. No other command changes the mouth, nor does a
  // refusal.
  claim if old @visit is some(was) {
    @visit is some(now) and match action {
      :attend(:numb(nerve)) if succeeds => now.mouth.is_numbed_from(was.mouth, nerve)
      :attend(:wake(nerve)) if succeeds => now.mouth.is_woken_from(was.mouth, nerve)
      else => now.mouth == was.mouth
    }
  }

  // Anyone inside with free hands can numb a live nerve, or wake a numb one.
  claim if old @visit is some(was) and not was.is_leaving and (old self).dentist(name).is_ready() {
    match action {
      :attend(:numb(nerve)) => succeeds == not was.mouth.numbed.has(nerve)
      :attend(:wake(nerve)) => succeeds == was.mouth.numbed.has(nerve)
      else => true
    }
  }

  // `fill` and `file` start work on the tooth that was named, and nothing else starts any.
  claim if succeeds and action is :treat(suspect) {
    @team[(old self).seat_of(name)].job is :treating(begun, _, :stay) and begun == suspect
  } else {
    every seat, was in old @team {
      @team[seat].treatment() is none
        or @team[seat] == was
        or (action == :climb_out
          and was.job is :treating(theirs, left, _)
          and @team[seat] == Dentist { ..was, job: :treating(theirs, left, :climb_out) })
    }
  }

  // The team is told once of a treatment that a command ends, and that it was abandoned.
  claim if succeeds { tells_each_ending_once(result, old @team, @team) }
  claim if succeeds {
    every event in result { is_true_of_player(event, name) }
  }

  // Of all the commands, only `guess` writes on the chart, and it always does.
  claim if old @visit is some(was) {
    @visit is some(now) and every suspect: Trouble {
      now.chart.guesses.has(suspect)
        == (was.chart.guesses.has(suspect) or action == :attend(:guess(suspect)))
    }
  }

  // A colleague's warning calls out the real countdown.
  claim if succeeds and action == :attend(:warn) {
    @countdown() is some(seconds) and result == [:warned(name, seconds)]
  }

  // A tap reports what the named tooth really feels.
  claim if succeeds and action is :attend(:tap(tooth)) {
    old @visit is some(was) and result == [:tapped(name, tooth, was.mouth.tap(tooth))]
  }

  seat = @seat_of(name)
  match action {
    :open_day => @open_day(name)
    :close_day => @close_day(name)
    :call_next => if @day?.first_waiting() is some(number) { @call(number) } else { @practice() }
    :call(number) => @call(number)
    :mind(number) => @mind(seat, number)
    :climb_out if @team[seat].minding is not none => stop_minding(edit @team[seat])
    :climb_out => climb_out(edit @team[seat], @visit)
    :climb(row) => {
      visit = @visit else fail @empty_chair()
      to = destination(@team[seat], row, visit.jaws)
      climb(edit @team[seat], to) + stop_minding(edit @team[seat])
    }
    :treat(suspect) => {
      edit visit = @visit else fail @empty_chair()
      if @team.any(dentist => dentist.is_treating(suspect.tooth)) { fail Refusal.tooth_taken }
      visit.begin_treatment(edit @team[seat], suspect)
    }
    :attend(care) => {
      edit visit = @visit else fail @empty_chair()
      visit.attend(@team[seat], care)
    }
  }
}

fn Surgery.open_day(edit self, name: Str) -> List<Event> {
  if @is_day_running() { fail Refusal.day_running }
  if @visit is not none { fail Refusal.practicing }
  @day = Day(@day, edit @rng)
  [:day_opened(name)]
}

fn Surgery.close_day(edit self, name: Str) -> List<Event> {
  edit today = @day else fail Refusal.no_day
  if not today.is_running() { fail Refusal.no_day }
  if today.is_closed() { fail Refusal.already_closed }
  today.close()
  [Event.closed_early(name)] + follow_day(today, edit @visit, edit @team)
}

// Does what follows from a change to a day that was running.
fn follow_day(today: Day, edit chair: Visit?, edit team: List<Dentist>) -> List<Event> {
  claim every event in result { event is :stopped_minding(_, _) | :day_ended }
  claim team.size == old team.size
  claim every seat, was in old team { team[seat].depth == was.depth and team[seat].job == was.job }

  if today.is_closed() and edit chair is some(visit) { visit.is_leaving = true }
  var events = release_minders(today, edit team)
  if not today.is_running() { events.push(:day_ended) }
  events
}

fn Surgery.mind(edit self, seat: Size, number: Number) -> List<Event> {
  today = @day else fail Refusal.no_day
  if not today.is_running() { fail Refusal.no_day }
  edit dentist = @team[seat]
  if not dentist.is_outside() { fail Refusal.not_outside }
  if dentist.job is not none { fail Refusal.busy }
  if not today.booking(number).is_waiting() { fail Refusal.not_waiting }
  dentist.minding = number
  [:began_minding(dentist.name, number)]
}

fn stop_minding(edit dentist: Dentist) -> List<Event> {
  number = dentist.minding.take() else return []
  [:stopped_minding(dentist.name, number)]
}

// Frees those whose manticore has left the waiting room.
fn release_minders(today: Day, edit team: List<Dentist>) -> List<Event> {
  claim every event in result { event is :stopped_minding(_, _) }
  claim team.size == old team.size
  claim every seat, was in old team {
    team[seat] == Dentist { ..was, minding: if_waiting(today, was.minding) }
  }

  var events = List<Event>()
  for edit dentist in team {
    number = dentist.minding else continue
    if not today.booking(number).is_waiting() { events += stop_minding(edit dentist) }
  }

  events
}

fn Surgery.call(edit self, number: Number) -> List<Event> {
  edit today = @day else fail Refusal.no_day
  if not today.is_running() { fail Refusal.no_day }
  if @visit is not none { fail Refusal.chair_taken }
  @visit = today.call(number, edit @rng)
  _ = release_minders(today, edit @team)  // Its arrival shows them the signs.
  [:arrived(today.booking(number).patient.name)]
}

fn Surgery.practice(edit self) -> List<Event> {
  proved require @day?.first_waiting() is none

  if @visit is not none { fail Refusal.chair_taken }
  patient = next_patient(edit @rng, @cures)
  @visit = Visit(patient, edit @rng)
  [:arrived(patient.name)]
}

// Where a `climb` to this row leads. During a warning, it's only for abandoning a tooth.
fn destination(dentist: Dentist, row: Row, jaws: Jaws) -> Depth {
  match jaws.phase {
    :relaxed | :gulping => depth_of(row)
    :closing if dentist.job is :treating(_, _, _) => 0
    :closing => fail Refusal.jaws_closing
    :shut => fail Refusal.jaws_shut
  }
}

fn climb(edit dentist: Dentist, to: Depth) -> List<Event> {
  if dentist.depth == to and dentist.job is none { fail Refusal.already_there }
  abandoned = abandonment(dentist)
  abandoned + start_climb(edit dentist, to)
}

fn start_climb(edit dentist: Dentist, to: Depth) -> List<Event> {
  dentist.job = :climbing(to)
  [:began(dentist.name, :climbing(to))]
}

// What to tell the team if this player's job is cut short.
fn abandonment(dentist: Dentist) -> List<Event> {
  :treating(suspect, _, _) = dentist.job else return []
  [:abandoned(dentist.name, suspect.tooth)]
}

fn abandonments(team: [Dentist]) -> List<Event> {
  claim every tooth: Tooth { endings(result, tooth) == treatments(team, tooth) }
  claim every event in result {
    event is :abandoned(who, tooth)
      and any dentist in team { dentist.name == who and dentist.is_treating(tooth) }
  }

  team.flat_map(dentist => abandonment(dentist))
}

// Someone who is treating a tooth finishes it first, if the manticore will let them.
fn climb_out(edit dentist: Dentist, chair: Visit?) -> List<Event> {
  :treating(suspect, seconds_left, _) = dentist.job else return climb(edit dentist, 0)
  visit = chair else panic("a treatment needs a manticore in the chair")
  if visit.is_leaving { return climb(edit dentist, 0) }
  if dentist.is_finishing() { fail Refusal.on_the_way }
  if not visit.jaws.leave_time_to_finish(seconds_left, dentist.depth) {
    return [Event.no_time_to_finish(dentist.name, suspect.tooth)] + start_climb(edit dentist, 0)
  }

  dentist.job = :treating(suspect, seconds_left, :climb_out)
  [:will_finish(dentist.name, suspect.tooth)]
}

// Lets a second pass. The team moves first, so the warning's last second counts.
pub fn Surgery.tick(edit self) -> List<Event> {
  // A warning is announced as it begins.
  claim if @jaws()?.phase == :closing and (old self).jaws()?.phase != :closing {
    result.has(:closing(true)) or result.has(:closing(false))
  }

  // A manticore with no patience left gets up to leave.
  claim if old @visit?.temper.patience == 0 { @latest_visit() is some(now) and now.is_leaving }

  // Whoever is on their way out gets a second closer, and isn't caught if that was enough.
  claim @team.size == old @team.size
  claim every seat, was in old @team {
    every seconds: Int {
      if was.is_out_within(seconds) { @team[seat].is_out_within(seconds - 1) }
    }
  }

  claim every event in result {
    if event is :caught(who) { (old self).is_too_late(who) }
  }

  // Whoever is escaping goes on escaping, whatever the manticore does.
  claim every seat, was in old @team {
    if (old self).is_escaping(was) { @is_escaping(@team[seat]) }
  }

  // Each treatment counts down, and is gone once it has ended, so it can't take effect again.
  claim if old @visit is some(visit) and @visit is some(now) and now.jaws.phase != :shut {
    every seat, was in old @team { has_worked_a_second(@team[seat], was, visit) }
  }

  // The teeth change by exactly the treatments that end now, and no job moves to another tooth.
  claim if old @visit is some(was) {
    @latest_visit() is some(now) and shows_work(now.mouth, was, old @team)
  }

  claim every seat, dentist in @team {
    dentist.treatment() is none or dentist.treatment() == (old @team)[seat].treatment()
  }

  // The team is told once of each treatment that ends, and truly.
  claim tells_each_ending_once(result, old @team, @team)
  claim if old @visit is some(was) {
    every event in result { is_true_of_second(event, old @team, was) }
  }

  // Just the treatments that end now are added to the guesses.
  claim if old @visit is some(was) {
    @latest_visit() is some(now) and every suspect: Trouble {
      now.chart.guesses.has(suspect)
        == (was.chart.guesses.has(suspect) or ends_now(suspect, was, old @team))
    }
  }

  // The nerves stay where they are, and only a swallow wakes them.
  claim if old @visit is some(was) {
    @latest_visit() is some(now)
      and now.mouth.roots == was.mouth.roots
      and if now.jaws.phase == :shut and was.jaws.phase != :shut {
        now.mouth.numbed.is_empty()
      } else {
        now.mouth.numbed == was.mouth.numbed
      }
  }

  // The chair goes first, so closing time doesn't drop a treatment in its last second.
  was_running = @is_day_running()
  var events = @tick_chair()
  if was_running and edit @day is some(today) {
    events += today.tick(@team)
    events += follow_day(today, edit @visit, edit @team)
  }

  events
}

fn Surgery.tick_chair(edit self) -> List<Event> {
  // These repeat the claims of `tick` that are slow to prove in one piece.
  claim if old @visit?.temper.patience == 0 { @latest_visit() is some(now) and now.is_leaving }
  claim every event in result {
    if event is :caught(who) { (old self).is_too_late(who) }
  }

  claim @team.size == old @team.size
  claim every seat, was in old @team {
    every seconds: Int {
      if was.is_out_within(seconds) { @team[seat].is_out_within(seconds - 1) }
    }
  }

  claim every seat, dentist in @team {
    dentist.treatment() is none or dentist.treatment() == (old @team)[seat].treatment()
  }

  claim every seat, was in old @team {
    if (old self).is_escaping(was) { @is_escaping(@team[seat]) }
  }

  claim if old @visit is some(visit) and @visit is some(now) and now.jaws.phase != :shut {
    every seat, was in old @team { has_worked_a_second(@team[seat], was, visit) }
  }

  claim tells_each_ending_once(result, old @team, @team)
  claim if old @visit is some(was) {
    every event in result { is_true_of_second(event, old @team, was) }
  }

  claim if old @visit is some(was) {
    @latest_visit() is some(now) and shows_work(now.mouth, was, old @team)
  }

  claim if old @visit is some(was) {
    @latest_visit() is some(now) and every suspect: Trouble {
      now.chart.guesses.has(suspect)
        == (was.chart.guesses.has(suspect) or ends_now(suspect, was, old @team))
    }
  }

  edit visit = @visit else return []
  var events = work(edit @team, edit visit)
  events += visit.tick(edit @rng)
  prove every tooth: Tooth {
    endings(events, tooth) + treatments(@team, tooth) == treatments(old @team, tooth)
  }

  if visit.jaws.phase != :shut { return events }
  if @team.any(dentist => not dentist.is_outside()) { visit.temper.annoy(:mouthful_of_dentist) }
  events += spit_out(edit @team)
  if visit.is_leaving {
    bill = if edit @day is some(today) and today.is_running() {
      today.discharge(visit)
    } else {
      none
    }

    events.push(:departed(visit.name, bill))
    if visit.is_cured() { @cures += 1 }
    @last_visit = @visit.take()
  }

  events
}

// Whether the warning has run out, and this player is more than a second from safety.
spec fn Surgery.is_too_late(self, name: Str) -> Bool {
  @jaws() is some(jaws) and jaws.may_shut() and any dentist in @team {
    dentist.name == name and not dentist.is_out_within(1) and not @is_escaping(dentist)
  }
}

// Whether a treatment has gone on for a second, or else given way to what its dentist asked for.
spec fn has_worked_a_second(now: Dentist, was: Dentist, visit: Visit) -> Bool {
  :treating(suspect, left, afterward) = was.job else return now.treatment() is none
  now.depth == was.depth
    and if left > 1 and not visit.is_leaving {
      now.job == :treating(suspect, left - 1, afterward)
    } else if afterward == :climb_out {
      now.job == :climbing(0)
    } else {
      now.job is none
    }
}

spec fn ends_now(suspect: Trouble, visit: Visit, team: [Dentist]) -> Bool {
  not visit.is_leaving and any dentist in team { dentist.is_about_to_end(suspect) }
}

// Whether each tooth has had the treatment that this team was finishing on it, and no other.
spec fn shows_work(mouth: Mouth, was: Visit, team: [Dentist]) -> Bool {
  every tooth: Tooth {
    is_filled = ends_now(Trouble { tooth, ailment: :cavity }, was, team)
    is_filed = ends_now(Trouble { tooth, ailment: :pressure }, was, team)
    mouth.is_treated_from(
      was.mouth,
      tooth,
      if is_filled { :cavity } else if is_filed { :pressure } else { none },
    )
  }
}

// Gives everyone a second at their jobs.
fn work(edit team: List<Dentist>, edit visit: Visit) -> List<Event> {
  proved require can_all_finish(team, visit.mouth)
  claim never panics
  claim can_all_finish(team, visit.mouth)
  claim shows_work(visit.mouth, old visit, old team)
  claim team.size == old team.size
  claim every seat, was in old team { has_worked_a_second(team[seat], was, old visit) }
  claim every tooth: Tooth {
    endings(result, tooth) + treatments(team, tooth) == treatments(old team, tooth)
  }

  claim every event in result { is_true_of_second(event, old team, old visit) }

  var events = List<Event>()
  for seat, edit dentist in team {
    invariant every done in 0..seat { has_worked_a_second(team[done], (old team)[done], old visit) }
    invariant shows_work(visit.mouth, old visit, (old team)[..seat])
    invariant every suspect: Trouble {
      visit.chart.guesses.has(suspect)
        == ((old visit).chart.guesses.has(suspect)
          or ends_now(suspect, old visit, (old team)[..seat]))
    }

    invariant every event in events { is_true_of_second(event, old team, old visit) }
    invariant every tooth: Tooth {
      endings(events, tooth) + treatments(team, tooth) == treatments(old team, tooth)
    }

    events += work_a_second(edit dentist, edit visit)
  }

  events
}

fn work_a_second(edit dentist: Dentist, edit visit: Visit) -> List<Event> {
  var events = List<Event>()
  was_finishing = dentist.is_finishing()
  if visit.is_leaving and dentist.job is :treating(_, _, _) {
    events += abandonment(dentist)
    _ = dentist.end_job()
  } else {
    match dentist.tick() {
      none => return []
      :climbing(to) => events.push(:climbed(dentist.name, to))
      :treating(suspect, _, _) => events += visit.finish_treatment(dentist.name, suspect)
    }
  }

  if was_finishing { events.push(:began(dentist.name, :climbing(0))) }
  events
}

fn spit_out(edit team: List<Dentist>) -> List<Event> {
  claim every tooth: Tooth {
    endings(result, tooth) == treatments(old team, tooth) and treatments(team, tooth) == 0
  }

  abandoned = abandonments(team)
  caught =
    team.filter(dentist => not dentist.is_outside()).map(dentist => Event.caught(dentist.name))
  team = team.map(dentist => Dentist { ..dentist, depth: 0, job: none })
  abandoned + caught
}
