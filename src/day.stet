// A working day: its clock, and the four manticores that are booked for it.
import random { Rng }
import ./bill { Bill, price_on_chart }
import ./dentist { Dentist }
import ./event { Event, Refusal }
import ./patient { Grade, Patient, patient_not_named }
import ./temper { Patience, max_patience }
import ./visit { Visit }

const day_seconds = 900
const seconds_per_fidget = 8
const seconds_per_bonus_gold = 10
const bookings_per_day = 4
const usual_fees: [Size; bookings_per_day] = [20, 30, 40, 60]

// What players call a manticore by.
pub type Number = Int where 1 <= it <= bookings_per_day

// Where a manticore is, or how it left. `seen` holds its visit as that ended.
pub type Place = waiting(patience: Patience) | in_chair | seen(Visit) | walked_out | sent_home

// `patient` is the manticore as it arrived today.
pub data Booking {
  number: Number,
  patient: Patient,
  earlier_visit: Visit? = none,  // Yesterday's, if this is a return visit.
  place: Place = :waiting(max_patience),
}

pub fn Booking.fee(self) -> Size {
  claim result
    == (if @earlier_visit is none { [20, 30, 40, 60] } else { [10, 15, 20, 30] })[@number - 1]

  usual = usual_fees[@number - 1]
  if @earlier_visit is none { usual } else { usual / 2 }
}

// The last visit that it finished, today or before.
pub fn Booking.latest_visit(self) -> Visit? {
  if @place is :seen(visit) { visit } else { @earlier_visit }
}

// Returns tomorrow's booking, if it left the chair in pain. Its jaws shut as it left, so nothing is
// numb.
fn Booking.return_visit(self) -> Booking? {
  :seen(visit) = @place else return none
  if visit.is_cured() { return none }
  patient = Patient { name: visit.name, mouth: visit.mouth }
  Booking { number: @number, patient, earlier_visit: visit }
}

// Whether this is a return visit just if that manticore left the chair in pain, and then has the
// name and the mouth that it left with.
pub spec fn Booking.is_day_after(self, was: Booking) -> Bool {
  @place == :waiting(100)
    and if was.place is :seen(visit) and not visit.is_cured() {
      @earlier_visit == visit and @patient.name == visit.name and @patient.mouth == visit.mouth
    } else {
      @earlier_visit is none
    }
}

pub fn Booking.is_waiting(self) -> Bool { @place is :waiting(_) }

pub fn Booking.paid(self) -> Int {
  claim result == if @place is :seen(visit) { price_on_chart(visit, @fee()) } else { 0 }

  // Nobody is overcharged, and the team never pays a patient.
  claim 0 <= result <= @fee()

  if @place is :seen(visit) { Bill(visit, @fee()).total() } else { 0 }
}

pub type Day {
  pub readonly number: Int,
  pub readonly bookings: List<Booking>,
  pub readonly seconds_left: Int = day_seconds,  // This stops once the day is over.
  earlier_best: Int,
}
  claim @bookings.size == 4 and every at, booking in @bookings { booking.number == at + 1 }
  claim 0 <= @seconds_left <= 900

  // Nobody waits past closing time.
  claim if @seconds_left == 0 {
    every booking in @bookings { booking.place is not :waiting(_) }
  }

pub fn Day.new(yesterday: Day?, edit rng: Rng) -> Day {
  claim result.seconds_left == 900
  claim every booking in result.bookings { booking.place == :waiting(100) }
  claim if yesterday is some(was) {
    every at, booking in result.bookings { booking.is_day_after(was.bookings[at]) }
  }

  returning = yesterday?.bookings.filter_map(booking => booking.return_visit()) else []

  // A newcomer doesn't take one of yesterday's names, or it would seem to have come back.
  yesterdays_names = yesterday?.bookings.map(booking => booking.patient.name) else []
  var first_names = returning.map(booking => booking.patient.first_name())
  var bookings = List<Booking>()
  for at in 0..bookings_per_day {
    if returning.first_where(booked => booked.number == at + 1) is some(booking) {
      bookings.push(booking)
      continue
    }

    patient = patient_not_named(edit rng, Grade.all[at], first_names, yesterdays_names)
    first_names.push(patient.first_name())
    bookings.push(Booking { number: at + 1, patient })
  }

  Day {
    number: (yesterday?.number else 0) + 1,
    bookings,
    earlier_best: yesterday?.best_takings() else 0,
  }
}

pub fn Day.booking(self, number: Number) -> read Booking { @bookings[number - 1] }

// Whether closing time has come. The day runs on until the chair is empty.
pub fn Day.is_closed(self) -> Bool { @seconds_left == 0 }

pub fn Day.is_running(self) -> Bool {
  @bookings.any(booking => booking.place is :waiting(_) | :in_chair)
}

// The fourth cure ends the day as it leaves, and so stops the clock.
pub fn Day.bonus(self) -> Int {
  claim result
    == if every booking in @bookings { booking.place is :seen(visit) and visit.is_cured() } {
      @seconds_left / 10
    } else {
      0
    }

  are_all_cured = @bookings.all(booking => booking.place is :seen(visit) and visit.is_cured())
  if are_all_cured { @seconds_left / seconds_per_bonus_gold } else { 0 }
}

pub fn Day.takings(self) -> Int {
  claim result
    == @bonus() + @booking(1).paid() + @booking(2).paid() + @booking(3).paid() + @booking(4).paid()

  @bookings.sum(booking => booking.paid()) + @bonus()
}

// The most that this day or any before it has taken.
pub fn Day.best_takings(self) -> Int { max(@earlier_best, @takings()) }

pub fn Day.first_waiting(self) -> Number? {
  @bookings.first_where(booking => booking.is_waiting())?.number
}

// Moves a manticore to the chair, and returns the visit that begins.
pub fn Day.call(edit self, number: Number, edit rng: Rng) -> Visit {
  edit booking = @bookings[number - 1]
  :waiting(patience) = booking.place else fail Refusal.not_waiting
  var visit = Visit(booking.patient, edit rng)
  visit.temper.patience = patience
  booking.place = :in_chair
  visit
}

// Records that the manticore in the chair has left it, and returns what it pays.
pub fn Day.discharge(edit self, visit: Visit) -> Bill {
  claim @takings() == (old self).takings() + result.total() + @bonus()
  claim every at, was in old @bookings {
    @bookings[at] == was
      or (was.place is :in_chair and @bookings[at] == Booking { ..was, place: :seen(visit) })
  }

  edit booking = @bookings.first_where(booked => booked.place is :in_chair)
    else panic("during a day, only its own manticores take the chair")
  booking.place = :seen(visit)
  Bill(visit, booking.fee())
}

// Makes it closing time.
pub fn Day.close(edit self) {
  claim @seconds_left == 0
  claim every at, was in old @bookings {
    @bookings[at]
      == if was.place is :waiting(_) { Booking { ..was, place: :sent_home } } else { was }
  }

  @seconds_left = 0
  for edit booking in @bookings {
    if booking.is_waiting() { booking.place = :sent_home }
  }
}

// Where this second of the day leaves a manticore.
spec fn Booking.place_after(self, second: Int, team: [Dentist]) -> Place {
  :waiting(patience) = @place else return @place
  if second == 900 { return :sent_home }
  if second % 8 != 0 or any dentist in team { dentist.minding == @number } { return @place }
  if patience <= 1 { :walked_out } else { :waiting(patience - 1) }
}

// Lets a second pass in the waiting room.
pub fn Day.tick(edit self, team: [Dentist]) -> List<Event> {
  claim @seconds_left == max(old @seconds_left - 1, 0)
  claim every at, was in old @bookings {
    @bookings[at] == Booking { ..was, place: was.place_after(900 - @seconds_left, team) }
  }

  claim every event in result { event is :walked_out(_, _) | :closing_time }

  if @is_closed() { return [] }
  if @seconds_left == 1 {
    @close()
    return [:closing_time]
  }

  @seconds_left -= 1
  if (day_seconds - @seconds_left) % seconds_per_fidget != 0 { return [] }
  var events = List<Event>()
  for edit booking in @bookings {
    :waiting(patience) = booking.place else continue
    if team.any(dentist => dentist.minding == booking.number) { continue }
    if patience > 1 {
      booking.place = :waiting(patience - 1)
    } else {
      booking.place = :walked_out
      events.push(:walked_out(booking.number, booking.patient.name))
    }
  }

  events
}
