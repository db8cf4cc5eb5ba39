fn first_day() -> Day {
  var rng = random.new(0)
  Day(none, edit rng)
}

fn call(edit day: Day, number: Number) -> Visit {
  var rng = random.new(0)
  day.call(number, edit rng)
}

fn wait(edit day: Day, seconds: Int) -> List<Event> {
  var events = List<Event>()
  for _ in 0..seconds { events += day.tick([]) }
  events
}

fn places(day: Day) -> List<Place> { day.bookings.map(booking => booking.place) }

test "new manticores have the four grades of mouth, and names of their own" (seed: u64) {
  var rng = random.new(seed)
  first = Day(none, edit rng)
  second = Day(first, edit rng)
  expect Set.of((first.bookings + second.bookings).map(booking => booking.patient.name)).size == 8
  for day in [first, second] {
    mouths = day.bookings.map(booking => booking.patient.mouth)
    expect mouths.map(mouth => mouth.enamel.count(enamel => enamel == :decayed)) == [1, 2, 2, 3]
    expect mouths.map(mouth => mouth.bite.heights.count(height => height == :proud)) == [1, 1, 2, 2]
  }
}

test "those waiting lose patience at every eighth second, and take the rest to the chair" {
  var day = first_day()
  expect wait(edit day, 7) == [] and places(day).all(place => place == :waiting(100))
  expect wait(edit day, 1) == [] and places(day).all(place => place == :waiting(99))
  expect call(edit day, 1).temper.patience == 99
  expect call(edit day, 1) fails :not_waiting
  expect day.first_waiting() == 2
}

test "left alone, all four walk out at second 800, which ends the day" {
  var day = first_day()
  expect wait(edit day, 799) == [] and day.is_running()
  expect wait(edit day, 1)
    is [:walked_out(1, _), :walked_out(2, _), :walked_out(3, _), :walked_out(4, _)]
  expect not day.is_running()
}

test "after closing time, the day runs until the chair is empty" {
  var day = first_day()
  visit = call(edit day, 2)
  day.close()
  expect places(day) == [:sent_home, :in_chair, :sent_home, :sent_home] and day.is_running()
  expect day.discharge(visit).total() == 0
  expect day.booking(2).place == :seen(visit) and not day.is_running()
}

// Calls a manticore, cures it without a mark on its chart, and sends it home.
fn cure(edit day: Day, number: Number) {
  var visit = call(edit day, number)
  while visit.mouth.troubles().first() is some(trouble) { visit.mouth.treat(trouble) }
  _ = day.discharge(visit)
}

test "four cures earn 1 for each whole 10 seconds that are left" {
  (seconds, bonus) = each((610, 29), (611, 28), (620, 28), (621, 27))
  var day = first_day()
  for number in 1..=3 { cure(edit day, number) }
  _ = wait(edit day, seconds)
  expect day.takings() == 90
  cure(edit day, 4)
  expect day.bonus() == bonus and day.takings() == 150 + bonus
}

test "three cures earn no bonus, however early the fourth goes" {
  var day = first_day()
  for number in 1..=3 { cure(edit day, number) }
  if each(true, false) { _ = wait(edit day, 800) } else { dismiss(edit day, 4) }
  expect not day.is_running() and day.bonus() == 0 and day.takings() == 90
}

fn day_after(day: Day) -> Day {
  var rng = random.new(0)
  Day(day, edit rng)
}

fn dismiss(edit day: Day, number: Number) {
  visit = call(edit day, number)
  _ = day.discharge(visit)
}

test "however often one leaves the chair in pain, it comes back as it was, at half the fee" {
  var day = first_day()
  patients = day.bookings.map(booking => booking.patient)
  for _ in 0..3 {
    for number in 1..=4 { dismiss(edit day, number) }
    day = day_after(day)
    expect day.bookings.map(booking => booking.patient) == patients
    expect day.bookings.map(booking => booking.fee()) == [10, 15, 20, 30]
  }
}

test "one that's cured or leaves from the waiting room is gone for good, even on a return visit" {
  var day = first_day()
  for number in 1..=4 { dismiss(edit day, number) }
  day = day_after(day)
  cure(edit day, 1)
  if each(true, false) { day.close() } else { _ = wait(edit day, 800) }
  expect day.bookings.all(booking => booking.latest_visit() is not none)

  day = day_after(day)
  expect day.bookings.all(booking => booking.latest_visit() is none)
  expect day.bookings.map(booking => booking.fee()) == [20, 30, 40, 60]
}

test "no two of a day share a first name, even if one has come back" (
  seed: u64,
  returning: Number,
) {
  var rng = random.new(seed)
  var first = Day(none, edit rng)
  dismiss(edit first, returning)
  second = Day(first, edit rng)
  for day in [first, second] {
    expect Set.of(day.bookings.map(booking => booking.patient.first_name())).size == 4
  }
}
