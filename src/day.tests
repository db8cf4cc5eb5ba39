fn first_day() -> Day {
  var rng = random.new(0)
  Day(none, edit rng)
}

fn call(edit day: Day, number: Number) -> Visit {
  var rng = random.new(0)
  day.call(number, edit rng)
}

fn wait(edit day: Day, seconds: Int) -> List<Event> {
  var events = List<Event>()
  for _ in 0..seconds { events += day.tick() }
  events
}

fn places(day: Day) -> List<Place> { day.bookings.map(booking => booking.place) }

test "new manticores have the four grades of mouth, and names of their own" (seed: u64) {
  var rng = random.new(seed)
  first = Day(none, edit rng)
  second = Day(first, edit rng)
  expect Set.of((first.bookings + second.bookings).map(booking => booking.patient.name)).size == 8
  for day in [first, second] {
    mouths = day.bookings.map(booking => booking.patient.mouth)
    expect mouths.map(mouth => mouth.enamel.count(enamel => enamel == :decayed)) == [1, 2, 2, 3]
    expect mouths.map(mouth => mouth.bite.heights.count(height => height == :proud)) == [1, 1, 2, 2]
  }
}

test "those waiting lose patience at every eighth second, and take the rest to the chair" {
  var day = first_day()
  expect wait(edit day, 7) == [] and places(day).all(place => place == :waiting(100))
  expect wait(edit day, 1) == [] and places(day).all(place => place == :waiting(99))
  expect call(edit day, 1).temper.patience == 99
  expect call(edit day, 1) fails :not_waiting
  expect day.first_waiting() == 2
}

test "left alone, all four walk out at second 800, which ends the day" {
  var day = first_day()
  expect wait(edit day, 799) == [] and day.is_running()
  expect wait(edit day, 1)
    is [:walked_out(1, _), :walked_out(2, _), :walked_out(3, _), :walked_out(4, _)]
  expect not day.is_running()
}

test "after closing time, the day runs until the chair is empty" {
  var day = first_day()
  visit = call(edit day, 2)
  day.close()
  expect places(day) == [:sent_home, :in_chair, :sent_home, :sent_home] and day.is_running()
  day.discharge(visit)
  expect day.booking(2).place == :seen(visit) and not day.is_running()
}
