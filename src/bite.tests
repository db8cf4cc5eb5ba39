fn level_bite() -> Bite { Bite { heights: [:level; tooth_count] } }

fn Bite.pressure_points(self) -> List<Int> {
  List.filled_by(tooth_count, tooth => tooth).filter(tooth => @is_pressure_point(tooth))
}

test "a level bite is shared evenly, and doesn't hurt" {
  expect level_bite().pressure_points() == []
  expect level_bite().percent_on(each(Row.all)) == 33
}

test "filing a high tooth exposes the proud one that it sheltered" {
  var bite = level_bite()
  bite.heights[0] = :high
  bite.heights[20] = :proud
  expect bite.pressure_points() == [0]
  expect Row.all.map(row => bite.percent_on(row)) == [52, 21, 27]

  bite.lower(0)
  expect bite.pressure_points() == [0, 20]
  bite.lower(0)
  expect bite.pressure_points() == [20]
  bite.lower(20)
  expect bite.pressure_points() == []
}

test "exactly a tenth of the bite doesn't hurt, but any more does" {
  var bite = Bite { heights: [:stump; tooth_count] }
  bite.heights[0] = :level
  for tooth in 1..=13 { bite.raise(tooth) }
  expect bite.total_contact() == 40 and bite.pressure_points() == []
  bite.lower(1)
  expect bite.pressure_points() == [0]
}
