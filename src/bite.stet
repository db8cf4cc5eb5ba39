// The force of the bite is shared among all the teeth, and a taller tooth takes more of it. So
// changing one tooth's height changes the pressure on every tooth.
import ./tooth { Row, Tooth, teeth_per_row, tooth_count }

// A tooth's share of the bite is its `contact` out of the whole mouth's.
pub table Height | contact: Int | lower: Height? | higher: Height? {
  stump          | 1            | none           | :low
  low            | 2            | :stump         | :level
  level          | 4            | :low           | :proud
  proud          | 13           | :level         | :high
  high           | 50           | :proud         | none
}

pub data Bite { heights: [Height; tooth_count] }

fn Bite.contact(self, tooth: Tooth) -> Int { @heights[tooth].contact }

fn Bite.total_contact(self) -> Int { @heights.sum(height => height.contact) }

// A pressure point is a tooth that bears more than a tenth of the bite.
pub fn Bite.is_pressure_point(self, tooth: Tooth) -> Bool {
  // There's always something left to file off a pressure point.
  claim if result { @can_lower(tooth) }

  @contact(tooth) * 10 > @total_contact()
}

// Returns the row's share of the bite, to the nearest percent.
pub fn Bite.percent_on(self, row: Row) -> Int {
  first = row.tooth(0)
  contact = @heights[first..first + teeth_per_row].sum(height => height.contact)
  total = @total_contact()
  (100 * contact + total / 2) / total
}

pub fn Bite.can_lower(self, tooth: Tooth) -> Bool { @heights[tooth].lower is not none }

pub fn Bite.is_taller_than(self, other: Bite, tooth: Tooth) -> Bool {
  Int(@heights[tooth]) > Int(other.heights[tooth])
}

// Whether the tooth's share of this bite is smaller than its share of the other.
spec fn Bite.presses_less(self, other: Bite, tooth: Tooth) -> Bool {
  @contact(tooth) * other.total_contact() < other.contact(tooth) * @total_contact()
}

pub fn Bite.lower(edit self, tooth: Tooth) {
  require @can_lower(tooth)

  // Pressure moves off this tooth, and onto every other.
  claim @presses_less(old self, tooth)
  claim every other in 0..tooth_count { other == tooth or (old self).presses_less(self, other) }

  @heights[tooth] = @heights[tooth].lower else panic("a stump can't be lowered")
}

// Raises a tooth by a notch, unless it's as high as teeth get.
pub fn Bite.raise(edit self, tooth: Tooth) {
  if @heights[tooth].higher is some(higher) { @heights[tooth] = higher }
}
