// The teeth's places and names. Row a is just behind the lips, and row c is by the throat.

pub const teeth_per_row = 8
pub const tooth_count = 3 * teeth_per_row

pub type Row = a | b | c

// A position in the mouth, counting along row a, then b, then c.
pub type Tooth = Int where 0 <= it < tooth_count

pub fn row_of(tooth: Tooth) -> Row { Row.all[tooth / teeth_per_row] }

pub fn Row.tooth(self, column: Int) -> Tooth {
  require 0 <= column < teeth_per_row

  Int(self) * teeth_per_row + column
}

// Returns a name from "a1" to "c8".
pub fn tooth_name(tooth: Tooth) -> Text { "{row_of(tooth).name}{tooth % teeth_per_row + 1}" }

pub fn tooth_named(name: Str) -> Tooth? {
  for tooth in 0..tooth_count {
    if tooth_name(tooth) == name { return tooth }
  }

  none
}

expect tooth_name(0) == "a1" and tooth_name(8) == "b1" and tooth_name(23) == "c8"
expect tooth_named("b3") == Row.b.tooth(2)
expect tooth_named(each("", "a", "a0", "a9", "d1", "a11")) is none
