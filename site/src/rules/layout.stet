// How a tram's wheels are arranged. Each bogie has two axles, and each axle has two wheels. All are
// counted from 0 at the front, with an axle's left wheel before its right. People count from 1.

pub type BogieCount = Int where 1 <= it <= 6

pub fn axle_of(wheel: Int) -> Int { wheel / 2 }
pub fn bogie_of(wheel: Int) -> Int { wheel / 4 }
pub fn is_left(wheel: Int) -> Bool { wheel % 2 == 0 }

// The wheel at the other end of the same axle.
pub fn partner_of(wheel: Int) -> Int {
  if is_left(wheel) { wheel + 1 } else { wheel - 1 }
}

// The bogies that a longer tram has and a shorter one lacks.
pub fn bogies_between(shorter: Int, longer: Int) -> List<Int> {
  List.filled_by(longer - shorter, index => shorter + index)
}

pub fn is_whole_tram(wheel_count: Int) -> Bool { 4 <= wheel_count <= 24 and wheel_count % 4 == 0 }

// "3R" is the right wheel of the third axle.
pub fn wheel_name(wheel: Int) -> Text {
  "{axle_of(wheel) + 1}{if is_left(wheel) { "L" } else { "R" }}"
}

expect [0, 1, 2, 11].map(wheel_name) == ["1L", "1R", "2L", "6R"]
expect bogies_between(2, 3) == [2] and bogies_between(1, 6) == [1, 2, 3, 4, 5]
