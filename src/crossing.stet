// A crossing as it's entered: the four strands that meet there, and which two pass underneath.
import json { Json }

// The number that a strand has in the sketch.
pub type Label = Int where it >= 0

// One of a crossing's four entries. They go counterclockwise, so places 0 and 2 are opposite.
pub type Place = Int where 0 <= it <= 3

pub table Under     | title: Str {
  first_and_third   | "1st+3rd"
  second_and_fourth | "2nd+4th"
}

// An entry that's none is still blank.
pub data Crossing { strands: [Label?; 4] = [none; 4], under: Under = :first_and_third }
pub Crossing is Json

pub fn Under.has(self, place: Place) -> Bool { (place % 2 == 0) == (self is :first_and_third) }

// Swaps the strands that pass underneath with those that pass over.
pub fn Crossing.switch(edit self) {
  @under = match @under {
    :first_and_third => :second_and_fourth
    :second_and_fourth => :first_and_third
  }
}

// Reads the strands the other way round, from the same first one. The same two pass underneath.
pub fn Crossing.reverse(edit self) { @strands.swap(1, 3) }
