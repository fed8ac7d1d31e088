// The entry form: a row for each crossing, and a cursor. It knows nothing about the screen.
import ./crossing { Crossing, Label, Place }

// The four places, and then the column that notes which strands pass underneath.
pub type Column = Int where 0 <= it <= 4

pub const under_column = 4

pub type Form {
  pub readonly crossings: List<Crossing> = [],
  // This may be the blank row below the last crossing, where the next one is entered.
  pub readonly row: Size = 0,
  pub readonly column: Column = 0,
  // The label that's being typed. It's kept out of `crossings` until it's entered, so that the 1 of
  // a 12 isn't taken for strand 1.
  pub readonly typed: Label? = none,
}

pub data LabelTooLarge {}

pub fn Form.new(crossings: [Crossing] = []) -> Form {
  Form { crossings: copy crossings, row: crossings.size }
}

// Returns the crossing in a row, or a blank one for the row below the last.
pub fn Form.crossing_at(self, row: Size) -> Crossing { @crossings.get(row) else Crossing {} }

// In the last column, a digit begins the next crossing.
pub fn Form.type_digit(edit self, digit: Int) {
  require 0 <= digit <= 9

  if @column == under_column { @next() }
  tens = (@typed else 0).checked_mul(10) else fail LabelTooLarge {}
  @typed = tens.checked_add(digit) else fail LabelTooLarge {}
}

// Puts the label that's being typed, if there is one, in its crossing.
pub fn Form.enter_typed(edit self) {
  if @typed.take() is some(label) { @set_entry(label) }
}

pub fn Form.discard_typed(edit self) { @typed = none }

// Takes back a digit. With none to take back, it clears the entry, or steps back from a blank one.
pub fn Form.backspace(edit self) {
  if @typed is some(label) {
    @typed = if label < 10 { none } else { label / 10 }
  } else if Place.of(@column) is some(place) and @crossing_at(@row).strands[place] is not none {
    @clear_entry()
  } else {
    @previous()
  }
}

pub fn Form.clear_entry(edit self) {
  @typed = none
  @set_entry(none)
}

pub fn Form.switch_under(edit self) {
  @enter_typed()
  @change_crossing(crossing => crossing.switch())
}

pub fn Form.reverse_crossing(edit self) {
  @enter_typed()
  @change_crossing(crossing => crossing.reverse())
}

pub fn Form.remove_crossing(edit self) {
  @typed = none
  if @row < @crossings.size { _ = @crossings.remove(@row) }
  @drop_blank_rows()
}

pub fn Form.next(edit self) {
  @enter_typed()
  if @column < under_column { @column += 1 } else { @move_to(@row + 1, 0) }
}

pub fn Form.previous(edit self) {
  @enter_typed()
  if @column > 0 { @column -= 1 } else if @row > 0 { @move_to(@row - 1, under_column) }
}

// The cursor stops at the first row, and at the blank one below the last.
pub fn Form.move_to(edit self, row: Int, column: Column) {
  @enter_typed()
  @row = row.clamp(0, @crossings.size)
  @column = column
}

fn Form.set_entry(edit self, label: Label?) {
  place = Place.of(@column) else return
  @change_crossing(crossing => crossing.strands[place] = label)
}

fn Form.change_crossing(edit self, change: fn(edit Crossing)) {
  if @row == @crossings.size { @crossings.push(Crossing {}) }
  change(edit @crossings[@row])
  @drop_blank_rows()
}

// A last row that was begun by mistake mustn't keep the diagram from being finished.
fn Form.drop_blank_rows(edit self) {
  while @crossings.last() == Crossing {} { _ = @crossings.pop() }
  @row = min(@row, @crossings.size)
}
