// What the user does, in one form however the terminal sends it.
import extra/tui { Key }

pub type Input =
  | key(Key)  // with no Shift, Alt or Ctrl
  | shift_tab
  | paste(Str)
  | select_row(Size)  // by a click or the wheel, which the form's table reports
  | other

pub fn of(event: tui.Event) -> Input {
  match event {
    :key(key, :plain) => :key(key)
    :key(:char('h'), :ctrl) => :key(:backspace)  // Some terminals send Backspace this way.
    :key(:tab, :shift) => :shift_tab
    :paste(text) => :paste(text)
    else => :other
  }
}
