// What each key, paste and click does in the form.
import extra/tui { Key }
import ./app { App }
import ./input { Input }

// Returns whether the input means anything to the form.
pub fn handle(edit app: App, action: Input) -> Bool {
  // In "1, 4" the comma has already ended the label, so the Space mustn't skip a place.
  was_comma = replace(edit app.was_comma, action is :key(:char(',')))
  match action {
    :key(:char(' ')) if was_comma => {}
    :key(key) => return press(edit app, key)
    :shift_tab => app.change_form(form => form.previous())
    :paste(text) => app.paste_code(text)
    :select_row(row) => app.change_form(form => form.move_to(row, form.column))
    :other => return false
  }

  true
}

fn press(edit app: App, key: Key) -> Bool {
  match key {
    :char(char) if char.to_digit(10) is some(digit) => app.type_digit(digit)
    :char(',') => if app.form.typed is not none { app.change_form(form => form.next()) }
    :char(' ') | :enter | :tab | :right => app.change_form(form => form.next())
    :left => app.change_form(form => form.previous())
    :up => app.change_form(form => form.move_to(form.row - 1, form.column))
    :down => app.change_form(form => form.move_to(form.row + 1, form.column))
    :home => app.change_form(form => form.move_to(0, 0))
    :end => app.change_form(form => form.move_to(Int.max_value(), 0))
    :backspace => app.change_form(form => form.backspace())
    :delete => app.change_form(form => form.clear_entry())
    :char('u') => app.change_form(form => form.switch_under())
    :char('r') => app.change_form(form => form.reverse_crossing())
    :char('x') => app.change_form(form => form.remove_crossing())
    :char('z') => app.undo()
    :escape => app.change_form(form => form.discard_typed())
    :char('?') => app.dialog = :help
    :char('c') => app.show_code()
    :char('s') => app.ask_for_name()
    :char('o') => app.browse()
    :char('n') => app.ask_to_leave(:start_new)
    :char('q') => app.ask_to_leave(:quit)
    else => return false
  }

  true
}
