// The state of the interface, and what the user can do to it.
import ./form { Form }

pub type App {
  pub readonly form: Form = Form.new(),
  // A line that's shown until the next key.
  pub notice: Text = "",
}

pub fn App.new() -> App { App {} }

pub fn App.change_form<E>(edit self, change: fn(edit Form) fails E) { change(edit @form) }

pub fn App.type_digit(edit self, digit: Int) {
  require 0 <= digit <= 9

  @change_form(form => form.type_digit(digit)) catch _ {
    @notice = "That number is too large for a label."
  }
}
