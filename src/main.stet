// knots [NOTEBOOK]
//
// Shows a screen on the terminal until the user quits.
import cli
import io
import json
import screen_io { ScreenIo }
import terminal
import extra/term_ui as ui
import extra/tui
import ./app { App }
import ./view

// Checks a knot diagram as you enter it, crossing by crossing.
data Options {
  // the file that knots are saved in, which is notebook.json unless it's given
  notebook: cli.File?,
}

Options is cli.Cli { notebook as "NOTEBOOK" }

// How long the program has to finish after a signal such as SIGTERM.
const time_to_stop = 5s

// Takes over the terminal, runs the view until it ends, and then puts the terminal back.
fn run_on_screen(edit app: App) -> ui.Ending {
  // A paste that arrived in pieces could pass for a shorter table or code.
  options = ui.Options { max_paste_bytes: Size.largest() }
  (ending, received) = terminal.full_screen(time_to_stop, screen => with ScreenIo = screen.io() {
    ui.run(edit app, options, (edit draft, edit provider) => with ui.View = edit provider {
      view.show(edit draft)

      // Unlike `write`, `draw` can't land in the middle of a frame that's still being sent.
      if draft.to_copy.take() is some(text) { _ = ScreenIo.draw(tui.copy_to_clipboard(text)) }
    })
  })

  // If a signal stopped the program, it exits by that signal once main has returned.
  if received is some(signal) { Signals.exit_with_signal(signal) }
  ending
}

// Nobody was asked whether to discard it, so it's left where it can be copied from.
fn print_unsaved_work(edit app: App) {
  app.change_form(form => form.enter_typed())
  if not app.would_lose_work() { return }
  Console.print("These crossings weren't saved:")
  for crossing in app.form.crossings {
    labels = crossing.strands.map(strand => if strand is some(label) { "{label}" } else { "_" })
    Console.print("{labels.join(" ")}, under {crossing.under.title}")
  }
}

pub fn main() -> u8 {
  options = cli.read<Options>("knots") catch e { return cli.report(e) }
  path: Path = if options.notebook is some(file) { file.path() } else { "notebook.json" }
  var app = App.new(path) catch e {
    return match e {
      io.Error(problem) => io.report(1, "knots: can't read the notebook: {problem}")
      json.Error(problem) => io.report(1, "knots: that file isn't a notebook: {problem}")
    }
  }

  ending = run_on_screen(edit app) catch e {
    return io.report(1, "knots: can't use the terminal: {e}")
  }

  match ending {
    :quit => 0
    :interrupted => {
      print_unsaved_work(edit app)
      130  // as a shell reports Ctrl-C
    }
  }
}
