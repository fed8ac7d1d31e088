// Lays out the screen, and hands each key to the form unless a dialog is open.
import extra/term_ui as ui
import extra/tui { Style }
import ./app { App }
import ./dialogs
import ./form_keys
import ./form_view
import ./input
import ./key_line
import ./list_view
import ./report { Line, Tone }

const scroll_rows = 8

// The longest label in parentheses, with the panel's border, padding and scrollbar.
const min_report_width = 28

// The table's border, its heading and the cursor's row. Stacked panels share their rows equally.
const min_panel_height = 4

// A panel's two corners, and a space on each side of its title.
const title_margin = 4

table style_of(tone: Tone) -> Style {
  :heading => Style { color: :cyan, bold: true }
  :plain   => Style {}
  :muted   => Style { dim: true }
  :good    => Style { color: :green, bold: true }
  :hint    => Style { color: :yellow }
  :bad     => Style { color: :red }
}

// This runs again after every key, so the state may only change inside a handler.
pub fn show(edit app: App) {
  ui.intercept_keys(event => {
    if event is :key(_, _) { app.notice.clear() }
    app.dialog is none and form_keys.handle(edit app, input.of(event))
  })

  ui.with_size((columns, rows) => {
    form_width = form_view.width(app.form, app.findings.mistakes) + 2  // for the border
    if columns - form_width >= min_report_width {
      ui.row(height: :fill, () => show_panels(edit app, form_width, columns - form_width))
      show_footer(app, columns, rows, min_panel_height)
    } else {
      ui.column(height: :fill, () => show_panels(edit app, columns, columns))
      show_footer(app, columns, rows, 2 * min_panel_height)
    }
  })

  dialogs.show(edit app)
  if app.has_quit { ui.quit() }
}

fn show_panels(edit app: App, form_width: Size, report_width: Size) {
  ui.panel("Crossings, counterclockwise", width: :fixed(form_width), () => {
    row = form_view.show(app.form, app.findings.mistakes)
    if row != app.form.row { _ = form_keys.handle(edit app, :select_row(row)) }
  })

  heading = title(app, report_width)
  ui.panel(heading, width: :fill, padding: (1, 0), () => ui.with_size((_, rows) => {
    if app.dialog is none {
      ui.intercept_keys(event => turn_page(event, min(rows, scroll_rows)))
    }

    // A component with a new name isn't scrolled, so each revision's report begins at its top.
    ui.component("revision {app.revision}", () => show_report(app.findings.report))
  }))
}

// A notice always gets its first row, and only takes others that the panels can spare and that
// the notebook's list doesn't cover.
fn show_footer(app: App, columns: Size, rows: Size, panel_rows: Size) {
  if app.notice.is_empty() { return key_line.show(key_line.for_form(columns)) }

  uncovered = if app.dialog is some(:browsing(_)) { list_view.rows_below(rows) } else { rows }
  most_rows = max(min(rows - panel_rows, uncovered), 1)
  ui.column(height: :at_most(most_rows), () => ui.text(app.notice, style: Style { bold: true }))
}

// The panel would cut a long title at its end, so the name is shortened here.
fn title(app: App, panel_width: Size) -> Text {
  name = if app.saved is some(saved) { "{saved.name}" } else { "New knot" }
  status = if app.has_unsaved_work() { " (not saved)" } else { "" }
  room = max(panel_width - title_margin - status.size, 0)
  tui.truncate(name.replace("\t", " "), room) + status  // A tab's width depends on its column.
}

fn show_report(lines: [Line]) {
  ui.scroll_list("report", lines.size, takes_focus: false, index => {
    line = lines[index]
    if line.tone is :heading and index > 0 { ui.label("") }
    ui.text(line.text, style: style_of(line.tone))
  })
}

// Returns whether the event scrolls the report.
fn turn_page(event: tui.Event, rows: Size) -> Bool {
  match event {
    :key(:page_up, :plain) => ui.scroll_by("report", -rows)
    :key(:page_down, :plain) => ui.scroll_by("report", rows)
    else => return false
  }

  true
}
