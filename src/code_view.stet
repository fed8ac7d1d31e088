// Shows a PD code over the whole screen. It has no border or scrollbar, which would be selected
// along with the code.
import extra/term_ui as ui
import extra/tui { Style }
import ./key_line

const wheel_rows = 3

// `top` is the first row in view. Returns what it is after any scrolling.
pub fn show(words: [Text], top: Size) -> Size {
  var scrolled = top
  ui.overlay(:top_left, width: :fill, height: :fill, () => ui.with_size((columns, height) => {
    rows = wrapped(words, columns)
    page = max(height - 2, 1)  // for the heading and the hint
    last_top = max(rows.size - page, 0)
    scrolled = min(top, last_top)
    ui.on_event(event => {
      step = scroll_step(event, page, rows.size) else return event is :mouse(_)
      scrolled = (scrolled + step).clamp(0, last_top)
      true
    })

    in_view = rows[scrolled..].first_items(page)
    extent = ", rows {scrolled + 1} to {scrolled + in_view.size} of {rows.size}"
    ui.label("PD code{if last_top > 0 { extent } else { "" }}", style: Style { bold: true })
    for row in in_view { ui.label(row) }
    ui.spacer()
    key_line.show("↑↓ scroll  Shift-drag select  Esc close")
  }))

  scrolled
}

// A code is ASCII, so each byte is a column.
fn wrapped(words: [Text], columns: Size) -> List<Text> {
  var rows = List<Text>()
  for word in words {
    if rows.last() is some(row) and row.size + 1 + word.size <= columns {
      rows[rows.size - 1].add(" {word}")
    } else {
      rows.push(word)
    }
  }

  rows
}

// Returns how many rows down the event scrolls, if it scrolls at all.
fn scroll_step(event: tui.Event, page: Size, total: Size) -> Int? {
  match event {
    :key(:up, :plain) => -1
    :key(:down, :plain) => 1
    :key(:page_up, :plain) => -page
    :key(:page_down, :plain) => page
    :key(:home, :plain) => -total
    :key(:end, :plain) => total
    :mouse(mouse) if mouse.act is :scroll_up => -wheel_rows
    :mouse(mouse) if mouse.act is :scroll_down => wheel_rows
    else => none
  }
}
