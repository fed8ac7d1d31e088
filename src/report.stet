// Puts what's known about a diagram into words.
import ./crossing { Crossing }
import ./tracing
import ./wiring { End, Wiring, label_at, opposite }

pub type Tone = heading | plain | muted
pub data Line { text: Text, tone: Tone = :plain }

pub fn lines(crossings: [Crossing]) -> List<Line> {
  if crossings.is_empty() {
    return [
      Line { text: "Number the strands of your sketch, with a new number after each crossing." },
      Line { text: "Then enter the four that meet at a crossing, going counterclockwise." },
    ]
  }

  joined = Wiring.of(crossings)
  loop_lines(crossings, joined) + region_lines(crossings, joined)
}

fn loop_lines(crossings: [Crossing], joined: Wiring) -> List<Line> {
  loops = tracing.loops(joined)
  closed = loops.count(each => each.is_closed)
  [heading("Loops: {closed} closed, {loops.size - closed} open")] + loops.map(each => {
    last_exit = opposite(each.entries[each.entries.size - 1])
    walk = labels(crossings, each.entries + [last_exit]).join(" → ")
    if each.is_closed { Line { text: walk } } else { Line { text: "… {walk} …", tone: :muted } }
  })
}

fn region_lines(crossings: [Crossing], drawn: Wiring) -> List<Line> {
  regions = tracing.regions(drawn)
  closed = regions.filter(region => region.is_closed)
  open = regions.filter(region => not region.is_closed)
  var lines: List<Line> = [heading("Regions: {closed.size} closed, {open.size} open")]
  if not closed.is_empty() {
    borders = closed.map(region => "({labels(crossings, region.border).join(" ")})")
    lines.push(Line { text: borders.join(" ") })
  }

  for region in open {
    loose = labels(crossings, region.border.filter(end => drawn.is_loose(end)))
    lines.push(Line { text: "Open, with loose ends {loose.join(" ")}", tone: :muted })
  }

  pieces = tracing.piece_count(drawn)
  if pieces > 1 {
    lines.push(Line {
      text: "There are {pieces} separate pieces, each traced alone.",
      tone: :muted,
    })
  }

  lines
}

fn heading(text: Str) -> Line { Line { text, tone: :heading } }

fn labels(crossings: [Crossing], ends: [End]) -> List<Text> {
  ends.map(end => if label_at(crossings, end) is some(label) { "{label}" } else { "·" })
}
