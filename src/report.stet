// Puts what's known about a diagram into words.
import ./bracket
import ./catalog { Entry, PossibleMatch }
import ./crossing { Crossing }
import ./flatness { Blocked }
import ./jones { Jones }
import ./mistakes { Hint, Mistakes }
import ./results { Results }
import ./tracing
import ./wiring { End, Wiring, crossing_of, label_at, opposite }

pub type Tone = heading | plain | muted | good | hint | bad
pub data Line { text: Text, tone: Tone = :plain }

pub fn lines(crossings: [Crossing], found: Mistakes, entries: [Entry]) -> List<Line> {
  if crossings.is_empty() {
    return [
      Line { text: "Number the strands of your sketch, with a new number after each crossing." },
      Line { text: "Then enter the four that meet at a crossing, going counterclockwise." },
    ]
  }

  joined = Wiring.of(crossings)
  finished = Line { text: "Finished: it can be drawn on a sphere.", tone: :good }
  verdict: List<Line> = match results.of(crossings) {
    :unfinished => mistake_lines(crossings, found) + missing_lines(crossings)
    :too_large => [
      finished,
      Line { text: "Results are only computed for up to {bracket.max_crossings} crossings." },
    ]
    :known(known) => [finished]
      + result_lines(known)
      + jones_lines(jones.of(crossings, known))
      + match_lines(catalog.possible_matches(entries, known))
  }

  drawn = joined.cut(end => found.blames(end))
  verdict + loop_lines(crossings, joined) + region_lines(crossings, drawn)
}

fn result_lines(known: Results) -> List<Line> {
  nontrivial = known.colorings - 3
  [
    heading("Results"),
    Line { text: "Three-colorings: {known.colorings} ({nontrivial} nontrivial)" },
    Line { text: "Bracket: {known.bracket.text()}" },
    Line { text: "Normalized: {known.normalized.text()}" },
  ]
}

fn jones_lines(found: Jones?) -> List<Line> {
  given = found else {
    text = "No writhe or Jones polynomial is given, since they'd depend on the directions of "
      + "these linked loops, which renumbering the strands can change."
    return [Line { text, tone: :muted }]
  }

  [Line { text: "Writhe: {given.writhe}" }, Line { text: "Jones: {given.in_a.text_in_t()}" }]
}

fn match_lines(matches: [PossibleMatch]) -> List<Line> {
  title = heading("Possible matches: {matches.size}")
  if matches.is_empty() {
    return [title, Line { text: "No entry in the notebook has these results.", tone: :muted }]
  }

  caution = Line { text: "Not proof: different knots can match.", tone: :muted }
  [title, caution] + matches.map(found => match found.likeness {
    :same_results => Line { text: "• {found.name}" }
    :mirrored_results => Line { text: "• {found.name} (mirror image)" }
  })
}

fn mistake_lines(crossings: [Crossing], found: Mistakes) -> List<Line> {
  if found.is_empty() { return [Line { text: "Not finished, and flat so far." }] }
  var lines: List<Line> = [Line { text: "This can't be a flat drawing.", tone: :bad }]
  if found.hint is some(hint) { lines.push(hint_line(hint)) }
  for overused in found.overused {
    places = numbers(overused.ends.map(end => crossing_of(end)), ", ")
    text = "! Strand {overused.label} is used {overused.ends.size} times, at crossings {places}."
    lines.push(Line { text, tone: :bad })
  }

  lines + found.blocked.map(strand => Line { text: blocked_text(crossings, strand), tone: :bad })
}

fn hint_line(hint: Hint) -> Line {
  match hint {
    :read_clockwise(indexes) => Line {
      text: "? Was crossing {numbers(indexes, " or ")} read clockwise? It fits reversed (r).",
      tone: :hint,
    }
    :suspects(indexes) => Line {
      text: "? The rest fit without crossing {numbers(indexes, " or ")}.",
      tone: :hint,
    }
    :too_large => {
      limit = mistakes.max_crossings_for_hints.with_commas()
      Line { text: "The ? hints are left out above {limit} crossings.", tone: :muted }
    }
  }
}

fn blocked_text(crossings: [Crossing], strand: Blocked) -> Text {
  label = label_text(crossings, strand.first)
  (from, to) = (crossing_of(strand.first) + 1, crossing_of(strand.second) + 1)
  reason = match strand.obstacle {
    :different_regions => "would have to cross another"
    :odd_loose_ends => "would shut in an odd number of ends"
  }

  "! Strand {label}, from crossing {from} to {to}, {reason}."
}

fn missing_lines(crossings: [Crossing]) -> List<Line> {
  var lines = List<Line>()
  used_once = wiring.ends_by_label(crossings)
    .filter_map((label, ends) => if ends.size == 1 { label } else { none })
  if not used_once.is_empty() {
    lines.push(Line { text: "Used only once: {used_once.sorted().map(n => "{n}").join(" ")}" })
  }

  with_blanks = List
    .filled_by(crossings.size, index => index)
    .filter(index => crossings[index].strands.has(none))
  if not with_blanks.is_empty() {
    lines.push(Line { text: "Still blank at crossing {numbers(with_blanks, ", ")}" })
  }

  lines
}

fn loop_lines(crossings: [Crossing], joined: Wiring) -> List<Line> {
  loops = tracing.loops(joined)
  closed = loops.count(each => each.is_closed)
  [heading("Loops: {closed} closed, {loops.size - closed} open")] + loops.map(each => {
    last_exit = opposite(each.entries[each.entries.size - 1])
    walk = labels(crossings, each.entries + [last_exit]).join(" → ")
    if each.is_closed { Line { text: walk } } else { Line { text: "… {walk} …", tone: :muted } }
  })
}

fn region_lines(crossings: [Crossing], drawn: Wiring) -> List<Line> {
  regions = tracing.regions(drawn)
  closed = regions.filter(region => region.is_closed)
  open = regions.filter(region => not region.is_closed)
  var lines: List<Line> = [heading("Regions: {closed.size} closed, {open.size} open")]
  if not closed.is_empty() {
    borders = closed.map(region => "({labels(crossings, region.border).join(" ")})")
    lines.push(Line { text: borders.join(" ") })
  }

  for region in open {
    loose = labels(crossings, region.border.filter(end => drawn.is_loose(end)))
    lines.push(Line { text: "Open, with loose ends {loose.join(" ")}", tone: :muted })
  }

  pieces = tracing.piece_count(drawn)
  if pieces > 1 {
    lines.push(Line {
      text: "There are {pieces} separate pieces, each traced alone.",
      tone: :muted,
    })
  }

  lines
}

fn heading(text: Str) -> Line { Line { text, tone: :heading } }

// The form numbers its crossings from 1.
fn numbers(indexes: [Int], separator: Str) -> Text {
  indexes.map(index => "{index + 1}").join(separator)
}

fn labels(crossings: [Crossing], ends: [End]) -> List<Text> {
  ends.map(end => label_text(crossings, end))
}

fn label_text(crossings: [Crossing], end: End) -> Text {
  if label_at(crossings, end) is some(label) { "{label}" } else { "·" }
}
