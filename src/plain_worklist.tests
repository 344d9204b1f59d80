// A plain model of the work list, written from README.md and NOTES.md. Like plain.tests, it works
// from the crew's own records.
import time { Date }
import ./crew { Yard }
import ./plain { Verdict }

// A row of the work list as the crew's own records give it, with a space between its cells.
data Row { rank: (Int, Text, F64), text: Text }

fn cells(label: Str, size: Int, verdict: Verdict) -> Text {
  spot = verdict.spot else return "{label} {crew.millimeters(size)} - - - unknown"
  height: Text = if label.starts_with("C") { " at {spot.height} m" } else { "" }
  rate =
    spot.pace.map(pace => (F64(pace.loss) / 10.0 * 365.25 / F64(pace.days)).to_fixed(2)) else "-"
  outlook: Text = match verdict.outlook {
    :worn_out => "already"
    :due(date) => "{date}"
    :unknown => "unknown"
    :steady => "not wearing"
  }

  "{label}{height} {crew.millimeters(size)} {crew.millimeters(spot.thickness)} {spot.measured} {rate} {outlook}"
}

fn row_for(yard: Yard, number: Int, limit: Int, deadline: Date) -> Row? {
  var parts = List<(Text, Int, Verdict)>()
  var notes = yard.buoys[number].loans.filter_map(loan => loan)
  for position, fitted in yard.buoys[number].pieces {
    piece = yard.pieces[fitted else continue]
    parts.push((crew.label_at(position), piece.size, plain.verdict(yard, piece, limit)))
  }

  if parts.is_empty() and notes.is_empty() { return none }
  var level = if notes.is_empty() { 3 } else { 0 }
  for omission in yard.buoys[number].left_off {
    notes.push(omission.warning)
    level = min(level, 2)
  }

  (first_label, size, first) = parts.min_by(((_, _, verdict)) => verdict.rank())
    else return Row { rank: (0, "", 0.0), text: "B{number} now - - - - - - {notes.join("; ")}" }

  for (label, _, verdict) in parts {
    (need, note): (Int, Text) = match verdict.outlook {
      :worn_out => (0, "is at its limit too")
      :due(date) if date <= deadline => (1, "is due {date}")
      :unknown => (2, "has no rate yet")
      :due(_) | :steady => continue
    }

    level = min(level, need)
    if label != first_label { notes.push("{label} {note}") }
  }

  for position, fitted in yard.buoys[number].pieces {
    piece = yard.pieces[fitted else continue]
    heights = plain.to_measure(piece, deadline).map(height => "{height} m")
    if heights.is_empty() { continue }
    level = min(level, 2)

    spots = plain.spots(piece)
    if spots.any(spot => spot.thickness * 100 <= spot.size * limit) { continue }
    if spots.all(spot => spot.pace is none) { continue }
    places: Text = if piece.is_chain { " at {heights.join(", ")}" } else { "" }
    notes.push("measure {crew.label_at(position)} again{places}")
  }

  work = ["now", "this winter", "measure", "later"][level]
  Row {
    rank: (level, first.rank().0, first.rank().1),
    text: "B{number} {work} {cells(first_label, size, first)} {notes.join("; ")}".trim(),
  }
}

// Returns the lines that follow the table.
fn lifted_lines(yard: Yard, limit: Int, deadline: Date) -> List<Text> {
  var lines: List<Text> = [""]
  for number in 0..3 {
    for (label, piece, landed) in yard.lifted_pieces(number) {
      is_worn = plain.spots(piece).any(spot => spot.thickness * 100 <= spot.size * limit)
      if is_worn and deadline.day_number() - landed.day_number() <= 730 {
        lines.push("B{number} is lifted: {label} is at its limit")
      }
    }
  }

  if lines.size > 1 { lines } else { [] }
}

// Returns the lines that follow the table's heading.
pub fn report(yard: Yard, limit: Int, deadline: Date) -> List<Text> {
  rows = [0, 1, 2].filter_map(number => row_for(yard, number, limit, deadline))
  rows.sorted_by(row => row.rank).map(row => row.text) + lifted_lines(yard, limit, deadline)
}
