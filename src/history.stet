// The wear histories: a table for each part, with a row for each inspection and a column for each
// spot of metal that has been measured.
import unicode
import ./inspection { Length, describe_length }
import ./part { Part, Visit }

// With a mooring's name, this leaves out the parts that have never been in it.
pub fn report(parts: [Part], mooring: Str?) -> Text {
  var sections = List<Text>()
  for part in parts {
    if mooring is none or part.visits.any(visit => visit.mooring == mooring) {
      sections.push(heading(part) + wear_table(part))
    }
  }

  sections.join("\n")
}

// A part is named by its first entry, in the form that from: takes.
fn heading(part: Part) -> Text {
  (first, last) = (part.first(), part.last())
  now = if last.until is some(date) { "ashore since {date}" } else { "now at {last.place()}" }
  "{first.place()}@{first.date}: {part.size()} mm {part.kind().name}, {now}\n"
}

fn wear_table(part: Part) -> Text {
  spots = part.spots()
  is_chain = part.kind() is :chain
  titles = spots.map(spot => if is_chain { describe_length(spot) } else { "mm" })
  var rows: List<List<Text>> = [row("date", "place", "work", titles)]
  for at, visit in part.visits {
    rows.push(row("{visit.date}", "{visit.place()}", work(visit), thicknesses(visit, spots)))
    if visit.until is some(until) and part.visits.get(at + 1)?.date != until {
      rows.push(row("{until}", "ashore", "", []))
    }
  }

  if is_chain and not spots.is_empty() {
    heights = spots.map(spot => {
      if part.last().hanging.height_of(spot) is some(height) {
        describe_length(height)
      } else {
        "cut"
      }
    })

    title = if part.last().until is none { "height now" } else { "last height" }
    rows.push(row(title, "", "", heights))
  }

  unicode.format_table(rows, List.filled_by(3 + spots.size, at => if at < 3 {
    :left
  } else {
    :right
  }))
}

fn row(date: Str, place: Str, work_done: Str, cells: [Text]) -> List<Text> {
  var all: List<Text> = [date, place, work_done]
  all.extend(cells)
  all
}

fn thicknesses(visit: Visit, spots: [Length]) -> List<Text> {
  measured = Map.of(visit.entry.readings, reading => (visit.spot_of(reading), reading.thickness))
  spots.map(spot => if measured.get(spot) is some(thickness) { "{thickness}" } else { "-" })
}

fn work(visit: Visit) -> Text {
  entry = visit.entry
  var done = List<Text>()
  match entry.origin {
    :new => done.push("new")
    :used => done.push("used")
    :same | :borrowed(_) => if visit.has_moved { done.push("moved") }
  }

  if entry.is_reversed { done.push("turned") }
  if entry.cut is not none { done.push("cut to {describe_length(entry.length)}") }
  done.join(", ")
}
