// The lines of the log files, and the harbor that they describe.
import time { Date }
import ./fields
import ./harbor { Harbor }
import ./inspection { Inspection }
import ./reader

// A line without its comment. Its location is FILE:LINE, for messages.
pub data Line { location: Text, text: List<u8> }

// Everything that's wrong with a log, with a message for each fault.
pub data Refused { messages: List<Text> }

// Returns the lines of a file that aren't blank or only a comment.
pub fn lines_of(file_name: Str, contents: [u8]) -> List<Line> {
  var lines = List<Line>(), number = 0
  for chunk in (contents.strip_prefix("\u{feff}") else contents).split('\n') {
    // A CR by itself ends a line too, or a comment would hide the inspections that follow it.
    for line in (chunk.strip_suffix("\r") else chunk).split('\r') {
      number += 1
      text = line.cut('#').0.trim()
      if not text.is_empty() { lines.push(Line { location: "{file_name}:{number}", text }) }
    }
  }

  lines
}

// The line says just this, and all of its fields make sense.
spec fn is_read_from(inspection: Inspection, line: Line) -> Bool {
  reader.read(line.text) returns said
    and identical(said, inspection)
    and fields.are_sound(inspection.entries)
}

// Returns an inspection for each line, or fails with all the lines that are wrong.
fn read_inspections(lines: [Line], today: Date?) -> List<Inspection> {
  claim if succeeds {
    result.size == lines.size
      and every at, inspection in result { is_read_from(inspection, lines[at]) }
  }

  var inspections = List<Inspection>(), messages = List<Text>()
  for done, line in lines {
    invariant if messages.is_empty() {
      inspections.size == done
        and every at, inspection in inspections { is_read_from(inspection, lines[at]) }
    }

    inspection = reader.read(line.text) catch e {
      messages.push("{line.location}: {e.message()}")
      continue
    }

    // A mistyped year would spread a part's wear over centuries. The spare day is for time zones.
    if today is some(now) and time.days_between(now, inspection.date) > 1 {
      messages.push("{line.location}: {inspection.date} is in the future")
    }

    for (label, fault) in fields.faults(inspection) {
      messages.push("{line.location}: {label} {fault.message()}")
    }

    inspections.push(inspection)
  }

  if not messages.is_empty() { fail Refused { messages } }
  inspections
}

// The lines may be in any order. This stops at the first conflict, since later ones may only be
// its consequences.
pub fn follow(lines: [Line], today: Date? = none) -> Harbor {
  // **No line is lost,** and none that's unreadable or senseless gets through.
  claim if succeeds {
    every line in lines {
      any inspection: Inspection {
        is_read_from(inspection, line) and result.has_recorded(inspection)
      }
    }
  }

  inspections = read_inspections(lines, today)
  var order = List.filled_by(lines.size, at => at)
  order.sort_by(at => (inspections[at].date, inspections[at].mooring[..]))

  var harbor = Harbor()
  for done, at in order {
    invariant every earlier in order[..done] { harbor.has_recorded(inspections[earlier]) }

    harbor.record(inspections[at]) catch conflict {
      fail Refused { messages: ["{lines[at].location}: {conflict.message()}"] }
    }
  }

  harbor
}
