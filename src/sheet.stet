// Inspection sheets: a line for each mooring as it stands, to which the crew adds its marks and
// measurements. The Python module writes them.
import time { Date }
import ./harbor { Harbor }
import ./inspection { Entry, Inspection }
import ./legacy

// The sheet's date isn't after this mooring's last inspection.
pub data TooEarly { mooring: Text, inspected: Date }

pub fn report(harbor: Harbor, date: Date) -> Text {
  var text = ""
  for mooring in harbor.moorings() {
    for warning in mooring.warnings() { text.add("# {mooring.name}: {warning}\n") }

    var entries = List<Entry>()
    for id in mooring.fitted {
      last = harbor.parts[id].last()
      if date <= last.date {
        fail TooEarly { mooring: mooring.name, inspected: last.date }
      }

      entries.push(Entry {
        label: last.entry.label,
        size: last.entry.size,
        length: last.entry.length,
      })
    }

    // With no entries, the line would say that the mooring was lifted, which nobody has reported.
    if entries.is_empty() { continue }
    text.add(legacy.write_checked(Inspection { date, mooring: mooring.name, entries }) + "\n")
  }

  text
}
