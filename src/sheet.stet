// Inspection sheets: a line for each mooring as it stands, to which the crew adds its marks and
// measurements. The Python module writes them.
import time { Date }
import ./harbor { Harbor, Standing }
import ./inspection { Entry, Inspection }
import ./legacy

// The date of a sheet or a plan isn't after this mooring's last inspection.
pub data TooEarly { mooring: Text, inspected: Date }

pub fn report(harbor: Harbor, date: Date) -> Text {
  var text = ""
  for mooring in harbor.moorings() {
    var entries = List<Entry>()
    for id in mooring.fitted {
      last = harbor.parts[id].last()
      if date <= last.date {
        fail TooEarly { mooring: mooring.name, inspected: last.date }
      }

      entries.push(last.entry.unmarked())
    }

    text.add(lines_for(mooring, date, entries))
  }

  text
}

// Returns the mooring's warnings as comments, and then its line.
pub fn lines_for(mooring: Standing, date: Date, take entries: List<Entry>) -> Text {
  comments = mooring.warnings().map(warning => "# {mooring.name}: {warning}\n").join("")

  // With no entries, the line would say that the mooring was lifted, which nobody has reported.
  if entries.is_empty() { return comments }
  comments + legacy.write_checked(Inspection { date, mooring: mooring.name, entries }) + "\n"
}
