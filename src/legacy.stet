// The Python module, python/shorthand.py. legacy.py answers the port.
import ./inspection { Inspection }
import ./logbook { Line, Refused }
import ./reader

pub port Legacy {
  // Returns none if the old reader refuses the line.
  read(line: [u8]) readonly -> Inspection?
  write(inspection: Inspection) readonly -> Text
}

pub data Miswritten { line: Text }

// Has Python write a line, and reads it back, since nothing is proved about the Python.
pub fn write_checked(inspection: Inspection) -> Text {
  line = Legacy.write(inspection)
  if read_or_none(line) != inspection { fail Miswritten { line } }
  line
}

// Fails with each line that the two readers take differently. Refusing a line counts as agreeing
// if both do it.
pub fn compare_readers(lines: [Line]) {
  var messages = List<Text>()
  for line in lines {
    before = Legacy.read(line.text)
    now = read_or_none(line.text)
    if before != now {
      difference = "the old reader {describe(before)}, but the new one {describe(now)}"
      messages.push("{line.location}: {difference}")
    }
  }

  if not messages.is_empty() { fail Refused { messages } }
}

fn read_or_none(line: [u8]) -> Inspection? {
  reader.read(line) catch _ { none }
}

fn describe(outcome: Inspection?) -> Text {
  if outcome is some(inspection) { "reads '{Legacy.write(inspection)}'" } else { "refuses it" }
}
