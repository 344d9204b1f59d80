// These tests call the real Python module.
import time { Date }
import ./inspection { Entry, Reading, Source }
import ./logbook

// Generated text is rarely a valid name, so this gives an inspection names that can be written.
fn spellable(inspection: Inspection) -> Inspection {
  Inspection {
    date: after_year_zero(inspection.date),
    mooring: "N-{inspection.mooring.size}",
    entries: inspection.entries.map(entry => spellable_entry(entry)),
  }
}

fn spellable_entry(entry: Entry) -> Entry {
  var named = Entry { ..entry, label: "C{entry.label.size}" }
  if entry.origin is :borrowed(source) {
    date = source.date.map(day => after_year_zero(day))
    named.origin = :borrowed(Source { mooring: "B{source.mooring.size}", label: "S1", date })
  }

  if entry.label.size % 2 == 0 { return named }
  readings = entry.readings.map(reading => Reading { thickness: reading.thickness })
  Entry { label: "S{entry.label.size}", size: entry.size, origin: named.origin, readings }
}

fn after_year_zero(date: Date) -> Date {
  if date.year == 0 { Date { year: 1, month: 1, day: 1 } } else { date }
}

test "both readers read back what Python writes" (generated: Inspection) {
  inspection = spellable(generated)
  line = Legacy.write(inspection)
  expect reader.read(line) == inspection
  expect Legacy.read(line) == inspection
}

const sample = "0001-10-03 B7: S1 25 new 24.9; C2 20x6.25 from:B3/C1@2020-01-31 rev cut:2/0 18.2@0"

test "the readers agree after any one byte is changed, added or dropped" {
  bytes = sample.bytes
  for at in 0..=bytes.size {
    rest = bytes[min(at + 1, bytes.size)..]
    var lines: List<List<u8>> = [concat([bytes[..at], rest])]
    for byte in concat(["019.:;/@-+_ \t\n\rxXcCsSeW", [0, 0x1c, 0x7f, 0xa0, 0xff]]) {
      lines.push(concat([bytes[..at], [byte], rest]))
      lines.push(concat([bytes[..at], [byte], bytes[at..]]))
    }

    for line in lines {
      expect (line, read_or_none(line)) == (line, Legacy.read(line))
    }
  }
}

const words: List<Text> = [
  "C1 20x8", "S1 25", ";", "lifted", "new", "used", "rev", "cut:1/0", "from:B3/C1", "19@2", "24",
]

test "the readers agree on any three words after a part" {
  for start in ["", "C1 20x8", "S1 25"] {
    for first in words {
      for second in words {
        for third in words + [""] {
          line = "2024-10-03 B7: {start} {first} {second} {third}"
          expect (line, read_or_none(line)) == (line, Legacy.read(line))
        }
      }
    }
  }
}

test "a difference between the readers is reported" {
  lines = logbook.lines_of("log", "2024-10-03 b7: lifted\nnonsense")
  compare_readers(lines)

  Legacy.read.answer_next(none)
  expect compare_readers(lines) fails Refused {
    messages: ["log:1: the old reader refuses it, but the new one reads '2024-10-03 B7: lifted'"],
  }
}

test "a difference in one figure is reported, on any line" {
  lines = logbook.lines_of("log", "2024-10-03 B7: lifted\n2024-10-03 B8: S1 25 24")
  Legacy.read.answer_next(read_or_none("2024-10-03 B7: lifted"))
  Legacy.read.answer_next(read_or_none("2024-10-03 B8: S1 25 24.1"))
  expect compare_readers(lines) fails Refused { messages: [message] }
    and message.starts_with("log:2: the old reader reads '2024-10-03 B8: S1 25 24.1', but")
}
