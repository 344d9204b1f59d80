// Reads one line of shorthand. This replaces `read` in python/shorthand.py.
import time { Date }
import ./inspection { Cut, Entry, Inspection, Kind, Length, Meters, Millimeters, Origin, Reading }
import ./inspection { Source, Thickness, kind_of }

pub data Unreadable { expected: Expected, found: Text }

pub table Expected | description: Str {
  ascii            | "only printable ASCII"
  heading          | "a date, a mooring and a colon"
  date             | "a date such as 2024-10-03"
  mooring          | "a mooring's name such as B7"
  part             | "a label and a size"
  label            | "a label such as C1 or S1"
  chain_size       | "a size and a length such as 20x8.5"
  chain_reading    | "a thickness and a height such as 18.5@2"
  thickness        | "millimeters with at most one decimal"
  length           | "meters with at most two decimals"
  source           | "a place such as from:B3/C2"
  cut              | "the meters cut from the bottom and the top, such as cut:2/0"
  chain_mark       | "new, used, from:, rev or cut:"
  shackle_mark     | "new, used or from: on a shackle"
  single_mark      | "no mark that repeats or contradicts another"
}

pub fn Unreadable.message(self) -> Text { "expected {@expected.description}, but found '{@found}'" }

fn unreadable(expected: Expected, found: Str) -> Unreadable {
  Unreadable { expected, found: found.trim() }
}

pub fn read(line: [u8]) -> Inspection {
  if not line.all(byte => byte is '\t' | ' '..='~') { fail unreadable(:ascii, line.utf8_lossy()) }

  text = line.utf8_lossy().upper_ascii()
  (heading, some(body)) = text.cut(':') else fail unreadable(:heading, text)
  words = heading.words().list()
  [date, mooring] = words else fail unreadable(:heading, heading)
  var inspection = Inspection { date: read_date(date), mooring: read_mooring(mooring), entries: [] }
  if body.trim() != "LIFTED" {
    for part in body.split(';') { inspection.entries.push(read_entry(part)) }
  }

  inspection
}

fn read_entry(text: Str) -> Entry {
  words = text.words().list()
  [label, size, ..] = words else fail unreadable(:part, text)
  var entry = read_dimensions(read_label(label), size)
  for word in words[2..] {
    if word.get(0) is some(first) and first.is_digit() {
      entry.readings.push(read_reading(kind_of(label), word))
    } else {
      add_mark(edit entry, word)
    }
  }

  entry
}

fn read_dimensions(label: Str, word: Str) -> Entry {
  if kind_of(label) is :shackle { return Entry { label, size: read_thickness(word) } }

  (size, some(length)) = word.cut('X') else fail unreadable(:chain_size, word)
  Entry { label, size: read_thickness(size), length: read_length(length) }
}

fn read_reading(kind: Kind, word: Str) -> Reading {
  if kind is :shackle { return Reading { thickness: read_thickness(word) } }

  (thickness, some(height)) = word.cut('@') else fail unreadable(:chain_reading, word)
  Reading { thickness: read_thickness(thickness), height: read_length(height) }
}

fn add_mark(edit entry: Entry, word: Str) {
  is_chain = kind_of(entry.label) is :chain
  if read_origin(word) is some(origin) {
    if entry.origin is not :same { fail unreadable(:single_mark, word) }
    entry.origin = origin
  } else if is_chain and word == "REV" {
    if entry.is_reversed { fail unreadable(:single_mark, word) }
    entry.is_reversed = true
  } else if is_chain and word.strip_prefix("CUT:") is some(ends) {
    if entry.cut is not none { fail unreadable(:single_mark, word) }
    (bottom, some(top)) = ends.cut('/') else fail unreadable(:cut, word)
    entry.cut = Cut { bottom: read_length(bottom), top: read_length(top) }
  } else {
    fail unreadable(if is_chain { :chain_mark } else { :shackle_mark }, word)
  }
}

// Returns none if the word is some other kind of mark.
fn read_origin(word: Str) -> Origin? {
  if word == "NEW" { return :new }
  if word == "USED" { return :used }

  (place, date) = (try word.strip_prefix("FROM:")).cut('@')
  (mooring, some(label)) = place.cut('/') else fail unreadable(:source, word)
  :borrowed(Source {
    mooring: read_mooring(mooring),
    label: read_label(label),
    date: if date is some(day) { read_date(day) } else { none },
  })
}

fn read_date(word: Str) -> Date {
  // Python's calendar has no year 0.
  if Date.parse(word) is some(date) and date.year >= 1 { return date }
  fail unreadable(:date, word)
}

fn read_mooring(word: Str) -> Str {
  if word.is_empty() or not word.bytes.all(byte => byte is 'A'..='Z' | '0'..='9' | '-') {
    fail unreadable(:mooring, word)
  }

  word
}

fn read_label(word: Str) -> Str {
  if (word.strip_prefix("C") else word.strip_prefix("S")) is some(number) and is_digits(number) {
    return word
  }

  fail unreadable(:label, word)
}

fn read_thickness(word: Str) -> Thickness {
  if is_number(word, places: 1) and Millimeters.read(word) is some(value) {
    return Thickness.of(value) else panic("four digits fit in a Thickness")
  }

  fail unreadable(:thickness, word)
}

fn read_length(word: Str) -> Length {
  if is_number(word, places: 2) and Meters.read(word) is some(value) {
    return Length.of(value) else panic("four digits fit in a Length")
  }

  fail unreadable(:length, word)
}

// The shorthand is stricter than a Decimal's own reader, which also takes signs.
fn is_number(word: Str, places: Int) -> Bool {
  (whole, fraction) = word.cut('.')
  if fraction is some(digits) and not (is_digits(digits) and digits.size <= places) { return false }
  is_digits(whole) and whole.size <= 4
}

fn is_digits(word: Str) -> Bool {
  not word.is_empty() and word.bytes.all(byte => byte.is_digit())
}
