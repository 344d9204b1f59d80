// One piece of metal, and every inspection that listed it.
import time { Date }
import ./hanging { Hanging }
import ./inspection {
  Cut, Entry, Kind, Length, Meters, Millimeters, Reading, Source, Thickness, kind_of,
}

// How much thicker than before a spot may measure. Rust and calipers explain this much, but more
// suggests a replacement or a turn that nobody marked.
const tolerance: Millimeters = 1

pub data Place { mooring: Text, label: Text }

Place is Shown {
  fn text(self) -> Text { "{@mooring}/{@label}" }
}

// An inspection that listed the part, and the time that it then spent in that place.
pub data Visit {
  date: Date,
  mooring: Text,
  entry: Entry,
  hanging: Hanging,
  chain_below: Meters,  // the length of the chains before it on the line
  has_moved: Bool,      // it was borrowed, or the length of chain below it has changed
  days_in_water: Int,   // before this date, and since the part's first visit
  until: Date? = none,  // when it was next inspected or taken out, or none if it's still there
}

pub fn Visit.place(self) -> Place { Place { mooring: @mooring, label: @entry.label } }

// What a `from:` mark says to name this entry.
pub fn Visit.source(self) -> Source {
  Source { mooring: @mooring, label: @entry.label, date: @date }
}

pub fn Visit.spot_of(self, reading: Reading) -> Length { @hanging.spot_at(reading.height) }

pub type Part { pub readonly visits: List<Visit>, thinnest: Map<Length, Thickness> }
  claim @visits.size > 0
  claim every visit in @visits {
    if visit.until is some(end) { visit.date < end }
  }

  // **One place at a time.** Each visit has ended by the time that any later one begins, and no
  // two are on the same day.
  claim every later in 0..@visits.size {
    every earlier in 0..later { is_over_by(@visits[earlier], @visits[later].date) }
  }

  // **Measurements stay with the metal,** from each visit to the next.
  claim every at in 1..@visits.size {
    is_same_metal(@visits[at - 1].hanging, @visits[at].entry, @visits[at].hanging)
  }

  // **A part has moved if it was borrowed, or the length of chain below it has changed.**
  claim not @visits[0].has_moved
  claim every at in 1..@visits.size {
    @visits[at].has_moved
      == (@visits[at].entry.origin is :borrowed(_)
        or @visits[at].chain_below != @visits[at - 1].chain_below)
  }

  // **A replacement inherits nothing.** An entry marked new or used only ever begins a history.
  claim every at, visit in @visits { (visit.entry.origin is :new | :used) == (at == 0) }

  // Its last entry has its kind and size, and the length that's left of it.
  claim has_shape(@visits[0].entry, @visits[@visits.size - 1])

  // Only the time that it spent in a mooring counts toward its wear.
  claim @visits[0].days_in_water == 0
  claim every at in 1..@visits.size {
    @visits[at].days_in_water == @visits[at - 1].days_in_water + days_stayed(@visits[at - 1])
  }

  // `thinnest` has the least measurement of each spot, and nothing else.
  claim every visit in @visits { is_noted(@thinnest, visit) }
  claim every spot, least in @thinnest {
    any visit in @visits { visit.has_measured(spot, least) }
  }

pub spec fn Visit.has_measured(self, spot: Length, thickness: Thickness) -> Bool {
  any reading in @entry.readings {
    @hanging.has_at(reading.height, spot) and reading.thickness == thickness
  }
}

spec fn is_noted(thinnest: Map<Length, Thickness>, visit: Visit) -> Bool {
  every reading in visit.entry.readings {
    reading.height <= visit.hanging.length()
      and thinnest.get(visit.hanging.spot_at(reading.height)) is some(least)
      and least <= reading.thickness
  }
}

spec fn has_shape(first: Entry, visit: Visit) -> Bool {
  kind_of(visit.entry.label) == kind_of(first.label)
    and visit.entry.size == first.size
    and visit.entry.length == visit.hanging.length()
}

spec fn days_stayed(visit: Visit) -> Int {
  time.days_between(visit.date, visit.until else visit.date)
}

spec fn is_over_by(visit: Visit, date: Date) -> Bool {
  visit.date < date and visit.until is some(end) and end <= date
}

// Every height on the chain has the metal that the entry's marks brought there.
spec fn is_same_metal(before: Hanging, entry: Entry, after: Hanging) -> Bool {
  cut = entry.cut else Cut { bottom: 0, top: 0 }
  after.length() == before.length() - cut.bottom - cut.top and every height: Length {
    if height <= after.length() {
      uncut = height + cut.bottom
      after.spot_at(height)
        == before.spot_at(if entry.is_reversed { before.length() - uncut } else { uncut })
    }
  }
}

// The entry has the part's kind and size, and the length that its cuts leave.
spec fn Part.has_shape_of(self, entry: Entry) -> Bool {
  cut = entry.cut else Cut { bottom: 0, top: 0 }
  kind_of(entry.label) == @kind()
    and entry.size == @size()
    and entry.length == @last().hanging.length() - cut.bottom - cut.top
    and (entry.cut is none or entry.length > 0)
}

// The reading is over a millimeter more than an earlier one of the same metal.
spec fn Part.has_grown(self, entry: Entry, reading: Reading) -> Bool {
  before = @last().hanging
  uncut = reading.height + (entry.cut?.bottom else 0)
  spot = before.spot_at(if entry.is_reversed { before.length() - uncut } else { uncut })
  any visit in @visits {
    any earlier in visit.entry.readings {
      visit.hanging.has_at(earlier.height, spot) and reading.thickness > earlier.thickness + 1
    }
  }
}

// Nothing in the part's history contradicts the entry.
pub spec fn Part.matches(self, date: Date, entry: Entry) -> Bool {
  @last().date != date and @has_shape_of(entry) and every reading in entry.readings {
    reading.height <= entry.length and not @has_grown(entry, reading)
  }
}

// The ways in which an entry can contradict what's known of the part.
pub type Mismatch =
  | listed_that_day(Place)
  | other_kind(Kind)
  | other_size(Thickness)
  | cut_away(Length)
  | other_length(Length)
  | grew(Reading, Thickness)

pub fn Mismatch.message(self) -> Text {
  match self {
    :listed_that_day(place) => "is also listed as {place} that day, and can't be in two places"
    :other_kind(kind) => "was a {kind.name} before"
    :other_size(size) => "was of size {size} mm before: is a mark missing?"
    :cut_away(length) => "was only {length} m long, so its cuts leave nothing"
    :other_length(length) => "should be {length} m long: is a mark missing?"
    :grew(reading, before) =>
      "measures {reading.thickness} mm where it once measured {before} mm: is a mark missing?"
  }
}

// Starts the history of a part that the log hasn't seen before.
pub fn Part.new(date: Date, mooring: Str, entry: Entry, chain_below: Meters) -> Part {
  proved require entry.origin is :new | :used
  proved require every reading in entry.readings { reading.height <= entry.length }
  claim result.visits.size == 1 and result.last().entry == entry
  claim result.last().date == date and result.is_in(mooring)
  claim result.was_at(mooring, entry.label, date)
  claim result.last().days_in_water == 0 and result.last().chain_below == chain_below

  visit = Visit {
    date,
    mooring,
    entry,
    hanging: Hanging.whole(entry.length),
    chain_below,
    has_moved: false,
    days_in_water: 0,
  }

  var thinnest = Map<Length, Thickness>()
  note_thinnest(edit thinnest, visit)
  Part { visits: [visit], thinnest }
}

pub fn Part.first(self) -> read Visit { @visits[0] }

pub fn Part.last(self) -> read Visit { @visits[@visits.size - 1] }

pub fn Part.size(self) -> Thickness { @first().entry.size }

pub fn Part.kind(self) -> Kind { kind_of(@first().entry.label) }

// Returns every spot that has been measured, in order, including those since cut off.
pub fn Part.spots(self) -> List<Length> {
  claim every visit in @visits {
    every reading in visit.entry.readings { result.has(visit.hanging.spot_at(reading.height)) }
  }

  @thinnest.keys().sorted()
}

pub fn Part.is_in(self, mooring: Str) -> Bool {
  @last().until is none and @last().mooring == mooring
}

// Some inspection found this thickness on the metal that's now at this height.
pub spec fn Part.measured_at(self, height: Length, thickness: Thickness) -> Bool {
  height <= @last().hanging.length() and any visit in @visits {
    visit.has_measured(@last().hanging.spot_at(height), thickness)
  }
}

// The part was in a mooring on this date, and had by then spent so many days in the water.
pub spec fn Part.had_served(self, days: Int, date: Date) -> Bool {
  any visit in @visits {
    visit.date <= date
      and (if visit.until is some(end) { date < end } else { true })
      and visit.days_in_water + time.days_between(visit.date, date) == days
  }
}

// Returns the date by which the part has spent so many days in the water, if it stays where it is.
// That's none if it's past the end of the calendar.
pub fn Part.date_after(self, days: Int) -> Date? {
  require days >= 0 and @last().until is none
  claim every date: Date { (result == date) == @had_served(days, date) }

  proof days_add_up(self, @visits.size - 1)
  visit = @visits.last_where(visit => visit.days_in_water <= days)
    else panic("the first visit has no days before it")
  visit.date.plus_days(days - visit.days_in_water)
}

// The days of each visit count toward all the later ones.
proof fn days_add_up(part: Part, upto: Int) {
  require 0 <= upto < part.visits.size
  claim every later in 0..=upto {
    every earlier in 0..later {
      part.visits[earlier].days_in_water + days_stayed(part.visits[earlier])
        <= part.visits[later].days_in_water
    }
  }

  if upto > 0 { days_add_up(part, upto - 1) }
}

pub spec fn Part.was_at(self, mooring: Str, label: Str, date: Date) -> Bool {
  opaque
  any visit in @visits {
    visit.mooring == mooring and visit.entry.label == label and visit.date == date
  }
}

// It has still been everywhere that it had been before.
pub spec fn Part.has_past_of(self, before: Part) -> Bool {
  every mooring: Text {
    every label: Text {
      every date: Date {
        if before.was_at(mooring, label, date) { @was_at(mooring, label, date) }
      }
    }
  }
}

// Adds an inspection, which takes the part out of wherever it was. Inspections come in date order.
pub fn Part.inspect(edit self, date: Date, mooring: Str, entry: Entry, chain_below: Meters) {
  require (@last().until else @last().date) <= date
  proved require entry.origin is :same | :borrowed(_)
  proved require every reading in entry.readings { reading.height <= entry.length }

  // An entry is refused if it contradicts the part's history, and only then.
  claim succeeds == (old self).matches(date, entry)

  claim if fails { identical(self, old self) }
  claim if succeeds { @last().date == date and @was_at(mooring, entry.label, date) }
  claim @has_past_of(old self)
  claim if succeeds {
    @visits.size == old @visits.size + 1 and @last().entry == entry and @is_in(mooring)
  }

  claim if succeeds { @last().chain_below == chain_below }

  // Earlier measurements are kept, and stay on the same spots.
  claim every at, visit in old @visits {
    @visits[at] == Visit { ..visit, until: @visits[at].until }
  }

  claim if succeeds {
    @visits[@visits.size - 2].until == ((old self).last().until else date)
  }

  before = @last()
  if before.date == date { fail Mismatch.listed_that_day(before.place()) }
  if kind_of(entry.label) != @kind() { fail Mismatch.other_kind(@kind()) }
  if entry.size != @size() { fail Mismatch.other_size(@size()) }

  until = before.until else date
  days_in_water = before.days_in_water + time.days_between(before.date, until)
  hanging = rehung(before.hanging, entry)
  has_moved = entry.origin is :borrowed(_) or chain_below != before.chain_below
  visit = Visit { date, mooring, entry, hanging, chain_below, has_moved, days_in_water }
  for done, reading in entry.readings {
    // Without this, the proof takes a long search.
    invariant every earlier in entry.readings[..done] { not @has_grown(entry, earlier) }

    thinnest = @thinnest.get(visit.spot_of(reading)) else continue
    if reading.thickness > thinnest + tolerance { fail Mismatch.grew(reading, thinnest) }
  }

  note_thinnest(edit @thinnest, visit)
  @visits[@visits.size - 1].until = until
  @visits.push(visit)
}

// Returns the part as it would be after a later line that lists it where it last was. The entry
// has to match the part, and have no measurements.
pub fn Part.relisted(self, date: Date, entry: Entry) -> Part {
  proved require entry.origin is :same | :borrowed(_) and entry.readings.is_empty()

  var part = copy self
  part.inspect(date, @last().mooring, entry, @last().chain_below) catch _ {
    panic("the entry matches the part")
  }

  part
}

// This is the same part with the same history, but taken ashore on the date.
pub spec fn Part.is_landed(self, before: Part, date: Date) -> Bool {
  @visits.size == before.visits.size
    and @last().until == date
    and @has_past_of(before)
    and every at, visit in before.visits {
      @visits[at] == Visit { ..visit, until: @visits[at].until }
    }
}

pub fn Part.take_ashore(edit self, date: Date) {
  require @last().until is none and @last().date < date
  claim @is_landed(old self, date)

  @visits[@visits.size - 1].until = date
}

fn rehung(before: Hanging, entry: Entry) -> Hanging {
  claim if succeeds {
    is_same_metal(before, entry, result) and result.length() == entry.length
  }

  var hanging = if entry.is_reversed { before.turned() } else { before }
  if entry.cut is some(cut) {
    hanging = hanging.shortened(cut) else fail Mismatch.cut_away(before.length())
  }

  if hanging.length() != entry.length { fail Mismatch.other_length(hanging.length()) }
  hanging
}

fn note_thinnest(edit thinnest: Map<Length, Thickness>, visit: Visit) {
  claim is_noted(thinnest, visit)
  claim every spot, before in old thinnest { thinnest.get(spot) is some(least) and least <= before }
  claim every spot, least in thinnest {
    (old thinnest).get(spot) == least or visit.has_measured(spot, least)
  }

  for reading in visit.entry.readings {
    edit least = thinnest.get_or_insert(visit.spot_of(reading), reading.thickness)
    least = min(least, reading.thickness)
  }
}
