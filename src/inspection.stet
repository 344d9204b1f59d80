// What one line of shorthand says. It describes the mooring as it was left after that day's work.
import time { Date }

pub type Millimeters = Decimal(1)
pub type Meters = Decimal(2)

// The shorthand allows four digits before the point.
pub type Thickness = Millimeters where 0 <= it < 10_000
pub type Length = Meters where 0 <= it < 10_000

// The entries run from the seabed to the buoy. A mooring that was lifted has none.
pub data Inspection { date: Date, mooring: Text, entries: List<Entry> }

// One chain or shackle. A shackle has no length, so all of its readings are at height 0.
pub data Entry {
  label: Text,
  size: Thickness,  // its thickness when new
  length: Length = 0,
  origin: Origin = :same,
  is_reversed: Bool = false,
  cut: Cut? = none,
  readings: List<Reading> = [],
}

pub type Origin =
  | same  // the metal that had this label at the mooring's last inspection
  | new   // unworn metal
  | used  // metal of unknown age, which the log hasn't seen before
  | borrowed(Source)

// Without a date, this means the part that the mooring's last inspection listed under the label.
pub data Source { mooring: Text, label: Text, date: Date? = none }

// What was cut off each end of a chain, as it hangs after any turning.
pub data Cut { bottom: Length, top: Length }

// The height is measured along the chain from its seabed end.
pub data Reading { thickness: Thickness, height: Length = 0 }

pub type Kind = chain | shackle

pub fn kind_of(label: Str) -> Kind {
  if label.starts_with("C") { :chain } else { :shackle }
}

// The same part, with no marks or measurements.
pub fn Entry.unmarked(self) -> Entry { Entry { label: @label, size: @size, length: @length } }

// Parts of one shape can stand in for each other.
pub data Shape { kind: Kind, size: Thickness, length: Length }

pub fn Entry.shape(self) -> Shape {
  Shape { kind: kind_of(@label), size: @size, length: @length }
}

Shape is Shown {
  fn text(self) -> Text {
    size = @size.text().without_trailing_zeros()
    match @kind {
      :chain => "chain {size}x{@length.text().without_trailing_zeros()}"
      :shackle => "shackle {size}"
    }
  }
}

pub fn describe_length(length: Meters) -> Text { "{length.text().without_trailing_zeros()} m" }
