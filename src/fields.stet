// Checks that the fields of one inspection make sense, without looking at any other.
import ./inspection { Entry, Inspection, Length, Reading, kind_of }

// New metal is rarely exactly its stated size. Beyond these, a figure is taken to be a mistake.
const thickest_percent = 110
const thinnest_new_percent = 95

pub type Fault =
  | repeated_label
  | no_size
  | no_length
  | no_earlier_state
  | past_the_end(Reading)
  | repeated_height(Reading)
  | too_thick(Reading)
  | worn_when_new(Reading)

pub fn Fault.message(self) -> Text {
  match self {
    :repeated_label => "is listed twice"
    :no_size => "has a size of 0"
    :no_length => "has a length of 0"
    :no_earlier_state => "is new to the log, so it can't be marked rev or cut:"
    :past_the_end(reading) => "is measured at {reading.height} m, which is past its end"
    :repeated_height(reading) =>
      "has a second measurement of one spot, {reading.thickness} mm: keep only the thinnest"
    :too_thick(reading) => "measures {reading.thickness} mm, which is too thick for its size"
    :worn_when_new(reading) =>
      "is marked new, but measures only {reading.thickness} mm: was that the part it replaced?"
  }
}

// Each entry makes sense by itself, and has its own label.
pub spec fn are_sound(entries: [Entry]) -> Bool {
  every at, entry in entries {
    is_sound(entry) and every earlier in 0..at { entries[earlier].label != entry.label }
  }
}

spec fn is_sound(entry: Entry) -> Bool {
  entry.size > 0
    and (entry.length > 0 or kind_of(entry.label) is :shackle)
    and (entry.origin is :same | :borrowed(_) or (not entry.is_reversed and entry.cut is none))
    and every at, reading in entry.readings {
      reading.height <= entry.length
        and reading.thickness * 100 <= entry.size * 110
        and (entry.origin is not :new or reading.thickness * 100 >= entry.size * 95)
        and every earlier in 0..at { entry.readings[earlier].height != reading.height }
    }
}

// Returns the label and the first fault of each entry that has one.
pub fn faults(inspection: Inspection) -> List<(Text, Fault)> {
  claim result.is_empty() == are_sound(inspection.entries)

  var found = List<(Text, Fault)>(), labels = Set<Text>()
  for at, entry in inspection.entries {
    invariant every label: Text {
      labels.has(label) == any earlier in inspection.entries[..at] { earlier.label == label }
    }

    fault: Fault? = if labels.has(entry.label) { :repeated_label } else { fault_of(entry) }
    if fault is some(first) { found.push((entry.label, first)) }
    labels.add(entry.label)
  }

  found
}

fn fault_of(entry: Entry) -> Fault? {
  claim (result is none) == is_sound(entry)

  if entry.size == 0 { return :no_size }
  if kind_of(entry.label) is :chain and entry.length == 0 { return :no_length }
  if entry.origin is :new | :used and (entry.is_reversed or entry.cut is not none) {
    return :no_earlier_state
  }

  var heights = Set<Length>()
  for at, reading in entry.readings {
    invariant every height in heights {
      any earlier in 0..at { entry.readings[earlier].height == height }
    }

    if reading.height > entry.length { return :past_the_end(reading) }
    if heights.has(reading.height) { return :repeated_height(reading) }
    if reading.thickness * 100 > entry.size * thickest_percent { return :too_thick(reading) }
    if entry.origin is :new and reading.thickness * 100 < entry.size * thinnest_new_percent {
      return :worn_when_new(reading)
    }

    heights.add(reading.height)
  }

  none
}
