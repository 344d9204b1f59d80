// Checks that the fields of one inspection make sense, without looking at any other.
import ./inspection { Entry, Inspection, Length, Reading, kind_of }

// New metal is rarely exactly its stated size. Beyond these, a figure is taken to be a mistake.
const thickest_percent = 110
const thinnest_new_percent = 95

pub type Fault =
  | repeated_label
  | no_size
  | no_length
  | no_earlier_state
  | past_the_end(Reading)
  | repeated_height(Reading)
  | too_thick(Reading)
  | worn_when_new(Reading)

pub fn Fault.message(self) -> Text {
  match self {
    :repeated_label => "is listed twice"
    :no_size => "has a size of 0"
    :no_length => "has a length of 0"
    :no_earlier_state => "is new to the log, so it can't be marked rev or cut:"
    :past_the_end(reading) => "is measured at {reading.height} m, which is past its end"
    :repeated_height(reading) =>
      "has a second measurement of one spot, {reading.thickness} mm: keep only the thinnest"
    :too_thick(reading) => "measures {reading.thickness} mm, which is too thick for its size"
    :worn_when_new(reading) =>
      "is marked new, but measures only {reading.thickness} mm: was that the part it replaced?"
  }
}

// Returns the label and the first fault of each entry that has one.
pub fn faults(inspection: Inspection) -> List<(Text, Fault)> {
  var found = List<(Text, Fault)>(), labels = Set<Text>()
  for entry in inspection.entries {
    fault: Fault? = if labels.has(entry.label) { :repeated_label } else { fault_of(entry) }
    if fault is some(first) { found.push((entry.label, first)) }
    labels.add(entry.label)
  }

  found
}

fn fault_of(entry: Entry) -> Fault? {
  if entry.size == 0 { return :no_size }
  if kind_of(entry.label) is :chain and entry.length == 0 { return :no_length }
  if entry.origin is :new | :used and (entry.is_reversed or entry.cut is not none) {
    return :no_earlier_state
  }

  var heights = Set<Length>()
  for reading in entry.readings {
    if reading.height > entry.length { return :past_the_end(reading) }
    if heights.has(reading.height) { return :repeated_height(reading) }
    if reading.thickness * 100 > entry.size * thickest_percent { return :too_thick(reading) }
    if entry.origin is :new and reading.thickness * 100 < entry.size * thinnest_new_percent {
      return :worn_when_new(reading)
    }

    heights.add(reading.height)
  }

  none
}
