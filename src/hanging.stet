// Which stretch of a chain is left, and which way up it hangs.
//
// A height on a chain changes when it's turned or cut, so measurements are filed by *spot*: the
// distance along the metal from the end that was at the seabed when the log first saw it.
import ./inspection { Cut, Length, Meters }

// The metal from spot `first` to spot `last`. A shackle has the one spot 0.
pub data Hanging { first: Length, last: Length, is_upside_down: Bool } where first <= last

pub fn Hanging.whole(length: Length) -> Hanging {
  Hanging { first: 0, last: length, is_upside_down: false }
}

pub fn Hanging.length(self) -> Length { @last - @first }

pub fn Hanging.spot_at(self, height: Meters) -> Length {
  require 0 <= height <= @length()

  if @is_upside_down { @last - height } else { @first + height }
}

pub spec fn Hanging.has_at(self, height: Length, spot: Length) -> Bool {
  height <= @length() and @spot_at(height) == spot
}

// Returns none if that metal has been cut off.
pub fn Hanging.height_of(self, spot: Length) -> Length? {
  claim (result is not none) == (@first <= spot <= @last)
  claim if result is some(height) { height <= @length() and @spot_at(height) == spot }

  if not (@first <= spot <= @last) { return none }
  if @is_upside_down { @last - spot } else { spot - @first }
}

pub fn Hanging.turned(self) -> Hanging {
  // The metal that was some way from the seabed end is now that far from the buoy end.
  claim result.length() == @length()
  claim every height: Length {
    if height <= @length() { result.spot_at(@length() - height) == @spot_at(height) }
  }

  Hanging { ..self, is_upside_down: not @is_upside_down }
}

// Returns none if the cuts would leave nothing.
pub fn Hanging.shortened(self, cut: Cut) -> Hanging? {
  claim (result is not none) == (cut.bottom + cut.top < @length())

  // The metal that's left is lower by just what was cut from below it.
  claim if result is some(rest) {
    rest.length() == @length() - cut.bottom - cut.top and every height: Length {
      if height <= rest.length() { rest.spot_at(height) == @spot_at(height + cut.bottom) }
    }
  }

  if cut.bottom + cut.top >= @length() { return none }
  if @is_upside_down {
    Hanging { ..self, first: @first + cut.top, last: @last - cut.bottom }
  } else {
    Hanging { ..self, first: @first + cut.bottom, last: @last - cut.top }
  }
}
