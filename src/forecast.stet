// When a part is expected to reach its limit.
import time { Date }
import ./inspection { Length, Thickness }
import ./part { Part }
import ./wear { Rate, Trade, Wear }

// A part is at its limit when no more than this percentage of its size is left.
pub type Percent = Int where 1 <= it <= 99

// From the most urgent to the least.
pub type Outlook =
  | worn_out   // it has been measured at its limit or below
  | due(Date)  // it's expected to reach its limit on this date, which may have passed
  | unknown    // there aren't enough measurements
  | steady     // it shows no wear, or too little to reach its limit within the calendar

pub data Forecast {
  label: Text,
  size: Thickness,
  outlook: Outlook,
  wear: Wear?,  // of the spot that will get there first, or none if no spot has been measured
  left: Thickness,  // what that spot is known to have left, which breaks a tie
  to_measure: List<Length> = [],  // the heights of the spots to ask the crew to measure again
}

// Some inspection found the part at its limit, on metal that hasn't been cut off since.
pub spec fn has_reached_limit(part: Part, limit: Percent) -> Bool {
  any visit in part.visits {
    any reading in visit.entry.readings {
      reading.thickness * 100 <= part.size() * limit
        and part.last().hanging.height_of(visit.hanging.spot_at(reading.height)) is not none
    }
  }
}

// How much a spot can still lose, in thousandths of a millimeter. Thicknesses are in tenths and
// the limit is a percentage, so that's exact.
type Margin = Int where it > 0

// Returns none if the spot is at its limit.
fn margin_of(part: Part, spot: Wear, limit: Percent) -> Margin? {
  Margin.of(spot.latest.thickness.units * 100 - part.size().units * limit)
}

// This needs no forecast, so the part may be ashore.
pub fn is_at_limit(part: Part, limit: Percent) -> Bool {
  claim result == has_reached_limit(part, limit)

  wear.of(part).any(spot => margin_of(part, spot, limit) is none)
}

// The part has to be in the water.
pub fn of(part: Part, limit: Percent, deadline: Date) -> Forecast {
  claim result.label == part.last().entry.label and result.size == part.size()
  claim (result.outlook is :worn_out) == has_reached_limit(part, limit)

  // No spot is expected to get there before the part is.
  claim every spot in wear.of(part) { is_as_urgent(result.outlook, outlook_of(part, spot, limit)) }

  // Nor is a doubt about any spot dropped, unless the outlook calls for a visit anyway.
  claim if result.outlook is :due(_) | :steady {
    result.to_measure.is_empty() == wear.is_all_vouched_for(part, deadline)
  }

  (label, size) = (part.last().entry.label, part.size())
  spots = wear.of(part)
  prove wear.is_all_vouched_for(part, deadline)
    == every spot in spots { not spot.needs_measuring(deadline) }
  forecasts = spots.map(spot => {
    Forecast {
      label,
      size,
      outlook: outlook_of(part, spot, limit),
      wear: spot,
      left: spot.latest.thickness,
    }
  })

  if soonest(forecasts) is some(first) {
    // The row already says that such a part has to be replaced, or measured all over.
    if first.outlook is :worn_out or spots.all(spot => spot.rate is none) { return first }

    doubtful = spots.filter(spot => spot.needs_measuring(deadline))
    return Forecast { ..first, to_measure: doubtful.map(spot => spot.height).sorted() }
  }

  // A new part starts at its full size. Any other that has no measurement may be as thin as any.
  is_as_new = part.first().entry.origin is :new and part.spots().is_empty()
  Forecast { label, size, outlook: :unknown, wear: none, left: if is_as_new { size } else { 0 } }
}

// Whether a part that's in the water is neither at its limit nor due by the deadline.
pub fn will_last(part: Part, limit: Percent, deadline: Date) -> Bool {
  claim result == not is_due_by(of(part, limit, deadline).outlook, deadline)

  of(part, limit, deadline).outlook.outlasts(deadline)
}

// Whether a spot of the part would last, if it had worn at this rate since it was last measured.
pub fn will_last_at(part: Part, spot: Wear, rate: Rate, limit: Percent, deadline: Date) -> Bool {
  claim if result { spot.latest.thickness * 100 > part.size() * limit }

  outlook_of(part, Wear { ..spot, rate, trade: none }, limit).outlasts(deadline)
}

// A part that's due on the deadline itself doesn't outlast it.
pub fn Outlook.outlasts(self, deadline: Date) -> Bool {
  match self {
    :worn_out => false
    :due(date) => date > deadline
    :unknown | :steady => true
  }
}

// At this rate, the spot isn't yet below the limit so many days in the water after it was measured.
spec fn lasts(part: Part, spot: Wear, rate: Rate, limit: Percent, days: Int) -> Bool {
  (spot.latest.thickness.units * rate.days - rate.loss.units * days) * 100
    >= part.size().units * limit * rate.days
}

// This is inline because a plan may try every spare in every place.
inline fn outlook_of(part: Part, spot: Wear, limit: Percent) -> Outlook {
  claim (result is :worn_out) == (spot.latest.thickness * 100 <= part.size() * limit)
  claim (result is :unknown) == (result is not :worn_out and spot.rate is none)

  // A spot that's wearing is due on the last day in the water before its straight line goes below
  // the limit.
  claim if result is not :worn_out and spot.rate is some(rate) and spot.trade is none {
    every date: Date {
      (result == :due(date)) == any days: Int {
        lasts(part, spot, rate, limit, days)
          and not lasts(part, spot, rate, limit, days + 1)
          and part.had_served(spot.latest.days_in_water + days, date)
      }
    }
  }

  // The line of one that trades rates bends at the turn.
  claim if result is not :worn_out and spot.rate is some(rate) and spot.trade is some(trade) {
    above_limit = spot.latest.thickness.units * 100 - part.size().units * limit
    every date: Date {
      (result == :due(date)) == any days: Int {
        is_last_day(above_limit, trade, rate, days)
          and part.had_served(spot.latest.days_in_water + days, date)
      }
    }
  }

  margin = margin_of(part, spot, limit) else return :worn_out
  rate = spot.rate else return :unknown
  days = days_left(margin, rate, spot.trade) else return :steady

  // The spot has gone on wearing through any later inspections that didn't measure it.
  if part.date_after(spot.latest.days_in_water + days) is some(date) { :due(date) } else { :steady }
}

// What's left of the margin after so many days, at the old rate up to the turn and at the new one
// from then. It's multiplied by the days of both rates.
spec fn margin_after(margin: Int, trade: Trade, rate: Rate, days: Int) -> Int {
  (old_rate, before) = (trade.old_rate, min(days, trade.days))
  (margin * old_rate.days - old_rate.loss.units * 100 * before) * rate.days
    - rate.loss.units * 100 * (days - before) * old_rate.days
}

// The margin is gone by the next day, or just runs out on the day of the turn.
spec fn is_last_day(margin: Int, trade: Trade, rate: Rate, days: Int) -> Bool {
  opaque
  left = margin_after(margin, trade, rate, days)
  left >= 0
    and (margin_after(margin, trade, rate, days + 1) < 0 or (left == 0 and days == trade.days))
}

// Returns the days in the water that a spot takes to lose its margin, or none if it never does.
fn days_left(margin: Margin, rate: Rate, trade: Trade?) -> Int? {
  claim if trade is some(traded) {
    every days: Int { (result == days) == is_last_day(margin, traded, rate, days) }
  }

  some(Trade { old_rate, days: to_turn }) = trade
    else return if rate.loss == 0 { none } else { days_to_lose(margin, rate) }

  // What's left at the turn is a fraction, so it's multiplied by the old rate's days.
  at_turn = i128(margin) * old_rate.days - i128(old_rate.loss.units) * 100 * to_turn
  if at_turn <= 0 { return days_to_lose(margin, old_rate) }
  if rate.loss == 0 { return none }
  to_turn + Int(at_turn * rate.days / (i128(rate.loss.units) * 100 * old_rate.days))
}

// This rounds down, so that a date is never late.
fn days_to_lose(margin: Margin, rate: Rate) -> Int {
  require rate.loss > 0
  claim result * rate.loss.units * 100 <= margin * rate.days < (result + 1) * rate.loss.units * 100

  margin * rate.days / (rate.loss.units * 100)
}

pub spec fn is_due_by(outlook: Outlook, date: Date) -> Bool {
  outlook is :worn_out or (outlook is :due(due) and due <= date)
}

pub spec fn is_as_urgent(outlook: Outlook, other: Outlook) -> Bool {
  match other {
    :worn_out => outlook is :worn_out
    :due(date) => is_due_by(outlook, date)
    :unknown => outlook is not :steady
    :steady => true
  }
}

// Returns the forecast that reaches its limit first.
pub fn soonest(forecasts: [Forecast]) -> Forecast? {
  claim (result is none) == forecasts.is_empty()
  claim if result is some(chosen) {
    forecasts.has(chosen)
      and every other in forecasts { is_as_urgent(chosen.outlook, other.outlook) }
  }

  forecasts.min_by(forecast => forecast.urgency())
}

// A key that sorts the most urgent first. A tie goes to the one with the least of its size left.
pub fn Forecast.urgency(self) -> (Int, Int, Int) {
  // Sizes have five digits, so at this scale two different shares never round to the same number.
  share_left = @left.units * 10_000_000_000 / @size.units
  match @outlook {
    :worn_out => (0, 0, share_left)
    :due(date) => (1, date.day_number(), share_left)
    :unknown => (2, 0, share_left)
    :steady => (3, 0, share_left)
  }
}
