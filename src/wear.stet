// How fast each spot of a part is wearing. This sees only the one part, so no other's wear can
// get into its figures.
import time { Date }
import ./hanging { Hanging }
import ./inspection { Length, Millimeters, Thickness }
import ./part { Part, Visit }

// Measurements only vouch for a spot if they're this many days apart, and the latest is no older
// than this at the deadline.
const min_days_watched = 180
const max_days_unmeasured = 1095

// The thickness at a turn may only be an estimate, so a loss since then is spread over at least
// this many days.
const min_days_averaged = 180

// The days are days in the water.
pub data Rate { loss: Thickness, days: Int } where days > 0

pub fn Rate.per_year(self) -> F64 { F64(@loss) * 365.25 / F64(@days) }

// Metal doesn't grow, so the thickness is the least that the spot has measured up to this date.
pub data Point { date: Date, days_in_water: Int, thickness: Thickness }

// Each measured spot has a *trail* of points, oldest first.
type Trails = Map<Length, List<Point>>

// A spot that has traded rates wore at its old rate for so many days, from its latest measurement
// up to the turn. That's 0 if it has been measured since.
pub data Trade { old_rate: Rate, days: Int } where days >= 0

pub data Wear {
  height: Length,
  latest: Point,
  rate: Rate?,        // none if nothing shows yet how fast it wears
  days_watched: Int,  // from its first measurement where it now hangs to its latest
  trade: Trade?,      // if it trades rates with a partner, `rate` only applies from the turn
}

pub fn Wear.needs_measuring(self, deadline: Date) -> Bool {
  @days_watched < min_days_watched or @is_out_of_date(deadline)
}

pub fn Wear.is_out_of_date(self, deadline: Date) -> Bool {
  time.days_between(@latest.date, deadline) > max_days_unmeasured
}

spec fn measures(visit: Visit, spot: Length) -> Bool {
  any reading in visit.entry.readings { visit.hanging.has_at(reading.height, spot) }
}

// The spot was measured on this date, or was of its full size because the part was new.
spec fn is_known_on(part: Part, spot: Length, date: Date) -> Bool {
  any visit in part.visits {
    visit.date == date and (measures(visit, spot) or visit.entry.origin is :new)
  }
}

// No line after this date has fitted the part, moved it, turned it or cut it.
spec fn has_hung_since(part: Part, date: Date) -> Bool {
  every visit in part.visits {
    visit.date <= date
      or (visit.entry.origin is :same
        and not visit.has_moved
        and not visit.entry.is_reversed
        and visit.entry.cut is none)
  }
}

// The last line to fit, move, turn or cut the part only turned it.
spec fn was_last_turned(part: Part) -> Bool {
  opaque
  any visit in part.visits {
    visit.entry.origin is :same
      and not visit.has_moved
      and visit.entry.is_reversed
      and visit.entry.cut is none
      and has_hung_since(part, visit.date)
  }
}

// The spot has two measurements 180 days apart where it now hangs, and a recent enough one.
spec fn is_vouched_for(part: Part, spot: Length, deadline: Date) -> Bool {
  is_watched = any early: Date {
    is_known_on(part, spot, early) and has_hung_since(part, early) and any late: Date {
      is_known_on(part, spot, late) and time.days_between(early, late) >= 180
    }
  }

  is_watched and is_recent(part, spot, deadline)
}

spec fn is_recent(part: Part, spot: Length, deadline: Date) -> Bool {
  any date: Date {
    is_known_on(part, spot, date) and time.days_between(date, deadline) <= 1095
  }
}

// Every measured spot that hasn't been cut off was measured at most 1,095 days before the deadline.
pub spec fn is_all_recent(part: Part, deadline: Date) -> Bool {
  every visit in part.visits {
    every reading in visit.entry.readings {
      spot = visit.hanging.spot_at(reading.height)
      part.last().hanging.height_of(spot) is none or is_recent(part, spot, deadline)
    }
  }
}

// The measurements vouch for every measured spot that hasn't been cut off.
pub spec fn is_all_vouched_for(part: Part, deadline: Date) -> Bool {
  every visit in part.visits {
    every reading in visit.entry.readings {
      spot = visit.hanging.spot_at(reading.height)
      part.last().hanging.height_of(spot) is none or is_vouched_for(part, spot, deadline)
    }
  }
}

// Returns the wear of each measured spot that hasn't been cut off.
pub fn of(part: Part) -> List<Wear> {
  // **No measurement is overlooked** while its metal is still on the part.
  claim every visit in part.visits {
    every reading in visit.entry.readings {
      if part.last().hanging.height_of(visit.hanging.spot_at(reading.height)) is some(height) {
        any wear in result {
          wear.height == height and wear.latest.thickness <= reading.thickness
        }
      }
    }
  }

  // Each thickness was measured on this part, on the metal that's now at that height.
  claim every wear in result { part.measured_at(wear.height, wear.latest.thickness) }

  // No measurement of that metal was thinner.
  claim every wear in result {
    every thickness: Thickness {
      if part.measured_at(wear.height, thickness) { wear.latest.thickness <= thickness }
    }
  }

  // A spot needs measuring again exactly if the part's history doesn't vouch for it.
  claim every wear in result {
    every deadline: Date {
      wear.needs_measuring(deadline)
        != is_vouched_for(part, part.last().hanging.spot_at(wear.height), deadline)
    }
  }

  claim every wear in result {
    every deadline: Date {
      wear.is_out_of_date(deadline)
        != is_recent(part, part.last().hanging.spot_at(wear.height), deadline)
    }
  }

  // Only a chain that was turned, and not fitted, moved or cut with it or since, trades rates.
  claim every wear in result { wear.trade is none or was_last_turned(part) }

  // **A traded rate never vouches for a spot,** so no mooring is left for later on the strength of
  // it.
  claim every wear in result {
    every deadline: Date { wear.trade is none or wear.needs_measuring(deadline) }
  }

  trails = trails_of(part)
  fastest = fastest_of(trails)
  turn = last_turn(part)
  hung_on = part.visits[last_rehung(part.visits)].date
  prove every date: Date { has_hung_since(part, date) == (date >= hung_on) }
  var spots = List<Wear>()
  measured = part.spots()
  for done, spot in measured {
    invariant every earlier in measured[..done] {
      if part.last().hanging.height_of(earlier) is some(height) {
        any wear in spots {
          wear.height == height and trails.get(earlier)?.last() == wear.latest
        }
      }
    }

    invariant every wear in spots {
      wear.height <= part.last().hanging.length() and every deadline: Date {
        (wear.days_watched >= 180 and time.days_between(wear.latest.date, deadline) <= 1095)
          == is_vouched_for(part, part.last().hanging.spot_at(wear.height), deadline)
      }
    }

    invariant every wear in spots {
      wear.height <= part.last().hanging.length() and every deadline: Date {
        (time.days_between(wear.latest.date, deadline) <= 1095)
          == is_recent(part, part.last().hanging.spot_at(wear.height), deadline)
      }
    }

    height = part.last().hanging.height_of(spot) else continue
    trail = trails.get(spot) else panic("every measured spot has a trail")
    days_watched = days_spanned(trail, hung_on)
    proof trail_tells(part, spot, trail, hung_on, days_watched)

    // The rules for turns come first, and the usual ones cover any spot that they don't.
    pace = turn?.pace_at(height, trails, days_watched)
      else Pace { rate: usual_rate(part, trail, days_watched, fastest) }
    latest = trail[trail.size - 1]
    spots.push(Wear { height, latest, rate: pace.rate, days_watched, trade: pace.trade })
  }

  spots
}

// How fast a spot wears, as a Wear has it.
data Pace { rate: Rate?, trade: Trade? = none }

// Returns the rate of a spot that the rules for turns don't cover. `fastest` is the part's.
fn usual_rate(part: Part, trail: [Point], days_watched: Int, fastest: Rate?) -> Rate? {
  if days_watched > 0 { return rate_of(trail) }

  // One measurement of used metal says nothing of how fast it wears. The others' rate can give it
  // a date, but can't show that it will last.
  if part.first().entry.origin is :used and trail.size == 1 and fastest?.loss == 0 { return none }

  // Wear depends on where metal hangs. Until a spot has been watched where it is now, it may be
  // where the wear is worst.
  fastest
}

// Returns the fastest rate of any spot, even one that has been cut off, by all of its measurements.
pub fn fastest_rate(part: Part) -> Rate? { fastest_of(trails_of(part)) }

fn fastest_of(trails: Trails) -> Rate? {
  var fastest: Rate? = none
  for _, trail in trails { fastest = faster(fastest, rate_of(trail)) }
  fastest
}

fn is_rehung(visit: Visit) -> Bool {
  visit.entry.origin is :new | :used
    or visit.has_moved
    or visit.entry.is_reversed
    or visit.entry.cut is not none
}

fn is_only_turned(visit: Visit) -> Bool {
  visit.entry.origin is :same
    and not visit.has_moved
    and visit.entry.is_reversed
    and visit.entry.cut is none
}

// Returns the position of the last of a part's visits to fit, move, turn or cut it.
fn last_rehung(visits: [Visit]) -> Int {
  visits.find_last_where(visit => is_rehung(visit))
    else panic("the first visit is marked new or used")
}

// A line that only turned a chain. Two measured spots that it made swap heights are *partners*.
data Turn {
  date: Date,
  days_in_water: Int,
  hanging: Hanging,    // how the chain has hung since
  hung_before: Date,   // when it came to hang where it did until the turn
  follows_turn: Bool,  // that was by a turn too
}

// Returns none unless the last line to fit, move, turn or cut the part only turned it.
fn last_turn(part: Part) -> Turn? {
  claim (result is not none) == was_last_turned(part)

  at = last_rehung(part.visits)
  visit = part.visits[at]
  if not is_only_turned(visit) { return none }

  before = part.visits[last_rehung(part.visits[..at])]
  Turn {
    date: visit.date,
    days_in_water: visit.days_in_water,
    hanging: visit.hanging,
    hung_before: before.date,
    follows_turn: is_only_turned(before),
  }
}

// Returns how fast the measured spot at this height wears. That's none if it has no partner, or if
// too little is known of the two to trade their rates.
fn Turn.pace_at(self, height: Length, trails: Trails, days_watched: Int) -> Pace? {
  partner = try trails.get(@hanging.turned().spot_at(height))
  trail = trails.get(@hanging.spot_at(height)) else panic("every measured spot has a trail")
  own = rate_of(points_since(trail, @date))
  if days_watched >= min_days_watched { return Pace { rate: own } }

  // Until then it will wear as its partner did, unless it has shown faster wear since the turn.
  old_rate = try @old_rate(trail)
  partners_rate = try @old_rate(partner)
  Pace {
    rate: faster(faster(partners_rate, own), @shown_rate(trail, old_rate)),
    trade: Trade { old_rate, days: max(@days_in_water - trail[trail.size - 1].days_in_water, 0) },
  }
}

// Returns the rate that a spot with a partner had on the day of the turn, or none if it hadn't been
// watched for long enough where it hung. An earlier turn gave it the same partner.
fn Turn.old_rate(self, trail: [Point]) -> Rate? {
  before = points_up_to(trail, @date)
  if days_spanned(before, @hung_before) < min_days_watched { return none }
  rate_of(if @follows_turn { points_since(before, @hung_before) } else { before })
}

// Returns the wear that a spot's latest measurement shows since the turn, or none if it shows none.
fn Turn.shown_rate(self, trail: [Point], old_rate: Rate) -> Rate? {
  before = points_up_to(trail, @date).last() else panic("an old rate comes from measurements")
  latest = trail[trail.size - 1]

  // Rounding the wear down rounds the thickness up.
  worn = old_rate.loss.units * (@days_in_water - before.days_in_water) / old_rate.days
  at_turn: Millimeters = before.thickness - Millimeters.units(worn)
  if at_turn <= latest.thickness { return none }

  days = max(latest.days_in_water - @days_in_water, min_days_averaged)
  Rate { loss: at_turn - latest.thickness, days }
}

fn points_up_to(trail: [Point], date: Date) -> [Point] {
  trail[..trail.partition_point(point => point.date <= date)]
}

fn points_since(trail: [Point], date: Date) -> [Point] {
  trail[trail.partition_point(point => point.date < date)..]
}

// Returns the days from the first point on or after the date to the latest, or 0 if there's none.
fn days_spanned(trail: [Point], since: Date) -> Int {
  claim if is_in_order(trail) {
    (result >= 180) == any early in trail {
      early.date >= since and any late in trail { time.days_between(early.date, late.date) >= 180 }
    }
  }

  first = trail.first_where(point => point.date >= since) else return 0
  time.days_between(first.date, trail[trail.size - 1].date)
}

// The trails end no thicker than any of the visit's first `count` readings.
spec fn has_readings(trails: Trails, visit: Visit, count: Int) -> Bool {
  every at, reading in visit.entry.readings {
    if at < count {
      reading.height <= visit.hanging.length()
        and trails.get(visit.hanging.spot_at(reading.height))?.last() is some(latest)
        and latest.thickness <= reading.thickness
        and trails.get(visit.hanging.spot_at(reading.height)) is some(trail)
        and has_date(trail, visit.date)
    }
  }
}

spec fn ends_in_reading(part: Part, spot: Length, trail: [Point]) -> Bool {
  trail.last() is some(latest)
    and any visit in part.visits { visit.has_measured(spot, latest.thickness) }
}

// The trail is in date order up to the given day, and its dates are those of the spot's record.
spec fn is_dated_rightly(part: Part, spot: Length, trail: [Point], upto: Date) -> Bool {
  is_in_order(trail)
    and every point in trail { point.date <= upto and is_known_on(part, spot, point.date) }
    and (part.first().entry.origin is not :new or has_date(trail, part.first().date))
}

spec fn is_in_order(trail: [Point]) -> Bool {
  every later in 0..trail.size {
    every earlier in 0..later { trail[earlier].date <= trail[later].date }
  }
}

spec fn has_date(trail: [Point], date: Date) -> Bool {
  any point in trail { point.date == date }
}

fn trails_of(part: Part) -> Trails {
  claim every visit in part.visits { has_readings(result, visit, visit.entry.readings.size) }
  claim every spot, trail in result { ends_in_reading(part, spot, trail) }
  claim every spot, trail in result { is_dated_rightly(part, spot, trail, part.last().date) }

  first = part.first()
  var trails = Trails()
  for done, visit in part.visits {
    invariant every earlier in part.visits[..done] {
      has_readings(trails, earlier, earlier.entry.readings.size)
    }

    invariant every spot, trail in trails { ends_in_reading(part, spot, trail) }
    invariant every spot, trail in trails {
      done > 0 and is_dated_rightly(part, spot, trail, part.visits[done - 1].date)
    }

    for count, reading in visit.entry.readings {
      invariant every earlier in part.visits[..done] {
        has_readings(trails, earlier, earlier.entry.readings.size)
      }

      invariant has_readings(trails, visit, count)
      invariant every spot, trail in trails { ends_in_reading(part, spot, trail) }
      invariant every spot, trail in trails { is_dated_rightly(part, spot, trail, visit.date) }

      prove is_known_on(part, visit.hanging.spot_at(reading.height), visit.date)
      edit trail = trails.get_or_insert(visit.spot_of(reading), [])
      thickness = min(reading.thickness, trail.last()?.thickness else reading.thickness)

      // A spot that wasn't measured when the part was new is taken to have been of its full size.
      if trail.is_empty() and first.entry.origin is :new and visit.date > first.date {
        trail.push(Point {
          date: first.date,
          days_in_water: 0,
          thickness: max(part.size(), thickness),
        })
      }

      trail.push(Point { date: visit.date, days_in_water: visit.days_in_water, thickness })
    }
  }

  trails
}

// The rate is the average from one of the points to the latest, and no other is faster.
spec fn is_fastest(rate: Rate, points: [Point], latest: Point) -> Bool {
  is_an_average = any point in points {
    rate.loss == point.thickness - latest.thickness
      and rate.days == latest.days_in_water - point.days_in_water
  }

  is_an_average and every point in points {
    loss = point.thickness.units - latest.thickness.units
    days = latest.days_in_water - point.days_in_water
    days > 0 and loss * rate.days <= rate.loss.units * days
  }
}

// Returns the fastest average wear from any earlier point to the latest. So quiet early years
// can't hide wear that has sped up, and one quiet year can't hide a bad record.
fn rate_of(trail: [Point]) -> Rate? {
  claim (result is none) == (trail.size < 2)
  claim if result is some(fastest) {
    is_fastest(fastest, trail[..trail.size - 1], trail[trail.size - 1])
  }

  latest = try trail.last()
  var rate: Rate? = none
  for earlier in trail[..trail.size - 1] {
    loss: Millimeters = earlier.thickness - latest.thickness
    rate = faster(rate, Rate { loss, days: latest.days_in_water - earlier.days_in_water })
  }

  rate
}

pub fn faster(one: Rate?, other: Rate?) -> Rate? {
  a = one else return other
  b = other else return one
  if a.loss * b.days >= b.loss * a.days { a } else { b }
}

// **The measurements that vouch for a spot were taken at its present height above the seabed.**
// That goes for each visit from the one at this position on, however the parts below were changed.
pub proof fn stays_at_its_height(part: Part, at: Int, height: Length) {
  require 0 <= at < part.visits.size and has_hung_since(part, part.visits[at].date)
  require height <= part.last().hanging.length()
  claim every visit in part.visits[at..] {
    visit.chain_below == part.last().chain_below
      and visit.hanging.length() == part.last().hanging.length()
      and visit.hanging.has_at(height, part.last().hanging.spot_at(height))
  }

  decreases part.visits.size - at

  if at + 1 < part.visits.size { stays_at_its_height(part, at + 1, height) }
}

// A spot's trail has all that's needed to tell whether its history vouches for it.
proof fn trail_tells(part: Part, spot: Length, trail: [Point], hung_on: Date, days_watched: Int) {
  require trail.size > 0 and is_in_order(trail)
  require every date: Date { has_hung_since(part, date) == (date >= hung_on) }
  require every date: Date { is_known_on(part, spot, date) == has_date(trail, date) }
  require (days_watched >= 180) == any early in trail {
    early.date >= hung_on and any late in trail { time.days_between(early.date, late.date) >= 180 }
  }

  claim every deadline: Date {
    is_vouched_for(part, spot, deadline)
      == (days_watched >= 180 and time.days_between(trail[trail.size - 1].date, deadline) <= 1095)
  }

  claim every deadline: Date {
    is_recent(part, spot, deadline)
      == (time.days_between(trail[trail.size - 1].date, deadline) <= 1095)
  }

  prove every point in trail {
    has_date(trail, point.date) and is_known_on(part, spot, point.date)
  }

  prove every point in trail { has_hung_since(part, point.date) == (point.date >= hung_on) }
}
