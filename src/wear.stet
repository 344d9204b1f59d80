// How fast each spot of a part is wearing. This sees only the one part, so no other's wear can
// get into its figures.
import time { Date }
import ./inspection { Length, Millimeters, Thickness }
import ./part { Part, Visit }

// Measurements only vouch for a spot if they're this many days apart, and the latest is no older
// than this at the deadline.
const min_days_watched = 180
const max_days_unmeasured = 1095

// The days are days in the water.
pub data Rate { loss: Thickness, days: Int } where days > 0

pub fn Rate.per_year(self) -> F64 { F64(@loss) * 365.25 / F64(@days) }

// Metal doesn't grow, so the thickness is the least that the spot has measured up to this date.
pub data Point { date: Date, days_in_water: Int, thickness: Thickness }

pub data Wear {
  height: Length,
  latest: Point,
  rate: Rate?,        // none if nothing shows yet how fast it wears
  days_watched: Int,  // from its first measurement where it now hangs to its latest
}

pub fn Wear.needs_measuring(self, deadline: Date) -> Bool {
  @days_watched < min_days_watched
    or time.days_between(@latest.date, deadline) > max_days_unmeasured
}

// Returns the wear of each measured spot that hasn't been cut off.
pub fn of(part: Part) -> List<Wear> {
  // **No measurement is overlooked** while its metal is still on the part.
  claim every visit in part.visits {
    every reading in visit.entry.readings {
      if part.last().hanging.height_of(visit.hanging.spot_at(reading.height)) is some(height) {
        any wear in result {
          wear.height == height and wear.latest.thickness <= reading.thickness
        }
      }
    }
  }

  // Each thickness was measured on this part, on the metal that's now at that height.
  claim every wear in result { part.measured_at(wear.height, wear.latest.thickness) }

  // No measurement of that metal was thinner.
  claim every wear in result {
    every thickness: Thickness {
      if part.measured_at(wear.height, thickness) { wear.latest.thickness <= thickness }
    }
  }

  trails = trails_of(part)
  var fastest: Rate? = none
  for _, trail in trails { fastest = faster(fastest, rate_of(trail)) }

  is_used = part.first().entry.origin is :used
  hung_on = part.visits.last_where(visit => is_rehung(visit))?.date
    else panic("the first visit is marked new or used")
  var spots = List<Wear>()
  measured = part.spots()
  for done, spot in measured {
    invariant every earlier in measured[..done] {
      if part.last().hanging.height_of(earlier) is some(height) {
        any wear in spots {
          wear.height == height and trails.get(earlier)?.last() == wear.latest
        }
      }
    }

    height = part.last().hanging.height_of(spot) else continue
    trail = trails.get(spot) else panic("every measured spot has a trail")

    // Wear depends on where metal hangs. Until a spot has been watched where it is now, it may be
    // where the wear is worst.
    days_watched = days_spanned(trail, hung_on)
    var rate = if days_watched > 0 { rate_of(trail) } else { fastest }

    // One measurement of used metal says nothing of how fast it wears. The others' rate can give it
    // a date, but can't show that it will last.
    if is_used and trail.size == 1 and rate?.loss == 0 { rate = none }
    spots.push(Wear { height, latest: trail[trail.size - 1], rate, days_watched })
  }

  spots
}

fn is_rehung(visit: Visit) -> Bool {
  visit.entry.origin is not :same or visit.entry.is_reversed or visit.entry.cut is not none
}

// Returns the days from the first point on or after the date to the latest, or 0 if there's none.
fn days_spanned(trail: [Point], since: Date) -> Int {
  first = trail.first_where(point => point.date >= since) else return 0
  time.days_between(first.date, trail[trail.size - 1].date)
}

// The trails end no thicker than any of the visit's first `count` readings.
spec fn has_readings(trails: Map<Length, List<Point>>, visit: Visit, count: Int) -> Bool {
  every at, reading in visit.entry.readings {
    if at < count {
      reading.height <= visit.hanging.length()
        and trails.get(visit.hanging.spot_at(reading.height))?.last() is some(latest)
        and latest.thickness <= reading.thickness
    }
  }
}

spec fn ends_in_reading(part: Part, spot: Length, trail: [Point]) -> Bool {
  trail.last() is some(latest)
    and any visit in part.visits { visit.has_measured(spot, latest.thickness) }
}

// Returns each spot's measurements, oldest first.
fn trails_of(part: Part) -> Map<Length, List<Point>> {
  claim every visit in part.visits { has_readings(result, visit, visit.entry.readings.size) }
  claim every spot, trail in result { ends_in_reading(part, spot, trail) }

  first = part.first()
  var trails = Map<Length, List<Point>>()
  for done, visit in part.visits {
    invariant every earlier in part.visits[..done] {
      has_readings(trails, earlier, earlier.entry.readings.size)
    }

    invariant every spot, trail in trails { ends_in_reading(part, spot, trail) }

    for count, reading in visit.entry.readings {
      invariant every earlier in part.visits[..done] {
        has_readings(trails, earlier, earlier.entry.readings.size)
      }

      invariant has_readings(trails, visit, count)
      invariant every spot, trail in trails { ends_in_reading(part, spot, trail) }

      edit trail = trails.get_or_insert(visit.spot_of(reading), [])
      thickness = min(reading.thickness, trail.last()?.thickness else reading.thickness)

      // A spot that wasn't measured when the part was new is taken to have been of its full size.
      if trail.is_empty() and first.entry.origin is :new and visit.date > first.date {
        trail.push(Point {
          date: first.date,
          days_in_water: 0,
          thickness: max(part.size(), thickness),
        })
      }

      trail.push(Point { date: visit.date, days_in_water: visit.days_in_water, thickness })
    }
  }

  trails
}

// The rate is the average from one of the points to the latest, and no other is faster.
spec fn is_fastest(rate: Rate, points: [Point], latest: Point) -> Bool {
  is_an_average = any point in points {
    rate.loss == point.thickness - latest.thickness
      and rate.days == latest.days_in_water - point.days_in_water
  }

  is_an_average and every point in points {
    loss = point.thickness.units - latest.thickness.units
    days = latest.days_in_water - point.days_in_water
    days > 0 and loss * rate.days <= rate.loss.units * days
  }
}

// Returns the fastest average wear from any earlier point to the latest. So quiet early years
// can't hide wear that has sped up, and one quiet year can't hide a bad record.
fn rate_of(trail: [Point]) -> Rate? {
  claim (result is none) == (trail.size < 2)
  claim if result is some(fastest) {
    is_fastest(fastest, trail[..trail.size - 1], trail[trail.size - 1])
  }

  latest = try trail.last()
  var rate: Rate? = none
  for earlier in trail[..trail.size - 1] {
    loss: Millimeters = earlier.thickness - latest.thickness
    rate = faster(rate, Rate { loss, days: latest.days_in_water - earlier.days_in_water })
  }

  rate
}

fn faster(one: Rate?, other: Rate?) -> Rate? {
  a = one else return other
  b = other else return one
  if a.loss * b.days >= b.loss * a.days { a } else { b }
}
