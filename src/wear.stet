// How fast each spot of a part is wearing. This sees only the one part, so no other's wear can
// get into its figures.
import time { Date }
import ./inspection { Length, Millimeters, Thickness }
import ./part { Part, Visit }

// The days are days in the water.
pub data Rate { loss: Thickness, days: Int } where days > 0

pub fn Rate.per_year(self) -> F64 { F64(@loss) * 365.25 / F64(@days) }

// Metal doesn't grow, so the thickness is the least that the spot has measured up to this date.
pub data Point { date: Date, days_in_water: Int, thickness: Thickness }

// The rate is none if nothing shows yet how fast the part wears.
pub data Wear { height: Length, latest: Point, rate: Rate? }

// Returns the wear of each measured spot that hasn't been cut off.
pub fn of(part: Part) -> List<Wear> {
  trails = trails_of(part)
  var fastest: Rate? = none
  for _, trail in trails { fastest = faster(fastest, rate_of(trail)) }

  hung_at = part.visits.last_where(visit => is_rehung(visit))?.days_in_water else 0
  var spots = List<Wear>()
  for spot in part.spots() {
    height = part.last().hanging.height_of(spot) else continue
    trail = trails.get(spot) else panic("every measured spot has a trail")

    // Wear depends on where metal hangs. Until a spot has been watched where it is now, it may be
    // where the wear is worst.
    is_watched = trail.count(point => point.days_in_water >= hung_at) >= 2
    rate = if is_watched { rate_of(trail) } else { fastest }
    spots.push(Wear { height, latest: trail[trail.size - 1], rate })
  }

  spots
}

fn is_rehung(visit: Visit) -> Bool {
  visit.entry.origin is not :same or visit.entry.is_reversed or visit.entry.cut is not none
}

// Returns each spot's measurements, oldest first.
fn trails_of(part: Part) -> Map<Length, List<Point>> {
  first = part.first()
  var trails = Map<Length, List<Point>>()
  for visit in part.visits {
    for reading in visit.entry.readings {
      edit trail = trails.get_or_insert(visit.spot_of(reading), [])
      thickness = min(reading.thickness, trail.last()?.thickness else reading.thickness)

      // A spot that wasn't measured when the part was new is taken to have been of its full size.
      if trail.is_empty() and first.entry.origin is :new and visit.date > first.date {
        trail.push(Point {
          date: first.date,
          days_in_water: 0,
          thickness: max(part.size(), thickness),
        })
      }

      trail.push(Point { date: visit.date, days_in_water: visit.days_in_water, thickness })
    }
  }

  trails
}

// Returns the fastest average wear from any earlier point to the latest. So quiet early years
// can't hide wear that has sped up, and one quiet year can't hide a bad record.
fn rate_of(trail: [Point]) -> Rate? {
  latest = try trail.last()
  var rate: Rate? = none
  for earlier in trail[..trail.size - 1] {
    loss: Millimeters = earlier.thickness - latest.thickness
    rate = faster(rate, Rate { loss, days: latest.days_in_water - earlier.days_in_water })
  }

  rate
}

fn faster(one: Rate?, other: Rate?) -> Rate? {
  a = one else return other
  b = other else return one
  if a.loss * b.days >= b.loss * a.days { a } else { b }
}
