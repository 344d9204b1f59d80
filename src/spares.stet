// Which parts ashore a plan may fit, and whether one would serve. uncut.stet chooses among them
// for a spare to fit whole, and cuts.stet for one to cut.
import time { Date }
import ./forecast
import ./harbor { Harbor, LeftOff, PartId }
import ./inspection { Cut, Entry, Length, Shape, Thickness }
import ./part { Part }
import ./terms { Terms }
import ./wear { Rate, Wear }

// A lifted part is no spare for this many days, since its mooring may be laid again.
const max_days_lifted = 365

// A part that was taken off its mooring has to have been measured this shortly before.
const max_days_to_landing = 180

// A *spare* is a part ashore that no mooring on the work list has left off, that isn't one of the
// last year's lifted parts, and that wasn't taken off long after its last measurement.
pub spec fn is_spare(harbor: Harbor, id: Int, date: Date) -> Bool {
  0 <= id < harbor.parts.size
    and harbor.parts[id].last().until is not none
    and not is_reported_left_off(harbor, id)
    and not harbor.is_lifted_part(id, date, 365)
    and was_lifted_or_just_measured(harbor, harbor.parts[id])
}

pub spec fn is_spare_of_shape(harbor: Harbor, id: Int, date: Date, shape: Shape) -> Bool {
  is_spare(harbor, id, date) and harbor.parts[id].last().entry.shape() == shape
}

// The part came ashore because its whole mooring did, or at most 180 days after a measurement.
spec fn was_lifted_or_just_measured(harbor: Harbor, part: Part) -> Bool {
  opaque
  landed = part.last().until else return false
  harbor.has_lifted_line(part.last().mooring, landed) or any visit in part.visits {
    visit.entry.readings.size > 0 and time.days_between(visit.date, landed) <= 180
  }
}

spec fn is_reported_left_off(harbor: Harbor, id: Int) -> Bool {
  opaque
  any name: Text {
    (harbor.has_lent(name) or any part in harbor.parts { part.is_in(name) })
      and any part: LeftOff { part.id == id and harbor.has_left_off(name, part) }
  }
}

// Returns the spares in the history's order, whether or not they're fit for anything.
fn spare_ids(harbor: Harbor, date: Date) -> List<PartId> {
  claim every id in result { is_spare(harbor, id, date) }
  claim every later in 0..result.size {
    every earlier in 0..later { result[earlier] < result[later] }
  }

  left_off = reported_parts(harbor)
  lifted = Set.of(lately_lifted(harbor, date))
  var ids = List<PartId>()
  for id, part in harbor.parts {
    landed = part.last().until else continue
    if left_off.has(id) or lifted.has(id) or may_be_condemned(harbor, part, landed) { continue }
    ids.push(id)
  }

  ids
}

// The line that takes a part off has no place for its measurements, so the crew may have found it
// far thinner than the log shows. Lifting a mooring says nothing against its parts.
fn may_be_condemned(harbor: Harbor, part: Part, landed: Date) -> Bool {
  proved require part.last().until == landed
  claim result == not was_lifted_or_just_measured(harbor, part)

  if harbor.was_lifted_on(part.last().mooring, landed) { return false }
  measured = part.visits.last_where(visit => not visit.entry.readings.is_empty()) else return true
  time.days_between(measured.date, landed) > max_days_to_landing
}

// Returns the parts that the work list says were left off.
fn reported_parts(harbor: Harbor) -> Set<PartId> {
  claim every id: PartId {
    if is_reported_left_off(harbor, id) { result.has(id) }
  }

  moorings = harbor.moorings()
  parts = moorings.flat_map(mooring => mooring.left_off)
  prove every mooring in moorings {
    every part: LeftOff {
      if harbor.has_left_off(mooring.name, part) { parts.has(part) }
    }
  }

  Set.of(parts.map(part => part.id))
}

// Returns the lifted parts that a plan of this date expects to go back into their moorings.
pub fn lately_lifted(harbor: Harbor, date: Date) -> List<PartId> {
  harbor.lifted_parts(date, max_days_lifted)
}

// Returns a part ashore as it would be if it were fitted whole on the date.
pub fn as_fitted(part: Part, date: Date) -> Part {
  claim result.size() == part.size()

  last = part.last()
  part.relisted(date, Entry { ..last.entry.unmarked(), origin: :borrowed(last.source()) })
}

// All that a plan needs to judge a spare, whether whole or cut.
pub data Spare {
  id: PartId,
  shape: Shape,
  fitted: Part,  // as it would be if it were fitted whole on the day of the work
  spots: List<Wear>,
  doubtful: List<Length>,  // the heights of those that need measuring again
  rate: Rate,              // its fastest
}

// This is true to a spare in the harbor, and overlooks no measurement of the metal that's left.
pub spec fn Spare.is_from(self, harbor: Harbor, date: Date) -> Bool {
  is_spare_of_shape(harbor, @id, date, @shape) and @describes(harbor.parts[@id])
}

spec fn Spare.describes(self, part: Part) -> Bool {
  @fitted.size() == part.size() and every visit in part.visits {
    every reading in visit.entry.readings {
      if part.last().hanging.height_of(visit.hanging.spot_at(reading.height)) is some(height) {
        any spot in @spots {
          spot.height == height and spot.latest.thickness <= reading.thickness
        }
      }
    }
  }
}

pub spec fn are_distinct(spares: [Spare]) -> Bool {
  every later in 0..spares.size {
    every earlier in 0..later { spares[earlier].id != spares[later].id }
  }
}

// Returns the spares that have a spot which the measurements vouch for, in the history's order.
pub fn find(harbor: Harbor, terms: Terms) -> List<Spare> {
  claim are_distinct(result) and every spare in result { spare.is_from(harbor, terms.date) }

  ids = spare_ids(harbor, terms.date)
  var spares = List<Spare>()
  for done, id in ids {
    invariant every spare in spares {
      ids[..done].has(spare.id) and spare.is_from(harbor, terms.date)
    }

    if spare_from(id, harbor.parts[id], terms) is some(spare) { spares.push(spare) }
  }

  spares
}

fn spare_from(id: PartId, part: Part, terms: Terms) -> Spare? {
  claim if result is some(spare) {
    spare.id == id and spare.shape == part.last().entry.shape() and spare.describes(part)
  }

  spots = wear.of(part)
  doubtful = spots.filter(spot => spot.needs_measuring(terms.deadline)).map(spot => spot.height)
  if doubtful.size == spots.size { return none }

  Spare {
    id,
    shape: part.last().entry.shape(),
    fitted: as_fitted(part, terms.date),
    spots,
    doubtful,
    rate: wear.fastest_rate(part) else panic("a spot that's vouched for has been measured twice"),
  }
}

pub fn Spare.keeps(self, cut: Cut, height: Length) -> Bool {
  cut.bottom <= height <= @shape.length - cut.top
}

// Returns none if the cut keeps no measured spot.
pub fn Spare.thinnest_kept(self, cut: Cut) -> Thickness? {
  var thinnest: Thickness? = none
  for spot in @spots {
    if @keeps(cut, spot.height) {
      thinnest = min(spot.latest.thickness, thinnest else spot.latest.thickness)
    }
  }

  thinnest
}

// Whether the measurements vouch for each spot that the cut keeps, and it would last in place of a
// part that wore at the old rate. For a whole spare, the cut takes nothing off.
pub fn Spare.serves(self, cut: Cut, old_rate: Rate?, terms: Terms) -> Bool {
  claim if result {
    every spot in @spots {
      if @keeps(cut, spot.height) { spot.latest.thickness * 100 > @fitted.size() * terms.limit }
    }
  }

  if @doubtful.any(height => @keeps(cut, height)) { return false }

  // The kept spots' own rates would do, but for the next work list. That gives them the fastest
  // rate of the whole part, offcut and all, and mustn't find work left for this winter.
  rate = wear.faster(@rate, old_rate) else @rate
  @spots.all(spot => {
    not @keeps(cut, spot.height)
      or forecast.will_last_at(@fitted, spot, rate, terms.limit, terms.deadline)
  })
}
