// The parts ashore that a plan may fit.
import time { Date }
import ./forecast
import ./harbor { Harbor, LeftOff, PartId }
import ./inspection { Entry, Shape, Thickness }
import ./part { Part }
import ./terms { Terms }
import ./wear { Rate, Wear }

// The parts of a lifted mooring are kept for it for this many days.
const days_reserved = 365

// A part that was taken off its mooring has to have been measured this shortly before.
const max_days_to_landing = 180

// `fitted` is the part as it would be if it were fitted on the day of the work.
data Spare { id: PartId, fitted: Part, spots: List<Wear>, thinnest: Thickness }

// The spares that would last at their own rates, and haven't been taken. The best come first.
pub type Spares { by_shape: Map<Shape, List<Spare>> }
  claim every _, spares in @by_shape { are_distinct(spares) }

spec fn are_distinct(spares: [Spare]) -> Bool {
  every later in 0..spares.size {
    every earlier in 0..later { spares[earlier].id != spares[later].id }
  }
}

pub spec fn Spares.has(self, shape: Shape, id: Int) -> Bool {
  @by_shape.get(shape) is some(spares) and any spare in spares { spare.id == id }
}

// A *spare* is a part ashore that no mooring on the work list has left off, that isn't kept for a
// lifted mooring on this date, and that wasn't taken off long after its last measurement.
pub spec fn is_spare(harbor: Harbor, id: Int, date: Date) -> Bool {
  0 <= id < harbor.parts.size
    and harbor.parts[id].last().until is not none
    and not is_reported_left_off(harbor, id)
    and not harbor.is_laid_up(id, date, 365)
    and was_lifted_or_just_measured(harbor, harbor.parts[id])
}

pub spec fn is_spare_of_shape(harbor: Harbor, id: Int, date: Date, shape: Shape) -> Bool {
  is_spare(harbor, id, date) and harbor.parts[id].last().entry.shape() == shape
}

// The part came ashore because its whole mooring did, or at most 180 days after a measurement.
spec fn was_lifted_or_just_measured(harbor: Harbor, part: Part) -> Bool {
  opaque
  landed = part.last().until else return false
  harbor.has_lifted_line(part.last().mooring, landed) or any visit in part.visits {
    visit.entry.readings.size > 0 and time.days_between(visit.date, landed) <= 180
  }
}

spec fn is_reported_left_off(harbor: Harbor, id: Int) -> Bool {
  opaque
  any name: Text {
    (harbor.has_lent(name) or any part in harbor.parts { part.is_in(name) })
      and any part: LeftOff { part.id == id and harbor.has_left_off(name, part) }
  }
}

pub fn Spares.new(harbor: Harbor, terms: Terms) -> Spares {
  claim every shape: Shape {
    every id: Int {
      if result.has(shape, id) { is_spare_of_shape(harbor, id, terms.date, shape) }
    }
  }

  ids = spare_ids(harbor, terms.date)
  var by_shape = Map<Shape, List<Spare>>()
  for done, id in ids {
    invariant every shape, spares in by_shape {
      are_distinct(spares) and every spare in spares {
        ids[..done].has(spare.id) and is_spare_of_shape(harbor, spare.id, terms.date, shape)
      }
    }

    part = harbor.parts[id]
    spare = spare_from(id, part, terms) else continue
    by_shape.get_or_insert(part.last().entry.shape(), []).push(spare)
  }

  for _, edit spares in by_shape { spares.sort_by(spare => -spare.thinnest.units) }
  Spares { by_shape }
}

// Returns the spares in the history's order, whether or not they're fit for anything.
pub fn spare_ids(harbor: Harbor, date: Date) -> List<PartId> {
  claim every id in result { is_spare(harbor, id, date) }
  claim every later in 0..result.size {
    every earlier in 0..later { result[earlier] < result[later] }
  }

  left_off = reported_parts(harbor)
  kept = Set.of(reserved(harbor, date))
  var ids = List<PartId>()
  for id, part in harbor.parts {
    landed = part.last().until else continue
    if left_off.has(id) or kept.has(id) or may_be_condemned(harbor, part, landed) { continue }
    ids.push(id)
  }

  ids
}

// The line that takes a part off has no place for its measurements, so the crew may have found it
// far thinner than the log shows. Lifting a mooring says nothing against its parts.
fn may_be_condemned(harbor: Harbor, part: Part, landed: Date) -> Bool {
  proved require part.last().until == landed
  claim result == not was_lifted_or_just_measured(harbor, part)

  if harbor.was_lifted_on(part.last().mooring, landed) { return false }
  measured = part.visits.last_where(visit => not visit.entry.readings.is_empty()) else return true
  time.days_between(measured.date, landed) > max_days_to_landing
}

// Returns the parts that the work list says were left off.
fn reported_parts(harbor: Harbor) -> Set<PartId> {
  claim every id: PartId {
    if is_reported_left_off(harbor, id) { result.has(id) }
  }

  moorings = harbor.moorings()
  parts = moorings.flat_map(mooring => mooring.left_off)
  prove every mooring in moorings {
    every part: LeftOff {
      if harbor.has_left_off(mooring.name, part) { parts.has(part) }
    }
  }

  Set.of(parts.map(part => part.id))
}

// Returns the parts that a plan of this date keeps for their lifted moorings.
pub fn reserved(harbor: Harbor, date: Date) -> List<PartId> { harbor.laid_up(date, days_reserved) }

// Returns none unless the measurements vouch for the part, and it would last.
fn spare_from(id: PartId, part: Part, terms: Terms) -> Spare? {
  claim if result is some(spare) { spare.id == id }

  spots = wear.of(part)
  thinnest = try spots.map(spot => spot.latest.thickness).min()
  if spots.any(spot => spot.needs_measuring(terms.deadline)) { return none }

  // The work list gives every spot of a part that was just fitted the part's fastest rate.
  fitted = as_fitted(part, terms.date)
  if not forecast.will_last(fitted, terms.limit, terms.deadline) { return none }
  Spare { id, fitted, spots, thinnest }
}

// Returns a part ashore as it would be if it were fitted whole on the date.
pub fn as_fitted(part: Part, date: Date) -> Part {
  claim result.size() == part.size()

  last = part.last()
  part.relisted(date, Entry { ..last.entry.unmarked(), origin: :borrowed(last.source()) })
}

// Takes the best spare that would also last at the rate of the part that it replaces.
pub fn Spares.take_for(edit self, shape: Shape, old_rate: Rate?, terms: Terms) -> PartId? {
  claim if result is some(id) { (old self).has(shape, id) and not @has(shape, id) }
  claim every other: Shape {
    every id: Int {
      if @has(other, id) { (old self).has(other, id) }
    }
  }

  edit spares = @by_shape.get(shape) else return none
  at = try spares.find_where(spare => spare.will_last_at(old_rate, terms))
  spares.remove(at).id
}

fn Spare.will_last_at(self, old_rate: Rate?, terms: Terms) -> Bool {
  rate = old_rate else return true
  @spots.all(spot => forecast.will_last_at(@fitted, spot, rate, terms.limit, terms.deadline))
}
