// The parts ashore that a plan may fit.
import time { Date }
import ./forecast
import ./harbor { Harbor, PartId }
import ./inspection { Entry, Shape, Thickness }
import ./part { Part }
import ./plan { Terms }
import ./wear { Rate, Wear }

// The parts of a lifted mooring are kept for it for this many days.
const days_reserved = 365

// `fitted` is the part as it would be if it were fitted on the day of the work.
data Spare { id: PartId, fitted: Part, spots: List<Wear>, thinnest: Thickness }

// The spares that would last at their own rates, and haven't been taken. The best come first.
pub type Spares { by_shape: Map<Shape, List<Spare>> }

pub fn Spares.new(harbor: Harbor, terms: Terms) -> Spares {
  left_off = Set.of(harbor.moorings().flat_map(mooring => mooring.left_off.map(part => part.id)))
  var by_shape = Map<Shape, List<Spare>>()
  for id, part in harbor.parts {
    if part.last().until is none or left_off.has(id) or is_reserved(harbor, part, terms.date) {
      continue
    }

    spare = spare_from(id, part, terms) else continue
    by_shape.get_or_insert(part.last().entry.shape(), []).push(spare)
  }

  for _, edit spares in by_shape { spares.sort_by(spare => -spare.thinnest.units) }
  Spares { by_shape }
}

fn is_reserved(harbor: Harbor, part: Part, date: Date) -> Bool {
  last = part.last()
  last.until is some(landed)
    and time.days_between(landed, date) <= days_reserved
    and harbor.is_lifted_since(last.mooring, landed)
}

// Returns none unless the measurements vouch for the part, and it would last.
fn spare_from(id: PartId, part: Part, terms: Terms) -> Spare? {
  spots = wear.of(part)
  thinnest = try spots.map(spot => spot.latest.thickness).min()
  if spots.any(spot => spot.needs_measuring(terms.deadline)) { return none }

  // The work list gives every spot of a part that was just fitted the part's fastest rate.
  last = part.last()
  fitted =
    part.relisted(terms.date, Entry { ..last.entry.unmarked(), origin: :borrowed(last.source()) })
  if not forecast.will_last(fitted, terms.limit, terms.deadline) { return none }
  Spare { id, fitted, spots, thinnest }
}

// Takes the best spare that would also last at the rate of the part that it replaces.
pub fn Spares.take_for(edit self, shape: Shape, old_rate: Rate?, terms: Terms) -> PartId? {
  edit spares = @by_shape.get(shape) else return none
  at = try spares.find_where(spare => spare.will_last_at(old_rate, terms))
  spares.remove(at).id
}

fn Spare.will_last_at(self, old_rate: Rate?, terms: Terms) -> Bool {
  rate = old_rate else return true
  @spots.all(spot => forecast.will_last_at(@fitted, spot, rate, terms.limit, terms.deadline))
}
