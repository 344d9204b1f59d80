// The winter's plan: what to do about each part that won't last, as lines for the log, and what to
// order for that.
import time { Date }
import ./cuts { Stock, keeps_worn_spot, leaves_shape }
import ./forecast { is_due_by }
import ./harbor { Berth, Harbor, PartId, Standing }
import ./inspection { Cut, Entry, Shape }
import ./part { Part }
import ./sheet { TooEarly }
import ./spares { Spare, are_distinct, is_spare, is_spare_of_shape }
import ./terms { Terms }
import ./uncut { Shelf }
import ./wear
import ./worklist

// The day of the work is after the deadline.
pub data TooLate { deadline: Date }

type Remedy = keep | turn | fit(spare: PartId) | cut(spare: PartId, cut: Cut) | order

fn Remedy.spare(self) -> PartId? {
  match self {
    :fit(id) | :cut(id, _) => id
    :keep | :turn | :order => none
  }
}

data Step { berth: Berth, remedy: Remedy }

// The part is still in its place, and is neither at its limit nor due by the deadline.
spec fn can_stay(harbor: Harbor, berth: Berth, terms: Terms) -> Bool {
  opaque
  berth.part < harbor.parts.size
    and harbor.parts[berth.part].is_in(berth.mooring)
    and not is_due_by(
      forecast.of(harbor.parts[berth.part], terms.limit, terms.deadline).outlook,
      terms.deadline,
    )
}

// The part is still in its place, and none of the measurements that it's judged by is too old.
spec fn can_be_turned(harbor: Harbor, berth: Berth, terms: Terms) -> Bool {
  opaque
  berth.part < harbor.parts.size
    and harbor.parts[berth.part].is_in(berth.mooring)
    and wear.is_all_recent(harbor.parts[berth.part], terms.deadline)
}

// **No spare is fitted twice,** whether whole or cut.
spec fn takes_no_spare_twice(steps: [Step]) -> Bool {
  every later in 0..steps.size {
    every earlier in 0..later {
      if steps[later].remedy.spare() is some(id) { steps[earlier].remedy.spare() != id }
    }
  }
}

fn remedy_for(harbor: Harbor, berth: Berth, edit shelf: Shelf, terms: Terms) -> Remedy {
  claim (result is :keep) == can_stay(harbor, berth, terms)
  claim if result is :turn { can_be_turned(harbor, berth, terms) }
  claim if result is :fit(id) {
    (old shelf).has(berth.entry.shape(), id) and not shelf.has(berth.entry.shape(), id)
  }

  claim every shape: Shape {
    every id: Int {
      if shelf.has(shape, id) { (old shelf).has(shape, id) }
    }
  }

  part = harbor.parts[berth.part]
  if part.is_in(berth.mooring) {
    if forecast.will_last(part, terms.limit, terms.deadline) { return :keep }
    if is_worth_turning(part, terms) { return :turn }
  }

  spare = shelf.take_for(berth.entry.shape(), wear.fastest_rate(part), terms) else return :order
  :fit(spare)
}

// This tries the turn on a copy, so that it's judged just as the next work list will judge it.
fn is_worth_turning(part: Part, terms: Terms) -> Bool {
  claim if result { wear.is_all_recent(part, terms.deadline) }

  if part.kind() is not :chain { return false }
  if wear.of(part).any(spot => spot.is_out_of_date(terms.deadline)) { return false }

  turned = part.relisted(terms.date, Entry { ..part.last().entry.unmarked(), is_reversed: true })
  wear.of(turned).all(spot => spot.trade is not none)
    and forecast.will_last(turned, terms.limit, terms.deadline)
}

// Returns a step for each place in the moorings, in order, before any spare is cut.
fn steps_for(
  harbor: Harbor,
  moorings: [Standing],
  take ashore: List<Spare>,
  terms: Terms,
) -> List<Step> {
  proved require are_distinct(ashore)
  proved require every spare in ashore { spare.is_from(harbor, terms.date) }
  claim every mooring in moorings {
    every id, part in harbor.parts {
      if part.is_in(mooring.name) {
        any step in result { step.berth.part == id and step.berth.mooring == mooring.name }
      }
    }
  }

  // A place gets a remedy exactly if its part won't last or has been lent.
  claim every step in result {
    (step.remedy is :keep) == can_stay(harbor, step.berth, terms)
  }

  // **No chain is turned on old measurements.**
  claim every step in result {
    if step.remedy is :turn { can_be_turned(harbor, step.berth, terms) }
  }

  // **No part is taken that's in the water or reported left off,** or that doesn't fit its place.
  claim every step in result {
    if step.remedy is :fit(id) {
      is_spare_of_shape(harbor, id, terms.date, step.berth.entry.shape())
    }
  }

  claim every step in result { step.remedy is not :cut(_, _) }
  claim takes_no_spare_twice(result)

  var shelf = Shelf(ashore, terms), steps = List<Step>()
  for berth in moorings.flat_map(mooring => harbor.berths(mooring.name)) {
    invariant every step in steps {
      if step.remedy is :fit(id) {
        is_spare_of_shape(harbor, id, terms.date, step.berth.entry.shape())
          and not shelf.has(step.berth.entry.shape(), id)
      }
    }

    steps.push(Step { berth, remedy: remedy_for(harbor, berth, edit shelf, terms) })
  }

  steps
}

// Cuts what it can of the order from longer spares that the steps have left.
fn with_cuts(harbor: Harbor, steps: [Step], stock: Stock, terms: Terms) -> List<Step> {
  proved require stock.is_from(harbor, terms.date)
  proved require every step in steps { step.remedy is not :cut(_, _) }
  proved require takes_no_spare_twice(steps)
  claim takes_no_spare_twice(result)

  // **A cut only ever takes the place of an order.**
  claim result.size == steps.size and every at, step in steps {
    result[at].berth == step.berth
      and (result[at].remedy == step.remedy
        or (step.remedy is :order and result[at].remedy is :cut(_, _)))
  }

  // **What's cut is a spare, fits its place and keeps no spot that has measured at its limit.**
  claim every step in result {
    if step.remedy is :cut(id, cut) {
      is_spare(harbor, id, terms.date)
        and leaves_shape(harbor.parts[id], cut, step.berth.entry.shape())
        and not keeps_worn_spot(harbor.parts[id], cut, terms.limit)
    }
  }

  var planned = copy steps, taken = Set.of(steps.filter_map(step => step.remedy.spare()))
  for at, step in steps {
    invariant every other in planned {
      if other.remedy.spare() is some(id) { taken.has(id) }
    }

    if step.remedy is not :order { continue }
    old_rate = wear.fastest_rate(harbor.parts[step.berth.part])
    offer = stock.best_for(step.berth.entry.shape(), old_rate, taken, terms) else continue
    proof cuts.offer_is_sound(harbor, stock, offer, step.berth.entry.shape(), terms)
    taken.add(offer.spare)
    planned[at].remedy = :cut(offer.spare, offer.cut)
  }

  planned
}

// Returns the lifted parts that are expected to go back, but wouldn't last if they did.
fn lifted_to_replace(harbor: Harbor, terms: Terms) -> List<PartId> {
  spares.lately_lifted(harbor, terms.date).filter(id => {
    fitted = spares.as_fitted(harbor.parts[id], terms.date)
    not forecast.will_last(fitted, terms.limit, terms.deadline)
  })
}

pub fn report(harbor: Harbor, terms: Terms) -> Text {
  if harbor.last_line() is some((mooring, inspected)) and terms.date <= inspected {
    fail TooEarly { mooring, inspected }
  }

  if terms.date > terms.deadline { fail TooLate { deadline: terms.deadline } }

  moorings = worklist.winter_moorings(harbor, terms.limit, terms.deadline)
  ashore = spares.find(harbor, terms)
  stock = Stock(ashore)
  steps = with_cuts(harbor, steps_for(harbor, moorings, ashore, terms), stock, terms)
  var entries = Map<Text, List<Entry>>()
  for step in steps {
    entries.get_or_insert(step.berth.mooring, []).push(entry_for(harbor, step))
  }

  var text = ""
  for mooring in moorings {
    line = entries.get(mooring.name) else panic("a mooring on the work list hasn't been lifted")
    text.add(sheet.lines_for(mooring, terms.date, line))
  }

  var order = steps.filter(step => step.remedy is :order).map(step => step.berth.entry.shape())
  for id in lifted_to_replace(harbor, terms) {
    last = harbor.parts[id].last()
    text.add("# {last.mooring} is lifted: replace {last.entry.label}\n")
    order.push(last.entry.shape())
  }

  text + order_for(order)
}

fn entry_for(harbor: Harbor, step: Step) -> Entry {
  entry = step.berth.entry.unmarked()
  match step.remedy {
    :keep => entry
    :turn => Entry { ..entry, is_reversed: true }
    :fit(spare) => Entry { ..entry, origin: :borrowed(harbor.parts[spare].last().source()) }
    :cut(spare, cut) => Entry {
      ..entry,
      origin: :borrowed(harbor.parts[spare].last().source()),
      cut,
    }
    :order => Entry { ..entry, origin: :new }
  }
}

fn order_for(shapes: [Shape]) -> Text {
  var counts = Map<Shape, Int>()
  for shape in shapes { counts.increment(shape) }

  if counts.is_empty() { return "# nothing to order\n" }
  order =
    counts.entry_list().sorted_by(item => (Int(item.key.kind), item.key.size, item.key.length))
  order.map(item => "# order {item.key}: {item.value}\n").join("")
}
