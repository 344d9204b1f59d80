// Wears real metal away at steady rates, logs it, and judges the work list by what's really left.
// These tests know nothing of how the program chooses its rates.
import time { Date }
import ./crew
import ./forecast { Percent }
import ./helpers { Loss, TenthsLost, day, days_after, harbor_of }
import ./worklist { Action, jobs_for }

type YearlyLoss = Int where 0 <= it <= 9
type Seasons = List<[Bool; 3]> where it.size <= 8  // which links were measured in each

// Each link comes with its own wear, and goes on at its own steady rate, so the truth is a straight
// line.
test "no metal that was measured wears out before the deadline, if the work is for later" (
  lost_before: [TenthsLost; 3],
  losses: [YearlyLoss; 3],
  seasons: Seasons,
) {
  if seasons.is_empty() { return }

  var lines = "", date = day("2000-10-01"), times_measured = [0, 0, 0]
  for year, is_measured in seasons {
    lines += "{date} A: C1 20x2" + if year == 0 { " used" } else { "" }
    for link in 0..3 {
      if not is_measured[link] { continue }
      lines += " {crew.millimeters(200 - lost_before[link] - losses[link] * year)}@{link}"
      times_measured[link] += 1
    }

    lines += "\n"
    date = days_after(date, 365)
  }

  is_later = jobs_for(harbor_of(lines), 80, date)[0].action == :later
  does_last = [0, 1, 2].all(link => {
    times_measured[link] == 0 or 200 - lost_before[link] - losses[link] * seasons.size > 160
  })

  if is_later { expect does_last }
  if does_last and times_measured.any(n => n > 1) and not times_measured.has(1) {
    expect is_later == [0, 1, 2].all(link => {
      times_measured[link] == 0 or seasons.last_items(3).any(is_measured => is_measured[link])
    })
  }
}

fn quarters_after(date: Date, quarters: Int) -> Date { days_after(date, 90 * quarters) }

// Returns the work for the log's one mooring, with a deadline at each of these numbers of quarters
// after the date. The limit is the lowest that the real metal would be below by that deadline.
// `left_after` gives the tenths of a millimeter that it has left, of 100 mm when new.
fn work_if_worn_out(
  lines: Str,
  date: Date,
  spans: [Int],
  left_after: fn(Int) -> List<Int>,
) -> List<Action> {
  harbor = harbor_of(lines)
  var work = List<Action>()
  for quarters in spans {
    thinnest = left_after(quarters).min() else continue
    limit = Percent.of(thinnest / 10 + 1) else continue
    work.push(jobs_for(harbor, limit, quarters_after(date, quarters))[0].action)
  }

  work
}

type Handling = left_alone | turned | cut | borrowed | wintered_ashore
type Quarters = Int where 1 <= it <= 3  // of 90 days each

// The losses are each link's tenths of a millimeter in a quarter, if the chain is rehung.
data Haul { after: Quarters, handling: Handling, losses: [Loss; 4], is_skipped: [Bool; 4] }
type Hauls = List<Haul> where it.size <= 8
data SteadyLink { tenths: Int, loss: Int, is_measured: Bool = false }

// Returns what's left of each measured link after so many more quarters.
fn measured_after(quarters: Int, links: [SteadyLink]) -> List<Int> {
  links.filter(link => link.is_measured).map(link => link.tenths - link.loss * quarters)
}

// Each link wears at one steady rate until the chain is rehung, and then at another.
test "no measured metal wears out in a mooring that's for later, however its chain was handled" (
  is_new: Bool,
  lost_before: [TenthsLost; 4],
  losses: [Loss; 4],
  hauls: Hauls,
) {
  var links = List.filled_by(4, at => SteadyLink {
    tenths: if is_new { 1000 } else { 1000 - lost_before[at] },
    loss: losses[at],
  })

  var date = day("2000-10-01"), buoy = 0
  var lines = "{date} B0: C1 100x3 {if is_new { "new" } else { "used" }}\n"
  for haul in hauls {
    source = "from:B{buoy}/C1@{date}"
    date = quarters_after(date, haul.after)
    for edit link in links { link.tenths -= link.loss * haul.after }

    var mark = ""
    match haul.handling {
      :left_alone => {}
      :turned => {
        links.reverse()
        mark = "rev"
      }
      :cut => if links.size > 2 {
        _ = links.remove(0)
        mark = "cut:1/0"
      }
      :borrowed | :wintered_ashore => {
        lines += "{date} B{buoy}: lifted\n"
        if haul.handling is :wintered_ashore { date = quarters_after(date, 2) }
        buoy += 1
        mark = source
      }
    }

    lines += "{date} B{buoy}: C1 100x{links.size - 1} {mark}"
    for height, edit link in links {
      if not mark.is_empty() { link.loss = haul.losses[height] }
      if haul.is_skipped[height] { continue }
      link.is_measured = true
      lines += " {crew.millimeters(link.tenths)}@{height}"
    }

    lines += "\n"
    work = work_if_worn_out(lines, date, [0, 1, 4, 12], quarters => measured_after(quarters, links))
    expect not work.has(:later)
  }
}

// The chain is watched for a year, is turned, and then wears at quite other rates. It's inspected
// each quarter, but may be measured at any of those inspections or none. Once a link has been
// measured half a year after the turn, the log shows how it really wears.
test "wear that has been measured since a turn is never left out of the winter's work" (
  losses_before: [Loss; 3],
  losses_after: [Loss; 3],
  wait: Quarters,
  seasons: Seasons,
) {
  var links = List.filled_by(3, at => SteadyLink {
    tenths: 1000 - losses_before[at] * 4,
    loss: losses_before[at],
  })

  laid = day("2000-10-01")
  var date = quarters_after(laid, 4)
  var lines = "{laid} A: C1 100x2 new\n{date} A: C1 100x2"
  for height, link in links { lines += " {crew.millimeters(link.tenths)}@{height}" }

  for edit link in links { link.tenths -= link.loss * wait }
  links.reverse()
  for height, edit link in links { link.loss = losses_after[height] }
  date = quarters_after(date, wait)

  for since_turn, is_measured in seasons {
    lines += "\n{date} A: C1 100x2" + if since_turn == 0 { " rev" } else { "" }
    for height, edit link in links {
      if not is_measured[height] { continue }
      link.is_measured = since_turn >= 2
      lines += " {crew.millimeters(link.tenths)}@{height}"
    }

    work = work_if_worn_out(lines, date, [0, 1, 4, 12], quarters => measured_after(quarters, links))
    expect work.all(action => action is :now | :this_winter)

    for edit link in links { link.tenths -= link.loss }
    date = quarters_after(date, 1)
  }
}

type Slot = Int where 0 <= it < 3  // counted from the seabed
data Purchase { is_chain: Bool, lost_before: TenthsLost }

type Rework =
  | nothing
  | swap(Slot, Slot)
  | take_out(Slot)
  | put_in(Slot, Purchase)
  | replace(Slot, Purchase)
  | turn(Slot)
  | cut(Slot, is_at_bottom: Bool)

// Each rework is followed by up to two more inspections, half a year apart.
type Revisits = Int where 0 <= it <= 2
type Reworks = List<(Rework, Revisits)> where it.size <= 6

// The links are a meter apart, and hold the tenths of a millimeter that are left.
data Metal { label: Text, links: List<Int>, mark: Text }

fn Purchase.metal(self, number: Int) -> Metal {
  Metal {
    label: if @is_chain { "C{number}" } else { "S{number}" },
    links: List.filled(if @is_chain { 3 } else { 1 }, 1000 - @lost_before),
    mark: "used",
  }
}

fn Rework.apply(self, edit mooring: List<Metal>, number: Int) {
  size = mooring.size
  match self {
    :nothing => {}
    :swap(one, other) => mooring.swap(one % size, other % size)
    :take_out(slot) => if size > 1 { _ = mooring.remove(slot % size) }
    :put_in(slot, purchase) => mooring.insert(slot % size, purchase.metal(number))
    :replace(slot, purchase) => mooring[slot % size] = purchase.metal(number)
    :turn(slot) => {
      edit metal = mooring[slot % size]
      if metal.links.size == 1 { return }
      metal.links.reverse()
      metal.mark = "rev"
    }
    :cut(slot, is_at_bottom) => {
      edit metal = mooring[slot % size]
      if metal.links.size <= 2 { return }
      _ = metal.links.remove(if is_at_bottom { 0 } else { metal.links.size - 1 })
      metal.mark = if is_at_bottom { "cut:1/0" } else { "cut:0/1" }
    }
  }
}

// Measures every link.
fn Metal.entry(self) -> Text {
  if @links.size == 1 { return "{@label} 100 {@mark} {crew.millimeters(@links[0])}" }
  readings = List.filled_by(@links.size, at => "{crew.millimeters(@links[at])}@{at}")
  "{@label} 100x{@links.size - 1} {@mark} {readings.join(" ")}"
}

// The losses are tenths of a millimeter in a quarter, by meters above the seabed.
fn worn_for(quarters: Int, take mooring: List<Metal>, losses: [Loss]) -> List<Metal> {
  var bottom = 0
  for edit metal in mooring {
    for at, edit tenths in metal.links { tenths -= losses[bottom + at] * quarters }
    bottom += metal.links.size - 1
  }

  mooring
}

// Here the wear belongs to the height, whichever metal hangs there.
test "no metal wears out in a mooring that's for later, however its parts changed places" (
  laid: [Purchase; 3],
  losses: [Loss; 19],
  reworks: Reworks,
) {
  var steps: List<Rework> = [:nothing, :nothing]
  for (rework, revisits) in reworks { steps += [rework] + List.filled(revisits, Rework.nothing) }

  var mooring = List.filled_by(3, at => laid[at].metal(at)), date = day("2000-10-01"), lines = ""
  for at, step in steps {
    step.apply(edit mooring, 3 + at)
    lines += "{date} A: {mooring.map(metal => metal.entry()).join("; ")}\n"
    for edit metal in mooring { metal.mark = "" }

    work = work_if_worn_out(lines, date, [1, 4, 12], quarters => {
      worn_for(quarters, mooring, losses).flat_map(metal => metal.links)
    })

    expect not work.has(:later)

    mooring = worn_for(2, mooring, losses)
    date = quarters_after(date, 2)
  }
}
