// The winter work list: for each mooring, the part that's expected to reach its limit first.
import time { Date }
import unicode
import ./forecast { Forecast, Percent, has_reached_limit, is_as_urgent, is_due_by }
import ./harbor { Harbor, LeftOff, PartId, Standing }
import ./inspection { describe_length, kind_of }
import ./wear

// Winter work runs from November to March.
const first_winter_month = 11
const last_winter_month = 3

// A lifted mooring's worn parts are named until the deadline is more than this after the lift.
const max_days_lifted = 730

pub table Action | title: Str {
  now            | "now"
  this_winter    | "this winter"
  measure        | "measure"
  later          | "later"
}

// `first` is none if all of the mooring's parts have been borrowed.
pub data Job { mooring: Text, action: Action, first: Forecast?, notes: List<Text> }

// Whatever is left in the water this winter, or the coming one, has to last until the next begins.
pub fn default_deadline(today: Date) -> Date {
  year = if today.month <= last_winter_month { today.year } else { today.year + 1 }
  Date.of(year, first_winter_month, 1) else panic("the clock is past the end of the calendar")
}

fn action_for(forecasts: [Forecast], mooring: Standing, deadline: Date) -> Action {
  claim (result is :now)
    == (mooring.loans.size > 0 or any part in forecasts { part.outlook is :worn_out })

  // **Nothing that's due is put off,** and nor is a part that nobody can vouch for.
  claim (result is :now | :this_winter)
    == (mooring.loans.size > 0 or any part in forecasts { is_due_by(part.outlook, deadline) })
  claim (result is :later)
    == (result is not :now | :this_winter
      and mooring.left_off.is_empty()
      and every part in forecasts { part.outlook is not :unknown and part.to_measure.is_empty() })

  if not mooring.loans.is_empty() or forecasts.any(part => part.outlook is :worn_out) {
    return :now
  }

  if forecasts.any(part => not part.outlook.outlasts(deadline)) { return :this_winter }
  if forecasts.any(part => part.outlook is :unknown or not part.to_measure.is_empty()) {
    return :measure
  }

  if mooring.left_off.is_empty() { :later } else { :measure }
}

// The job takes account of a part that's in its mooring.
spec fn covers(job: Job, part: Forecast, deadline: Date) -> Bool {
  outlook = part.outlook
  job.first is some(first)
    and is_as_urgent(first.outlook, outlook)
    and (job.action is :now or outlook is not :worn_out)
    and (job.action is :now | :this_winter or not is_due_by(outlook, deadline))
    and (job.action is not :later or (outlook is not :unknown and part.to_measure.is_empty()))
}

spec fn cannot_wait(harbor: Harbor, mooring: Str, limit: Percent) -> Bool {
  harbor.has_lent(mooring)
    or any part in harbor.parts { part.is_in(mooring) and has_reached_limit(part, limit) }
}

// Nothing is missing from the mooring, and measurements vouch that all of its parts will last.
spec fn can_be_left(harbor: Harbor, mooring: Str, limit: Percent, deadline: Date) -> Bool {
  not harbor.has_lent(mooring)
    and every part: LeftOff { not harbor.has_left_off(mooring, part) }
    and every part in harbor.parts {
      if part.is_in(mooring) {
        outlook = forecast.of(part, limit, deadline).outlook
        outlook is not :unknown
          and not is_due_by(outlook, deadline)
          and wear.is_all_vouched_for(part, deadline)
      }
    }
}

spec fn warns_of_left_off(harbor: Harbor, job: Job) -> Bool {
  every part: LeftOff {
    if harbor.has_left_off(job.mooring, part) {
      job.action is not :later and job.notes.has(part.message())
    }
  }
}

fn job_for(harbor: Harbor, mooring: Standing, limit: Percent, deadline: Date) -> Job {
  proved require harbor.agrees_with(mooring)
  claim result.mooring == mooring.name
  claim every part in harbor.parts {
    if part.is_in(mooring.name) { covers(result, forecast.of(part, limit, deadline), deadline) }
  }

  claim if result.first is some(first) {
    any part in harbor.parts {
      part.is_in(mooring.name) and forecast.of(part, limit, deadline) == first
    }
  }

  claim (result.action is :now) == cannot_wait(harbor, mooring.name, limit)
  claim (result.action is :later) == can_be_left(harbor, mooring.name, limit, deadline)
  claim warns_of_left_off(harbor, result)

  forecasts = mooring.fitted.map(id => forecast.of(harbor.parts[id], limit, deadline))
  first = forecast.soonest(forecasts)

  // One visit should deal with everything, so the notes name the other parts that need it.
  var notes = mooring.warnings()
  for other in forecasts {
    if other.label == first?.label { continue }
    match other.outlook {
      :worn_out => notes.push("{other.label} is at its limit too")
      :due(date) => if not other.outlook.outlasts(deadline) {
        notes.push("{other.label} is due {date}")
      }
      :unknown => notes.push("{other.label} has no rate yet")
      :steady => {}
    }
  }

  for part in forecasts {
    if part.to_measure.is_empty() { continue }
    heights = part.to_measure.map(height => describe_length(height))
    notes.push(match kind_of(part.label) {
      :chain => "measure {part.label} again at {heights.join(", ")}"
      :shackle => "measure {part.label} again"
    })
  }

  Job { mooring: mooring.name, action: action_for(forecasts, mooring, deadline), first, notes }
}

// Returns a job for each mooring that hasn't been lifted, the most urgent first.
pub fn jobs_for(harbor: Harbor, limit: Percent, deadline: Date) -> List<Job> {
  // **No part in the water is left off the list.**
  claim every part in harbor.parts {
    if part.last().until is none {
      any job in result {
        part.is_in(job.mooring) and covers(job, forecast.of(part, limit, deadline), deadline)
      }
    }
  }

  // **A part that has measured at its limit is never left for another winter.**
  claim every part in harbor.parts {
    if part.last().until is none and has_reached_limit(part, limit) {
      any job in result { part.is_in(job.mooring) and job.action is :now }
    }
  }

  // Nor is a mooring that's missing a part.
  claim every name: Text {
    if harbor.has_lent(name) {
      any job in result { job.mooring == name and job.action is :now }
    }
  }

  // Each job names its mooring's most urgent part, and is only for now if something calls for that.
  claim every job in result {
    if job.first is some(first) {
      any part in harbor.parts {
        part.is_in(job.mooring) and forecast.of(part, limit, deadline) == first
      }
    }
  }

  claim every job in result {
    every part in harbor.parts {
      if part.is_in(job.mooring) { covers(job, forecast.of(part, limit, deadline), deadline) }
    }
  }

  claim every job in result {
    (job.action is :now) == cannot_wait(harbor, job.mooring, limit)
  }

  // **The work is for later only if the measurements vouch for that,** and always if they do.
  claim every job in result {
    (job.action is :later) == can_be_left(harbor, job.mooring, limit, deadline)
  }

  // **A part that was left off is named,** and its mooring isn't left for later.
  claim every job in result { warns_of_left_off(harbor, job) }

  var jobs = harbor.moorings().map(mooring => job_for(harbor, mooring, limit, deadline))

  // A mooring that has no parts left comes before any that has.
  jobs.sort_by(job => (Int(job.action), job.first?.urgency() else (-1, 0, 0)))
  jobs
}

// Returns the moorings whose work is for now or this winter, the most urgent first.
pub fn winter_moorings(harbor: Harbor, limit: Percent, deadline: Date) -> List<Standing> {
  claim every part in harbor.parts {
    if part.last().until is none
        and is_due_by(forecast.of(part, limit, deadline).outlook, deadline) {
      any mooring in result { part.is_in(mooring.name) }
    }
  }

  jobs = jobs_for(harbor, limit, deadline).filter(job => job.action is :now | :this_winter)
  jobs.map(job => harbor.standing(job.mooring))
}

// Returns the lifted parts that are at their limits, and came ashore recently enough to name.
fn worn_while_lifted(harbor: Harbor, limit: Percent, deadline: Date) -> List<PartId> {
  claim every id: PartId {
    result.has(id)
      == (harbor.is_lifted_part(id, deadline, 730) and has_reached_limit(harbor.parts[id], limit))
  }

  lifted = harbor.lifted_parts(deadline, max_days_lifted)
  lifted.filter(id => forecast.is_at_limit(harbor.parts[id], limit))
}

pub fn report(harbor: Harbor, limit: Percent, deadline: Date) -> Text {
  var rows: List<List<Text>> = [
    ["mooring", "work", "part", "size", "mm", "measured", "mm/year", "reaches limit", "notes"],
  ]
  for job in jobs_for(harbor, limit, deadline) { rows.push(row(job)) }

  warnings = worn_while_lifted(harbor, limit, deadline).map(id => {
    last = harbor.parts[id].last()
    "{last.mooring} is lifted: {last.entry.label} is at its limit\n"
  })

  "Work list for a limit of {limit}% of size, to last until {deadline}\n\n"
    + unicode.format_table(rows, [:left, :left, :left, :right, :right, :left, :right])
    + if warnings.is_empty() { "" } else { "\n" + warnings.join("") }
}

fn row(job: Job) -> List<Text> {
  notes = job.notes.join("; ")
  first = job.first else return [job.mooring, job.action.title, "-", "-", "-", "-", "-", "-", notes]

  part = if kind_of(first.label) is :chain and first.wear is some(spot) {
    "{first.label} at {describe_length(spot.height)}"
  } else {
    first.label
  }

  outlook: Text = match first.outlook {
    :worn_out => "already"
    :due(date) => "{date}"
    :unknown => "unknown"
    :steady => "not wearing"
  }

  [
    job.mooring,
    job.action.title,
    part,
    "{first.size}",
    first.wear.map(spot => "{spot.latest.thickness}") else "-",
    first.wear.map(spot => "{spot.latest.date}") else "-",
    first.wear?.rate.map(rate => rate.per_year().to_fixed(2)) else "-",
    outlook,
    notes,
  ]
}
