// Tries plans on drawn inputs, most of which are the model crew's harbors.
import time { Date }
import ./crew { Chore, Trims, Yard }
import ./harbor { Harbor }
import ./helpers { day, days_after, harbor_of }
import ./plain_plan { from_mark }
import ./plan { plan_for, winter_rows }
import ./terms { Terms }
import ./wear

type Removal = for_new | for_used | for_borrowed | for_another_label | for_nothing
type Excess = Int where 0 <= it <= 3
type UnmeasuredDays = Int where 181 <= it <= 380

// X's part is sound when it's last measured, but is worn out when the crew next looks at it. That
// day's line has no place to say so. A needs one just like it, or one that can be cut from it.
test "a part that was taken off over 180 days after it was last measured isn't fitted again" (
  is_chain: Bool,
  excess: Excess,
  removal: Removal,
  wait: UnmeasuredDays,
  is_listed_between: Bool,
  is_lifted_later: Bool,
) {
  (label, at) = if is_chain { ("C1", "@4") } else { ("S1", "") }
  needed: Text = if is_chain { "20x8" } else { "20" }
  size: Text = if is_chain { "20x{8 + excess}" } else { "20" }
  found = days_after(day("2025-10-01"), wait)
  successor: Text = match removal {
    :for_new => "; {label} {size} new"
    :for_used => "; {label} {size} used"
    :for_borrowed => "; {label} {size} from:Y/{label}"
    :for_another_label => "; {label}0 {size} new"
    :for_nothing => ""
  }

  printed = plan_for("""
    2026-10-01 A: {label} {needed} used 16{at}
    2023-10-01 Y: {label} {size} new
    2023-10-01 X: S2 30 new; {label} {size} new
    2025-10-01 X: S2 30; {label} {size} 19.8{at}
    {if is_listed_between { "2026-03-01 X: S2 30; {label} {size}" } else { "" }}
    {found} X: S2 30{successor}
    2026-11-01 X: {if is_lifted_later { "lifted" } else { "S2 30" }}
    """)
  expect printed.contains("A: {label} {needed} new\n") and not printed.contains("from:")
}

// The rest of this file tries plans on the model crew's harbor.

// A harbor that's inspected all over before each day's chores, so that it has spares worth fitting.
fn busy_yard(days: [List<Chore>], seed: u32) -> Yard {
  round: List<Chore> = [:inspect(0), :inspect(1), :inspect(2)]
  crew.yard_after(days.flat_map(chores => [round, round, chores]), seed, skip_chance: 0.2)
}

// The crew's random chores seldom leave a long chain ashore while a shorter one wears out.
fn yard_with_long_spares(ashore: Trims, in_water: Trims, seed: u32) -> Yard {
  crew.yard_after(crew.shortening_days(ashore, in_water), seed, skip_chance: 0.2)
}

fn harbor_with(yard: Yard, lines: Str) -> Harbor { harbor_of(yard.log.join("\n") + "\n" + lines) }

// Limits and dates that call for anything from no work to replacing every part.
fn terms_to_try(yard: Yard) -> List<Terms> {
  var all = List<Terms>()
  for limit in [75, 80, 85, 88, 91, 94] {
    for (wait, span) in [(1, 0), (30, 400), (366, 500)] {
      date = days_after(yard.today, wait)
      deadline = days_after(date, span)
      all.push(Terms { date, limit, deadline })
    }
  }

  all
}

// The work is for "now" if any metal that's left has measured at its limit, and a chain of the
// wrong size or length is refused.
fn expect_no_work_left(yard: Yard) {
  harbor = yard.harbor()
  for terms in terms_to_try(yard) {
    after = harbor_with(yard, plan.report(harbor, terms))
    expect winter_rows(after, terms).is_empty()
    expect after.moorings().size == harbor.moorings().size
  }
}

test "with a plan's lines added, the logs are accepted and no work is left for this winter" (
  days: List<List<Chore>>,
  seed: u32,
) {
  expect_no_work_left(busy_yard(days, seed))
}

test "with cut spares fitted, the logs are accepted and no work is left for this winter" (
  ashore: Trims,
  in_water: Trims,
  seed: u32,
) {
  expect_no_work_left(yard_with_long_spares(ashore, in_water, seed))
}

// Returns the lines that lay the moorings again that were lifted in the last year. They get their
// own parts back, but for those that the plan says to replace.
fn relaying_lines(yard: Yard, printed: Str, date: Date) -> Text {
  var lines = ""
  for number in 0..3 {
    var entries = List<Text>()
    for (label, piece, landed) in yard.lifted_pieces(number) {
      if time.days_between(landed, date) > 365 { continue }
      is_replaced = printed.contains("# B{number} is lifted: replace {label}\n")
      mark: Text = if is_replaced { "new" } else { from_mark(piece) }
      length: Text = if piece.is_chain { "x{piece.links.size - 1}" } else { "" }
      entries.push("{label} {piece.size / 10}{length} {mark}")
    }

    if not entries.is_empty() { lines += "{date} B{number}: {entries.join("; ")}\n" }
  }

  lines
}

test "a plan orders all that it takes to lay the lifted moorings again, with no work left" (
  days: List<List<Chore>>,
  seed: u32,
) {
  yard = busy_yard(days + [[:lift(0)]], seed)
  harbor = yard.harbor()
  for terms in terms_to_try(yard) {
    printed = plan.report(harbor, terms)
    work = printed + relaying_lines(yard, printed, terms.date)
    expect winter_rows(harbor_with(yard, work), terms).is_empty()

    orders = printed.lines().filter(line => line.starts_with("# order "))
    ordered = orders.sum(line => line.words().last()?.to_int() else panic("an order has a count"))
    expect ordered == work.count(" new")
  }
}

test "a plan only takes metal that's really ashore and wasn't left off, and each piece once" (
  days: List<List<Chore>>,
  seed: u32,
) {
  yard = busy_yard(days, seed)
  harbor = yard.harbor()
  for terms in terms_to_try(yard) {
    var ashore = yard.spares.filter(id => not yard.is_left_off(id))
    for word in plan.report(harbor, terms).words() {
      if not word.starts_with("from:") { continue }
      at = ashore.find_where(id => from_mark(yard.pieces[id]) == word.trim_suffix(";"))
      _ = ashore.remove(at else panic("{word} isn't free to take"))
    }
  }
}

// Some links go unmeasured for years in this harbor. Whatever the plan does with old metal, whether
// it turns it, fits it or cuts it, the crew has to have seen that metal lately.
test "a plan never rehangs metal on the strength of an old measurement" (
  days: List<List<Chore>>,
  seed: u32,
) {
  round: List<Chore> = [:inspect(0), :inspect(1), :inspect(2)]
  yard = crew.yard_after(List.filled(8, round) + days, seed)
  harbor = yard.harbor()
  for terms in terms_to_try(yard) {
    for part in harbor_with(yard, plan.report(harbor, terms)).parts {
      [.., _, last] = part.visits else continue
      if last.date != terms.date or not (last.has_moved or last.entry.is_reversed) { continue }
      for spot in wear.of(part) {
        expect time.days_between(spot.latest.date, terms.deadline) <= 1095
      }
    }
  }
}

fn expect_plain_plans(yard: Yard) {
  harbor = yard.harbor()
  for terms in terms_to_try(yard) {
    expect plan.report(harbor, terms) == plain_plan.report(yard, winter_rows(harbor, terms), terms)
  }
}

test "the printed plan is that of a plain model" (days: List<List<Chore>>, seed: u32) {
  expect_plain_plans(busy_yard(days, seed))
}

test "a plan cuts spares as the plain model does" (ashore: Trims, in_water: Trims, seed: u32) {
  expect_plain_plans(yard_with_long_spares(ashore, in_water, seed))
}
