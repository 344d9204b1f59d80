import ./crew { Hang, Job, Piece, Yard }
import ./logbook
import ./plain

fn day(text: Str) -> Date { Date.parse(text) else panic("that's a date") }

fn harbor_of(text: Str) -> Harbor { logbook.follow(logbook.lines_of("log", text)) }

fn plan_for(log: Str, date: Str = "2026-12-01", limit: Percent = 80) -> Text {
  report(harbor_of(log), Terms { date: day(date), limit, deadline: day("2027-11-01") })
}

test "a mooring that only needs measuring isn't in the plan" {
  log = """
    2023-10-01 A: S1 20 new; S2 20 new
    2026-10-01 A: S1 20 16
    2026-10-01 B: S1 20 used 18
    """
  expect plan_for(log, limit: 70) == "# nothing to order\n"
  expect plan_for("") == "# nothing to order\n"
}

test "a part that's due on the deadline is replaced, and one with no rate stays" {
  plan = plan_for("""
    2025-11-01 A: S1 20 new; S2 20 used 16.1
    2026-11-01 A: S1 20 18; S2 20
    2025-11-02 B: S1 20 new
    2026-11-02 B: S1 20 18
    """)
  expect plan == "2026-12-01 A: S1 20 new; S2 20\n# order shackle 20: 1\n"
}

test "a lent part's place is filled as the lender's last line had it" {
  plan = plan_for("""
    2025-10-01 A: S1 20 new; C1 20x8 new; S2 20 new; S3 20 new
    2026-10-01 A: S1 20; C1 20x8; S2 20
    2026-10-01 B: S1 25 new
    2026-10-02 C: C2 20x6 from:A/C1 cut:2/0; S4 25 from:B/S1
    """)
  expect plan == """
    # B: S1 went to C/S4 on 2026-10-02
    2026-12-01 B: S1 25 new
    # A: C1 went to C/C2 on 2026-10-02
    # A: S3 was left off on 2026-10-01
    2026-12-01 A: S1 20; C1 20x8 new; S2 20
    # order chain 20x8: 1
    # order shackle 25: 1

    """
}

test "the order has chains first, by rising size and then length" {
  entries = ["S1 100", "S2 9.5", "C1 20x10", "C2 20x8", "C3 12.7x30.25", "C4 20.0x8.00"]
  worn = entries.map(entry => "{entry} used 1" + if entry.starts_with("C") { "@0" } else { "" })
  expect plan_for("2026-10-01 A: {worn.join("; ")}").lines()[1..] == [
    "# order chain 12.7x30.25: 1",
    "# order chain 20x8: 2",
    "# order chain 20x10: 1",
    "# order shackle 9.5: 1",
    "# order shackle 100: 1",
  ]
}

// Returns the mark that the plan gives a chain that was new in 2023, and then had these readings.
fn mark_for_chain(readings: Str, date: Str = "2026-12-01") -> Text {
  plan = plan_for("2023-10-01 A: C1 20x8 new\n2026-10-01 A: C1 20x8 {readings}", date)
  plan.lines()[0].trim_prefix("{date} A: C1 20x8 ")
}

test "a chain is turned if its worn end would then last in quiet water" {
  expect mark_for_chain("16.7@0 19.7@8") == "rev"
  expect mark_for_chain("19.7@2 19.1@4 16.7@6") == "rev"
}

test "a chain isn't turned if it's at its limit, or some spot would still be due" {
  expect mark_for_chain(each("16@0 20@8", "16.7@0 17@8", "19@0 16.7@4 19.7@8")) == "new"
}

test "a chain goes on wearing until the day of the turn" {
  expect mark_for_chain("16.7@0 19.7@8", "2027-05-05") == "rev"
  expect mark_for_chain("16.7@0 19.7@8", "2027-05-06") == "new"
}

test "a chain isn't turned unless every spot would trade rates" {
  expect mark_for_chain("16.7@0 19.9@2 19.7@8") == "new"

  (first, last) =
    ("2025-10-01 A: C1 20x8 used 17.8@0 19.8@8", "2026-10-01 A: C1 20x8 16.7@0 19.7@8")
  expect plan_for("{first}\n{last}").starts_with("2026-12-01 A: C1 20x8 rev\n")
  expect plan_for("{first}\n{last} 19.9@4").starts_with("2026-12-01 A: C1 20x8 new\n")
}

test "a chain that has been lent isn't turned" {
  plan = plan_for("""
    2023-10-01 A: C1 20x8 new
    2025-10-01 B: C1 20x8 from:A/C1 17.8@0 19.8@8
    2026-10-01 B: C1 20x8 16.7@0 19.7@8
    """)
  expect plan == """
    # A: C1 went to B/C1 on 2025-10-01
    2026-12-01 A: C1 20x8 new
    2026-12-01 B: C1 20x8 rev
    # order chain 20x8: 1

    """
}

test "each part gets the first remedy that serves" {
  plan = plan_for("""
    2023-10-01 A: C1 20x8 new; S1 25 new; S2 20 new
    2026-10-01 A: C1 20x8 16.7@0 19.1@4 19.7@8; S1 25 20; S2 20 19
    2023-10-01 B: C1 32x12 new; S1 25 new; S2 20 new; S3 20 new
    2026-10-01 B: C1 32x12 31@0; S1 25 24; S2 20 19.4
    2026-10-02 C: S1 25 from:B/S1 24
    2023-10-01 D: S1 25 new
    2025-10-01 D: S1 25 24.6
    2025-10-02 D: lifted
    2023-10-01 E: S1 20 new
    2026-10-01 E: S1 20 19.1
    """)
  expect plan == """
    2026-12-01 A: C1 20x8 rev; S1 25 from:D/S1@2025-10-01; S2 20
    # B: S1 went to C/S1 on 2026-10-02
    # B: S3 was left off on 2026-10-01
    2026-12-01 B: C1 32x12; S1 25 new; S2 20
    # order shackle 25: 1

    """
}

test "the thickest spare that would last is taken, and each only once" {
  plan = plan_for("""
    2025-10-01 A: S1 20 used 19
    2026-10-01 A: S1 20 16
    2023-10-01 B: S1 20 new; S2 20 new; S3 20 new; S4 20 new
    2026-10-01 B: S1 20 16.4; S2 20 16.4; S3 20 16.4; S4 20 16.4
    2023-10-01 X: S1 20 new; S2 20 new; S3 20 new; S4 20 new; S5 25 new
    2025-10-01 X: S1 20 18; S2 20 18.5; S3 20 18.5; S4 20 17.1; S5 25 24.9
    2025-10-02 X: lifted
    """)
  expect plan == """
    2026-12-01 A: S1 20 new
    2026-12-01 B: S1 20 from:X/S2@2025-10-01; S2 20 from:X/S3@2025-10-01; S3 20 from:X/S1@2025-10-01; S4 20 new
    # order shackle 20: 2

    """
}

test "a spare is vouched for, and was neither left off nor lifted within a year" {
  plan = plan_for("""
    2023-10-01 A: S1 20 new; S2 22 new; S3 25 new; S4 28 new; S5 32 new; S6 38 new
    2026-10-01 A: S1 20 16; S2 22 17.6; S3 25 20; S4 28 22.4; S5 32 25.6; S6 38 30.4
    2023-10-01 U: S1 20 new
    2025-10-01 U: S1 20 19.9
    2025-11-30 U: lifted
    2023-10-01 V: S1 22 new
    2025-10-01 V: S1 22 21.9
    2025-12-01 V: lifted
    2023-10-01 W: C1 20x8 new; S1 25 new
    2025-10-01 W: C1 20x8 19.8@0; S1 25 24.9
    2025-10-02 W: C1 20x8 19.8@0
    2023-10-01 X: S1 28 new
    2024-10-31 X: S1 28 27.9
    2024-11-02 X: lifted
    2023-10-01 Y: S1 32 new
    2025-10-01 Y: S1 32 31.9
    2026-10-01 Y: S1 32 new
    2025-10-01 Z: S1 38 used 37.9
    2025-10-02 Z: lifted
    """)
  expect plan == """
    2026-12-01 A: S1 20 from:U/S1@2025-10-01; S2 22 new; S3 25 new; S4 28 new; S5 32 from:Y/S1@2025-10-01; S6 38 new
    # order shackle 22: 1
    # order shackle 25: 1
    # order shackle 28: 1
    # order shackle 38: 1

    """
}

test "a spare chain has the same size and length, and turning comes first" {
  log = """
    2023-10-01 A: C1 20x8 new
    2026-10-01 A: C1 20x8 19@0 16.7@4 19.7@8
    2023-10-01 B: C1 20x8 new
    2026-10-01 B: C1 20x8 16.7@0 19.7@6
    2023-10-01 C: C1 20x10 new
    2026-10-01 C: C1 20x10 16.2@0 19.7@10
    2023-10-01 D: S1 9.5 new; C1 12.7x6.25 new
    2026-10-01 D: S1 9.5 7.6; C1 12.7x6.25 10.1@0 12.7@6.25
    2023-10-01 E: C1 20x8 new
    2026-10-01 E: C1 20x8 16.7@0 19.7@8
    2023-10-01 X: C1 20x8 new; C2 20x12 new
    2025-10-01 X: C1 20x8 19.5@0 19.9@8; C2 20x12 19.9@0
    2025-10-02 X: lifted
    """
  expect plan_for(log, "2027-01-05") == """
    2027-01-05 D: S1 9.5 new; C1 12.7x6.25 new
    2027-01-05 C: C1 20x10 new
    2027-01-05 A: C1 20x8 from:X/C1@2025-10-01
    2027-01-05 B: C1 20x8 new
    2027-01-05 E: C1 20x8 rev
    # order chain 12.7x6.25: 1
    # order chain 20x8: 1
    # order chain 20x10: 1
    # order shackle 9.5: 1

    """
}

// Returns the mark that the plan gives a shackle that's at its limit and has no rate.
fn mark_for_shackle(others: [Str]) -> Text {
  plan = plan_for(others.join("\n") + "\n2026-10-01 A: S1 20 used 16")
  line =
    plan.lines().first_where(line => line.starts_with("2026-12-01 A: ")) else panic("A is worn")
  line.trim_prefix("2026-12-01 A: S1 20 ")
}

test "a spare has to outlast the deadline, and only wears while it's in the water" {
  (fitted, measured) = ("2024-10-01 X: S1 20 new", "2025-10-01 X: S1 20 18")
  expect mark_for_shackle([fitted, measured, "2025-10-30 X: lifted"]) == "from:X/S1@2025-10-01"
  expect mark_for_shackle([fitted, measured, "2025-10-31 X: lifted"]) == "new"
}

test "a lifted mooring's parts are kept for it for a year, or until it's laid again" {
  used = "2023-10-01 X: S1 20 new\n2025-10-01 X: S1 20 19.9"
  (lifted, again) = ("2026-01-01 X: lifted", "2026-06-01 X: lifted")
  expect mark_for_shackle([used, lifted, each("", again)]) == "new"
  expect mark_for_shackle([used, lifted, "2026-03-01 X: S2 25 new", each("", again)])
    == "from:X/S1@2025-10-01"
  expect mark_for_shackle([used, "2025-11-30 X: lifted", again]) == "from:X/S1@2025-10-01"
  expect mark_for_shackle([used, "2026-01-01 X: S1 25 new", again]) == "from:X/S1@2025-10-01"
}

test "a part that's reported left off isn't a spare, even after another mooring has had it" {
  lent = """
    2023-10-01 X: S1 20 new; S2 25 new
    2024-10-01 Y: S1 20 from:X/S1 19.9
    2024-11-01 X: S2 25
    2025-10-01 Y: S1 20 19.8
    2025-10-02 Y: S1 25 new
    """
  expect mark_for_shackle([lent]) == "new"
  expect mark_for_shackle([lent, "2025-11-01 X: S2 25"]) == "from:Y/S1@2025-10-01"
}

test "a spare chain is judged by the metal that's left on it, but by the rate of all it had" {
  spare = """
    2023-10-01 X: C1 20x10 new
    2024-10-01 X: C1 20x10 {each("19@0", "15@0")}
    2024-10-02 X: C1 20x8 cut:2/0 19.9@8
    2025-10-01 X: C1 20x8 19.8@8
    2025-10-02 X: lifted
    2023-10-01 Y: C1 20x8 new
    2025-10-01 Y: C1 20x8 19.5@0
    2025-10-02 Y: lifted
    """
  source = if spare.contains("19@0") { "X" } else { "Y" }
  expect plan_for("{spare}\n2026-10-01 A: C1 20x8 used 16@0")
    == "2026-12-01 A: C1 20x8 from:{source}/C1@2025-10-01\n# nothing to order\n"
}

// The rest of this file tries plans on the model crew's harbor.

// A harbor that's inspected all over before each day's jobs, so that it has spares worth fitting.
fn busy_yard(days: [List<Job>], seed: u32) -> Yard {
  round: List<Job> = [:inspect(0), :inspect(1), :inspect(2)]
  crew.yard_after(days.flat_map(jobs => [round, round, jobs]), seed, skip_chance: 0.2)
}

// Limits and dates that call for anything from no work to replacing every part.
fn terms_to_try(yard: Yard) -> List<Terms> {
  var all = List<Terms>()
  for limit in [75, 80, 85, 88, 91, 94] {
    for (wait, span) in [(1, 0), (30, 400), (366, 500)] {
      date = yard.today.plus_days(wait) else panic("the calendar is long enough")
      deadline = date.plus_days(span) else panic("the calendar is long enough")
      all.push(Terms { date, limit, deadline })
    }
  }

  all
}

// Returns the moorings that the printed work list has for now or this winter.
fn winter_rows(harbor: Harbor, terms: Terms) -> List<Text> {
  rows = worklist.report(harbor, terms.limit, terms.deadline).lines()[3..]
  urgent = rows.filter(row => row.words().get(1) is some("now" | "this"))
  urgent.map(row => "{row.cut(' ').0}")
}

test "with a plan's lines added, the logs are accepted and no work is left for this winter" (
  days: List<List<Job>>,
  seed: u32,
) {
  yard = busy_yard(days, seed)
  harbor = yard.harbor()
  for terms in terms_to_try(yard) {
    after = harbor_of(yard.log.join("\n") + "\n" + report(harbor, terms))
    expect winter_rows(after, terms).is_empty()
    expect after.moorings().size == harbor.moorings().size
  }
}

test "a plan only takes metal that's really ashore and wasn't left off, and each piece once" (
  days: List<List<Job>>,
  seed: u32,
) {
  yard = busy_yard(days, seed)
  harbor = yard.harbor()
  for terms in terms_to_try(yard) {
    var ashore = yard.spares.filter(id => not yard.buoys.any(buoy => buoy.dropped.has(id)))
    for word in report(harbor, terms).words() {
      if not word.starts_with("from:") { continue }
      at = ashore.find_where(id => from_mark(yard.pieces[id]) == word.trim_suffix(";"))
      _ = ashore.remove(at else panic("{word} isn't free to take"))
    }
  }
}

fn from_mark(piece: Piece) -> Text {
  listed = piece.listed else panic("every piece has been listed")
  "from:{listed.place}@{listed.date}"
}

fn plain_lasts(yard: Yard, piece: Piece, terms: Terms) -> Bool {
  match plain.verdict(yard, piece, terms.limit).outlook {
    :worn_out => false
    :due(date) => date > terms.deadline
    :unknown | :steady => true
  }
}

fn plain_is_turned(yard: Yard, piece: Piece, terms: Terms) -> Bool {
  var turned = Piece { ..piece, links: piece.links.reversed() }
  wait = time.days_between(yard.today, terms.date)
  turned.hangs.push(Hang { days_in_water: piece.days_in_water + wait, is_only_turn: true })
  piece.is_chain
    and plain.spots(turned).all(spot => spot.old_pace is not none)
    and plain_lasts(yard, turned, terms)
}

fn plain_is_spare(yard: Yard, id: Int, terms: Terms) -> Bool {
  piece = yard.pieces[id]
  home = yard.buoys[piece.listed?.buoy else panic("every piece has been listed")]
  not plain.spots(piece).is_empty()
    and plain.to_measure(piece, terms.deadline).is_empty()
    and not yard.buoys.any(buoy => buoy.dropped.has(id))
    and not home.laid_up.any(((other, date)) => {
      other == id and time.days_between(date, terms.date) <= 365
    })
}

// Every spot is above the limit now, and isn't below it on the day after the deadline.
fn plain_can_replace(spare: Piece, old_piece: Piece, terms: Terms) -> Bool {
  paces = [spare, old_piece].filter_map(piece => plain.fastest_pace(piece))
  pace = plain.fastest(paces) else panic("a spare has been measured twice")
  end = spare.days_in_water + time.days_between(terms.date, terms.deadline) + 1
  plain.spots(spare).all(spot => {
    margin = spot.thickness * 100 - spot.size * terms.limit
    margin > 0 and margin * pace.days >= 100 * pace.loss * (end - spot.days_in_water)
  })
}

// Works out the plan from the crew's own records, for the moorings that the work list names.
fn plain_plan(yard: Yard, names: [Text], terms: Terms) -> Text {
  var text = "", order = List<(Bool, Int, Int, Text)>()
  var spares = yard.spares.filter(id => plain_is_spare(yard, id, terms))
  spares.sort_by(id => {
    piece = yard.pieces[id]
    thinnest = plain.spots(piece).map(spot => spot.thickness).min() else panic("it has a spot")
    (-thinnest, piece.first_entry else panic("every piece has been listed"))
  })

  for name in names {
    buoy = yard.buoys[name[1..].to_int() else panic("buoys are numbered")]
    for warning in buoy.loans.filter_map(loan => loan) + buoy.left_off {
      text += "# {name}: {warning}\n"
    }

    var entries = List<Text>()
    for position, listed in buoy.listed {
      (piece, length) = (yard.pieces[listed else continue], buoy.lengths[position])
      size: Text = "{piece.size / 10}" + if piece.is_chain { "x{length}" } else { "" }
      is_there = buoy.pieces[position] is not none
      best = spares.find_where(id => {
        spare = yard.pieces[id]
        (spare.is_chain, spare.size, spare.links.size - 1) == (piece.is_chain, piece.size, length)
          and plain_can_replace(spare, piece, terms)
      })

      mark: Text = if is_there and plain_lasts(yard, piece, terms) {
        ""
      } else if is_there and plain_is_turned(yard, piece, terms) {
        " rev"
      } else if best is some(at) {
        " {from_mark(yard.pieces[spares.remove(at)])}"
      } else {
        kind = if piece.is_chain { "chain" } else { "shackle" }
        order.push((not piece.is_chain, piece.size, length, "{kind} {size}"))
        " new"
      }

      entries.push("{crew.label_at(position)} {size}{mark}")
    }

    text += "{terms.date} {name}: {entries.join("; ")}\n"
  }

  order.sort()
  for same in order.chunks_by(item => item) { text += "# order {same[0].3}: {same.size}\n" }
  if order.is_empty() { text + "# nothing to order\n" } else { text }
}

test "the printed plan is that of a plain model" (days: List<List<Job>>, seed: u32) {
  yard = busy_yard(days, seed)
  harbor = yard.harbor()
  for terms in terms_to_try(yard) {
    expect report(harbor, terms) == plain_plan(yard, winter_rows(harbor, terms), terms)
  }
}
