// Worked examples of plans. Those of spares and cuts are in spares.tests and cuts.tests, and the
// tests on drawn inputs in plan_drawn.tests.
import ./forecast { Percent }
import ./helpers { day, harbor_of }

pub fn plan_for(log: Str, date: Str = "2026-12-01", limit: Percent = 80) -> Text {
  report(harbor_of(log), Terms { date: day(date), limit, deadline: day("2027-11-01") })
}

// Returns the moorings that the printed work list has for now or this winter.
pub fn winter_rows(harbor: Harbor, terms: Terms) -> List<Text> {
  rows = worklist.report(harbor, terms.limit, terms.deadline).lines()[3..]
  urgent = rows.filter(row => row.words().get(1) is some("now" | "this"))
  urgent.map(row => "{row.cut(' ').0}")
}

test "a mooring that only needs measuring isn't in the plan" {
  log = """
    2023-10-01 A: S1 20 new; S2 20 new
    2026-10-01 A: S1 20 16
    2026-10-01 B: S1 20 used 18
    """
  expect plan_for(log, limit: 70) == "# nothing to order\n"
  expect plan_for("") == "# nothing to order\n"
}

test "a part that's due on the deadline is replaced, and one with no rate stays" {
  plan = plan_for("""
    2025-11-01 A: S1 20 new; S2 20 used 16.1
    2026-11-01 A: S1 20 18; S2 20
    2025-11-02 B: S1 20 new
    2026-11-02 B: S1 20 18
    """)
  expect plan == "2026-12-01 A: S1 20 new; S2 20\n# order shackle 20: 1\n"
}

test "a lent part's place is filled as the lender's last line had it" {
  plan = plan_for("""
    2025-10-01 A: S1 20 new; C1 20x8 new; S2 20 new; S3 20 new
    2026-10-01 A: S1 20; C1 20x8; S2 20
    2026-10-01 B: S1 25 new
    2026-10-02 C: C2 20x6 from:A/C1 cut:2/0; S4 25 from:B/S1
    """)
  expect plan == """
    # B: S1 went to C/S4 on 2026-10-02
    2026-12-01 B: S1 25 new
    # A: C1 went to C/C2 on 2026-10-02
    # A: S3 was left off on 2026-10-01
    2026-12-01 A: S1 20; C1 20x8 new; S2 20
    # order chain 20x8: 1
    # order shackle 25: 1

    """
}

test "the order has chains first, by rising size and then length" {
  entries = ["S1 100", "S2 9.5", "C1 20x10", "C2 20x8", "C3 12.7x30.25", "C4 20.0x8.00"]
  worn = entries.map(entry => "{entry} used 1" + if entry.starts_with("C") { "@0" } else { "" })
  expect plan_for("2026-10-01 A: {worn.join("; ")}").lines()[1..] == [
    "# order chain 12.7x30.25: 1",
    "# order chain 20x8: 2",
    "# order chain 20x10: 1",
    "# order shackle 9.5: 1",
    "# order shackle 100: 1",
  ]
}

// Returns the mark that the plan gives a chain that was new in 2023, and then had these readings.
fn mark_for_chain(readings: Str, date: Str = "2026-12-01") -> Text {
  plan = plan_for("2023-10-01 A: C1 20x8 new\n2026-10-01 A: C1 20x8 {readings}", date)
  plan.lines()[0].trim_prefix("{date} A: C1 20x8 ")
}

test "a chain is turned if its worn end would then last in quiet water" {
  expect mark_for_chain("16.7@0 19.7@8") == "rev"
  expect mark_for_chain("19.7@2 19.1@4 16.7@6") == "rev"
}

test "a chain isn't turned if it's at its limit, or some spot would still be due" {
  expect mark_for_chain(each("16@0 20@8", "16.7@0 17@8", "19@0 16.7@4 19.7@8")) == "new"
}

test "a chain goes on wearing until the day of the turn" {
  expect mark_for_chain("16.7@0 19.7@8", "2027-05-05") == "rev"
  expect mark_for_chain("16.7@0 19.7@8", "2027-05-06") == "new"
}

test "a chain isn't turned unless every spot would trade rates" {
  expect mark_for_chain("16.7@0 19.9@2 19.7@8") == "new"

  (first, last) =
    ("2025-10-01 A: C1 20x8 used 17.8@0 19.8@8", "2026-10-01 A: C1 20x8 16.7@0 19.7@8")
  expect plan_for("{first}\n{last}").starts_with("2026-12-01 A: C1 20x8 rev\n")
  expect plan_for("{first}\n{last} 19.9@4").starts_with("2026-12-01 A: C1 20x8 new\n")
}

test "a chain isn't turned on a measurement from over 1,095 days before the deadline" {
  log = """
    2014-10-01 A: C1 20x8 new
    2015-10-01 A: C1 20x8 19.7@0 20@8
    2026-10-01 A: C1 20x8 16.2@0
    2020-10-01 B: C1 20x8 new
    2024-11-01 B: C1 20x8 17.6@0 19.8@8
    2026-10-01 B: C1 20x8 16.4@0
    2020-10-01 C: C1 20x8 new
    2024-10-31 C: C1 20x8 17.6@0 19.8@8
    2026-10-01 C: C1 20x8 16.4@0
    """
  expect plan_for(log, "2027-01-05") == """
    2027-01-05 A: C1 20x8 new
    2027-01-05 B: C1 20x8 rev
    2027-01-05 C: C1 20x8 new
    # order chain 20x8: 2

    """
}

test "an old measurement of metal that has been cut off doesn't stop a turn" {
  plan = plan_for("""
    2019-10-01 A: C1 20x10 new
    2020-10-01 A: C1 20x10 19.9@10
    2023-10-01 A: C1 20x8 cut:0/2 19@0 19.9@8
    2026-10-01 A: C1 20x8 16.7@0 19.7@8
    """)
  expect plan == "2026-12-01 A: C1 20x8 rev\n# nothing to order\n"
}

test "a chain that hangs above another is turned where it is, unless it has just moved" {
  fitted = "2023-10-01 A: C1 30x5 new; C2 20x8 new"
  expect plan_for("{fitted}\n2026-10-01 A: C1 30x5; C2 20x8 16.7@0 19.7@8")
    .starts_with("2026-12-01 A: C1 30x5; C2 20x8 rev\n")
  expect plan_for("{fitted}\n2026-10-01 A: C1 30x4 cut:1/0; C2 20x8 16.7@0 19.7@8")
    .starts_with("2026-12-01 A: C1 30x4; C2 20x8 new\n")
}

test "a chain that has been lent isn't turned" {
  plan = plan_for("""
    2023-10-01 A: C1 20x8 new
    2025-10-01 B: C1 20x8 from:A/C1 17.8@0 19.8@8
    2026-10-01 B: C1 20x8 16.7@0 19.7@8
    """)
  expect plan == """
    # A: C1 went to B/C1 on 2025-10-01
    2026-12-01 A: C1 20x8 new
    2026-12-01 B: C1 20x8 rev
    # order chain 20x8: 1

    """
}

test "each part gets the first remedy that serves" {
  plan = plan_for("""
    2023-10-01 A: C1 20x8 new; S1 25 new; S2 20 new
    2026-10-01 A: C1 20x8 16.7@0 19.1@4 19.7@8; S1 25 20; S2 20 19
    2023-10-01 B: C1 32x12 new; S1 25 new; S2 20 new; S3 20 new
    2026-10-01 B: C1 32x12 31@0; S1 25 24; S2 20 19.4
    2026-10-02 C: S1 25 from:B/S1 24
    2023-10-01 D: S1 25 new
    2025-10-01 D: S1 25 24.6
    2025-10-02 D: lifted
    2023-10-01 E: S1 20 new
    2026-10-01 E: S1 20 19.1
    """)
  expect plan == """
    2026-12-01 A: C1 20x8 rev; S1 25 from:D/S1@2025-10-01; S2 20
    # B: S1 went to C/S1 on 2026-10-02
    # B: S3 was left off on 2026-10-01
    2026-12-01 B: C1 32x12; S1 25 new; S2 20
    # order shackle 25: 1

    """
}

test "a part that's kept for a lifted mooring is ordered if it wouldn't last" {
  log = """
    2022-04-01 A: C1 20x8 new; S1 25 new; S2 20 new
    2026-10-01 A: C1 20x8 15@0 19@8; S1 25 18; S2 20 19.5
    2026-10-02 A: lifted
    2022-10-01 B: S1 25 new; S2 20 new
    2026-10-01 B: S1 25 20.4; S2 20 16
    2026-10-02 B: lifted
    2026-10-03 C: S1 20 from:B/S2@2026-10-01
    2021-10-01 D: S1 25 new
    2025-10-01 D: S1 25 20
    2025-11-01 D: lifted
    2021-10-01 E: S1 25 new
    2025-10-01 E: S1 25 20
    2025-10-31 E: lifted
    2026-10-01 E: lifted
    """
  expect plan_for(log, "2027-01-05") == """
    2027-01-05 C: S1 20 new
    # A is lifted: replace C1
    # A is lifted: replace S1
    # B is lifted: replace S1
    # order chain 20x8: 1
    # order shackle 20: 1
    # order shackle 25: 2

    """
}

test "a lifted mooring's part is ordered for 365 days, if it's due by the deadline once fitted" {
  log = "2024-10-01 X: S1 20 new\n2025-10-01 X: S1 20 18\n2025-12-01 X: lifted"
  ordered = "# X is lifted: replace S1\n# order shackle 20: 1\n"
  expect plan_for(log, "2026-12-01") == ordered
  expect plan_for(log, "2026-12-02") == "# nothing to order\n"

  later = log.replace("2025-12-01", "2026-06-01")
  expect plan_for(later, "2027-05-31") == ordered
  expect plan_for(later, "2027-05-31", limit: 75) == "# nothing to order\n"
  expect plan_for("2026-10-01 X: S1 20 used 16.1\n2026-10-02 X: lifted") == "# nothing to order\n"
}
