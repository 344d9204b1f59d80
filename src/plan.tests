// Worked examples of plans. The tests on drawn inputs are in plan_drawn.tests.
import ./forecast { Percent }
import ./helpers { day, harbor_of }

pub fn plan_for(log: Str, date: Str = "2026-12-01", limit: Percent = 80) -> Text {
  report(harbor_of(log), Terms { date: day(date), limit, deadline: day("2027-11-01") })
}

// Returns the moorings that the printed work list has for now or this winter.
pub fn winter_rows(harbor: Harbor, terms: Terms) -> List<Text> {
  rows = worklist.report(harbor, terms.limit, terms.deadline).lines()[3..]
  urgent = rows.filter(row => row.words().get(1) is some("now" | "this"))
  urgent.map(row => "{row.cut(' ').0}")
}

test "a mooring that only needs measuring isn't in the plan" {
  log = """
    2023-10-01 A: S1 20 new; S2 20 new
    2026-10-01 A: S1 20 16
    2026-10-01 B: S1 20 used 18
    """
  expect plan_for(log, limit: 70) == "# nothing to order\n"
  expect plan_for("") == "# nothing to order\n"
}

test "a part that's due on the deadline is replaced, and one with no rate stays" {
  plan = plan_for("""
    2025-11-01 A: S1 20 new; S2 20 used 16.1
    2026-11-01 A: S1 20 18; S2 20
    2025-11-02 B: S1 20 new
    2026-11-02 B: S1 20 18
    """)
  expect plan == "2026-12-01 A: S1 20 new; S2 20\n# order shackle 20: 1\n"
}

test "a lent part's place is filled as the lender's last line had it" {
  plan = plan_for("""
    2025-10-01 A: S1 20 new; C1 20x8 new; S2 20 new; S3 20 new
    2026-10-01 A: S1 20; C1 20x8; S2 20
    2026-10-01 B: S1 25 new
    2026-10-02 C: C2 20x6 from:A/C1 cut:2/0; S4 25 from:B/S1
    """)
  expect plan == """
    # B: S1 went to C/S4 on 2026-10-02
    2026-12-01 B: S1 25 new
    # A: C1 went to C/C2 on 2026-10-02
    # A: S3 was left off on 2026-10-01
    2026-12-01 A: S1 20; C1 20x8 new; S2 20
    # order chain 20x8: 1
    # order shackle 25: 1

    """
}

test "the order has chains first, by rising size and then length" {
  entries = ["S1 100", "S2 9.5", "C1 20x10", "C2 20x8", "C3 12.7x30.25", "C4 20.0x8.00"]
  worn = entries.map(entry => "{entry} used 1" + if entry.starts_with("C") { "@0" } else { "" })
  expect plan_for("2026-10-01 A: {worn.join("; ")}").lines()[1..] == [
    "# order chain 12.7x30.25: 1",
    "# order chain 20x8: 2",
    "# order chain 20x10: 1",
    "# order shackle 9.5: 1",
    "# order shackle 100: 1",
  ]
}

// Returns the mark that the plan gives a chain that was new in 2023, and then had these readings.
fn mark_for_chain(readings: Str, date: Str = "2026-12-01") -> Text {
  plan = plan_for("2023-10-01 A: C1 20x8 new\n2026-10-01 A: C1 20x8 {readings}", date)
  plan.lines()[0].trim_prefix("{date} A: C1 20x8 ")
}

test "a chain is turned if its worn end would then last in quiet water" {
  expect mark_for_chain("16.7@0 19.7@8") == "rev"
  expect mark_for_chain("19.7@2 19.1@4 16.7@6") == "rev"
}

test "a chain isn't turned if it's at its limit, or some spot would still be due" {
  expect mark_for_chain(each("16@0 20@8", "16.7@0 17@8", "19@0 16.7@4 19.7@8")) == "new"
}

test "a chain goes on wearing until the day of the turn" {
  expect mark_for_chain("16.7@0 19.7@8", "2027-05-05") == "rev"
  expect mark_for_chain("16.7@0 19.7@8", "2027-05-06") == "new"
}

test "a chain isn't turned unless every spot would trade rates" {
  expect mark_for_chain("16.7@0 19.9@2 19.7@8") == "new"

  (first, last) =
    ("2025-10-01 A: C1 20x8 used 17.8@0 19.8@8", "2026-10-01 A: C1 20x8 16.7@0 19.7@8")
  expect plan_for("{first}\n{last}").starts_with("2026-12-01 A: C1 20x8 rev\n")
  expect plan_for("{first}\n{last} 19.9@4").starts_with("2026-12-01 A: C1 20x8 new\n")
}

test "a chain isn't turned on a measurement from over 1,095 days before the deadline" {
  log = """
    2014-10-01 A: C1 20x8 new
    2015-10-01 A: C1 20x8 19.7@0 20@8
    2026-10-01 A: C1 20x8 16.2@0
    2020-10-01 B: C1 20x8 new
    2024-11-01 B: C1 20x8 17.6@0 19.8@8
    2026-10-01 B: C1 20x8 16.4@0
    2020-10-01 C: C1 20x8 new
    2024-10-31 C: C1 20x8 17.6@0 19.8@8
    2026-10-01 C: C1 20x8 16.4@0
    """
  expect plan_for(log, "2027-01-05") == """
    2027-01-05 A: C1 20x8 new
    2027-01-05 B: C1 20x8 rev
    2027-01-05 C: C1 20x8 new
    # order chain 20x8: 2

    """
}

test "an old measurement of metal that has been cut off doesn't stop a turn" {
  plan = plan_for("""
    2019-10-01 A: C1 20x10 new
    2020-10-01 A: C1 20x10 19.9@10
    2023-10-01 A: C1 20x8 cut:0/2 19@0 19.9@8
    2026-10-01 A: C1 20x8 16.7@0 19.7@8
    """)
  expect plan == "2026-12-01 A: C1 20x8 rev\n# nothing to order\n"
}

test "a chain that hangs above another is turned where it is, unless it has just moved" {
  fitted = "2023-10-01 A: C1 30x5 new; C2 20x8 new"
  expect plan_for("{fitted}\n2026-10-01 A: C1 30x5; C2 20x8 16.7@0 19.7@8")
    .starts_with("2026-12-01 A: C1 30x5; C2 20x8 rev\n")
  expect plan_for("{fitted}\n2026-10-01 A: C1 30x4 cut:1/0; C2 20x8 16.7@0 19.7@8")
    .starts_with("2026-12-01 A: C1 30x4; C2 20x8 new\n")
}

test "a chain that has been lent isn't turned" {
  plan = plan_for("""
    2023-10-01 A: C1 20x8 new
    2025-10-01 B: C1 20x8 from:A/C1 17.8@0 19.8@8
    2026-10-01 B: C1 20x8 16.7@0 19.7@8
    """)
  expect plan == """
    # A: C1 went to B/C1 on 2025-10-01
    2026-12-01 A: C1 20x8 new
    2026-12-01 B: C1 20x8 rev
    # order chain 20x8: 1

    """
}

test "each part gets the first remedy that serves" {
  plan = plan_for("""
    2023-10-01 A: C1 20x8 new; S1 25 new; S2 20 new
    2026-10-01 A: C1 20x8 16.7@0 19.1@4 19.7@8; S1 25 20; S2 20 19
    2023-10-01 B: C1 32x12 new; S1 25 new; S2 20 new; S3 20 new
    2026-10-01 B: C1 32x12 31@0; S1 25 24; S2 20 19.4
    2026-10-02 C: S1 25 from:B/S1 24
    2023-10-01 D: S1 25 new
    2025-10-01 D: S1 25 24.6
    2025-10-02 D: lifted
    2023-10-01 E: S1 20 new
    2026-10-01 E: S1 20 19.1
    """)
  expect plan == """
    2026-12-01 A: C1 20x8 rev; S1 25 from:D/S1@2025-10-01; S2 20
    # B: S1 went to C/S1 on 2026-10-02
    # B: S3 was left off on 2026-10-01
    2026-12-01 B: C1 32x12; S1 25 new; S2 20
    # order shackle 25: 1

    """
}

test "the thickest spare that would last is taken, and each only once" {
  plan = plan_for("""
    2025-10-01 A: S1 20 used 19
    2026-10-01 A: S1 20 16
    2023-10-01 B: S1 20 new; S2 20 new; S3 20 new; S4 20 new
    2026-10-01 B: S1 20 16.4; S2 20 16.4; S3 20 16.4; S4 20 16.4
    2023-10-01 X: S1 20 new; S2 20 new; S3 20 new; S4 20 new; S5 25 new
    2025-10-01 X: S1 20 18; S2 20 18.5; S3 20 18.5; S4 20 17.1; S5 25 24.9
    2025-10-02 X: lifted
    """)
  expect plan == """
    2026-12-01 A: S1 20 new
    2026-12-01 B: S1 20 from:X/S2@2025-10-01; S2 20 from:X/S3@2025-10-01; S3 20 from:X/S1@2025-10-01; S4 20 new
    # order shackle 20: 2

    """
}

test "a spare is vouched for, and was neither left off nor lifted within a year" {
  plan = plan_for("""
    2023-10-01 A: S1 20 new; S2 22 new; S3 25 new; S4 28 new; S5 32 new; S6 38 new
    2026-10-01 A: S1 20 16; S2 22 17.6; S3 25 20; S4 28 22.4; S5 32 25.6; S6 38 30.4
    2023-10-01 U: S1 20 new
    2025-10-01 U: S1 20 19.9
    2025-11-30 U: lifted
    2023-10-01 V: S1 22 new
    2025-10-01 V: S1 22 21.9
    2025-12-01 V: lifted
    2023-10-01 W: C1 20x8 new; S1 25 new
    2025-10-01 W: C1 20x8 19.8@0; S1 25 24.9
    2025-10-02 W: C1 20x8 19.8@0
    2023-10-01 X: S1 28 new
    2024-10-31 X: S1 28 27.9
    2024-11-02 X: lifted
    2023-10-01 Y: S1 32 new
    2025-10-01 Y: S1 32 31.9
    2026-10-01 Y: S1 32 new
    2025-10-01 Z: S1 38 used 37.9
    2025-10-02 Z: lifted
    """)
  expect plan == """
    2026-12-01 A: S1 20 from:U/S1@2025-10-01; S2 22 new; S3 25 new; S4 28 new; S5 32 new; S6 38 new
    # order shackle 22: 1
    # order shackle 25: 1
    # order shackle 28: 1
    # order shackle 32: 1
    # order shackle 38: 1

    """
}

test "a part that went unmeasured for over 180 days before it was replaced is no spare" {
  log = """
    2022-10-01 A: S1 25 new
    2025-10-01 A: S1 25 23.5
    2026-10-01 A: S1 25 new # the old one measured 19
    2020-10-01 B: S1 25 new; S2 20 new; S3 22 new; S4 28 new; C1 20x8 new
    2026-10-01 B: S1 25 20.3; S2 20 16; S3 22 17.6; S4 28 22.4; C1 20x8 16@0 16.5@8
    2022-10-01 W: S1 20 new; S2 22 new
    2025-10-01 W: S1 20 19.5; S2 22 21.5
    2026-03-30 W: S1 20 new; S2 22
    2026-03-31 W: S1 20; S2 22 new
    2022-10-01 X: S1 28 new
    2024-12-01 X: S1 28 27.5
    2025-10-01 X: lifted
    2022-10-01 Y: C1 20x12 new
    2025-10-01 Y: C1 20x12 19.4@0 19.7@12
    2026-10-01 Y: C1 20x12 new
    """
  expect plan_for(log, "2027-01-05") == """
    2027-01-05 B: S1 25 new; S2 20 from:W/S1@2025-10-01; S3 22 new; S4 28 from:X/S1@2024-12-01; C1 20x8 new
    # order chain 20x8: 1
    # order shackle 22: 1
    # order shackle 25: 1

    """
}

test "a measurement anywhere on a chain counts toward those 180 days" {
  log = """
    2026-10-01 A: C1 20x8 used 16@0
    2023-10-01 X: C1 20x10 new
    2025-10-01 X: C1 20x10 19.8@0 19.8@10
    2026-09-01 X: C1 20x10 {each("", "19.7@10")}
    2026-10-01 X: C1 20x10 new
    """
  mark = if log.contains("19.7") { "from:X/C1@2026-09-01 cut:0/2" } else { "new" }
  expect plan_for(log).starts_with("2026-12-01 A: C1 20x8 {mark}\n")
}

test "a whole spare has the same size and length, and turning comes first" {
  log = """
    2023-10-01 A: C1 20x8 new
    2026-10-01 A: C1 20x8 19@0 16.7@4 19.7@8
    2023-10-01 B: C1 20x8 new
    2026-10-01 B: C1 20x8 16.7@0 19.7@6
    2023-10-01 C: C1 20x10 new
    2026-10-01 C: C1 20x10 16.2@0 19.7@10
    2023-10-01 D: S1 9.5 new; C1 12.7x6.25 new
    2026-10-01 D: S1 9.5 7.6; C1 12.7x6.25 10.1@0 12.7@6.25
    2023-10-01 E: C1 20x8 new
    2026-10-01 E: C1 20x8 16.7@0 19.7@8
    2023-10-01 X: C1 20x8 new; C2 20x12 new
    2025-10-01 X: C1 20x8 19.5@0 19.9@8; C2 20x12 19.9@0
    2025-10-02 X: lifted
    """
  expect plan_for(log, "2027-01-05") == """
    2027-01-05 D: S1 9.5 new; C1 12.7x6.25 new
    2027-01-05 C: C1 20x10 from:X/C2@2025-10-01 cut:0/2
    2027-01-05 A: C1 20x8 from:X/C1@2025-10-01
    2027-01-05 B: C1 20x8 new
    2027-01-05 E: C1 20x8 rev
    # order chain 12.7x6.25: 1
    # order chain 20x8: 1
    # order shackle 9.5: 1

    """
}

// Returns the mark that the plan gives a shackle that's at its limit and has no rate.
fn mark_for_shackle(others: [Str]) -> Text {
  plan = plan_for(others.join("\n") + "\n2026-10-01 A: S1 20 used 16")
  line =
    plan.lines().first_where(line => line.starts_with("2026-12-01 A: ")) else panic("A is worn")
  line.trim_prefix("2026-12-01 A: S1 20 ")
}

test "a spare has to outlast the deadline, and only wears while it's in the water" {
  (fitted, measured) = ("2024-10-01 X: S1 20 new", "2025-10-01 X: S1 20 18")
  expect mark_for_shackle([fitted, measured, "2025-10-30 X: lifted"]) == "from:X/S1@2025-10-01"
  expect mark_for_shackle([fitted, measured, "2025-10-31 X: lifted"]) == "new"
}

test "a lifted mooring's parts are kept for it for a year, or until it's laid again" {
  used = "2023-10-01 X: S1 20 new\n2025-10-01 X: S1 20 19.9"
  (lifted, again) = ("2026-01-01 X: lifted", "2026-06-01 X: lifted")
  expect mark_for_shackle([used, lifted, each("", again)]) == "new"
  expect mark_for_shackle([used, lifted, "2026-03-01 X: S2 25 new", each("", again)])
    == "from:X/S1@2025-10-01"
  expect mark_for_shackle([used, "2025-11-30 X: lifted", again]) == "from:X/S1@2025-10-01"
  expect mark_for_shackle([used, "2026-01-01 X: S1 25 new", again]) == "from:X/S1@2025-10-01"
}

test "a part that's kept for a lifted mooring is ordered if it wouldn't last" {
  log = """
    2022-04-01 A: C1 20x8 new; S1 25 new; S2 20 new
    2026-10-01 A: C1 20x8 15@0 19@8; S1 25 18; S2 20 19.5
    2026-10-02 A: lifted
    2022-10-01 B: S1 25 new; S2 20 new
    2026-10-01 B: S1 25 20.4; S2 20 16
    2026-10-02 B: lifted
    2026-10-03 C: S1 20 from:B/S2@2026-10-01
    2021-10-01 D: S1 25 new
    2025-10-01 D: S1 25 20
    2025-11-01 D: lifted
    2021-10-01 E: S1 25 new
    2025-10-01 E: S1 25 20
    2025-10-31 E: lifted
    2026-10-01 E: lifted
    """
  expect plan_for(log, "2027-01-05") == """
    2027-01-05 C: S1 20 new
    # A is lifted: replace C1
    # A is lifted: replace S1
    # B is lifted: replace S1
    # order chain 20x8: 1
    # order shackle 20: 1
    # order shackle 25: 2

    """
}

test "a lifted mooring's part is ordered for 365 days, if it's due by the deadline once fitted" {
  log = "2024-10-01 X: S1 20 new\n2025-10-01 X: S1 20 18\n2025-12-01 X: lifted"
  ordered = "# X is lifted: replace S1\n# order shackle 20: 1\n"
  expect plan_for(log, "2026-12-01") == ordered
  expect plan_for(log, "2026-12-02") == "# nothing to order\n"

  later = log.replace("2025-12-01", "2026-06-01")
  expect plan_for(later, "2027-05-31") == ordered
  expect plan_for(later, "2027-05-31", limit: 75) == "# nothing to order\n"
  expect plan_for("2026-10-01 X: S1 20 used 16.1\n2026-10-02 X: lifted") == "# nothing to order\n"
}

test "a part that's reported left off isn't a spare, even after another mooring has had it" {
  lent = """
    2023-10-01 X: S1 20 new; S2 25 new
    2024-10-01 Y: S1 20 from:X/S1 19.9
    2024-11-01 X: S2 25
    2025-10-01 Y: S1 20 19.8
    2025-10-02 Y: S1 25 new
    """
  expect mark_for_shackle([lent]) == "new"
  expect mark_for_shackle([lent, "2025-11-01 X: S2 25"]) == "from:Y/S1@2025-10-01"
}

test "a spare chain is judged by the metal that's left on it, but by the rate of all it had" {
  spare = """
    2023-10-01 X: C1 20x10 new
    2024-10-01 X: C1 20x10 {each("19@0", "15@0")}
    2024-10-02 X: C1 20x8 cut:2/0 19.9@8
    2025-10-01 X: C1 20x8 19.8@8
    2025-10-02 X: lifted
    2023-10-01 Y: C1 20x8 new
    2025-10-01 Y: C1 20x8 19.5@0
    2025-10-02 Y: lifted
    """
  source = if spare.contains("19@0") { "X" } else { "Y" }
  expect plan_for("{spare}\n2026-10-01 A: C1 20x8 used 16@0")
    == "2026-12-01 A: C1 20x8 from:{source}/C1@2025-10-01\n# nothing to order\n"
}

test "a longer spare's worn end is cut off, and the offcut is scrap" {
  log = """
    2021-10-01 A: C1 20x8 new
    2026-10-01 A: C1 20x8 16@0 16.5@8
    2021-10-01 B: C1 20x8 new
    2026-10-01 B: C1 20x8 16@0 16.5@8
    2021-10-01 X: C1 20x20 new
    2025-10-01 X: C1 20x20 15.6@0 18.4@6 19.2@12 19.6@20
    2025-10-02 X: lifted
    """
  expect plan_for(log, "2027-01-05") == """
    2027-01-05 A: C1 20x8 from:X/C1@2025-10-01 cut:12/0
    2027-01-05 B: C1 20x8 new
    # order chain 20x8: 1

    """
}

test "a spare is cut as it last hung, and a spot exactly at the cut is kept" {
  log = """
    2021-10-01 A: C1 20x8 new
    2026-10-01 A: C1 20x8 16@0 16.5@8
    2021-10-01 B: C1 20x6.25 new
    2026-10-01 B: C1 20x6.25 16@0 16.5@6.25
    2019-10-01 X: C1 20x12 new
    2023-10-01 X: C1 20x12 16.8@0 19.6@6 19.8@12
    2023-10-02 X: C1 20x11 rev cut:1/0 19.8@0 19.6@5 16.8@11
    2025-10-01 X: C1 20x11 19@0 19.4@5 16@11
    2025-10-02 X: lifted
    2021-10-01 Y: C1 20x10 new
    2025-10-01 Y: C1 20x10 19.6@0 16@8 15.8@10
    2025-10-02 Y: lifted
    """
  expect plan_for(log, "2027-01-05") == """
    2027-01-05 A: C1 20x8 from:X/C1@2025-10-01 cut:0/3
    2027-01-05 B: C1 20x6.25 from:Y/C1@2025-10-01 cut:0/3.75
    # nothing to order

    """
}

test "a spare that fits a later place whole isn't cut for an earlier one" {
  log = """
    2021-10-01 A: C1 20x6 new
    2026-10-01 A: C1 20x6 16@0 16.5@6
    2021-10-01 B: C1 20x8 new
    2026-10-01 B: C1 20x8 16@0 16.5@8
    2021-10-01 C: C1 20x8 new
    2026-10-01 C: C1 20x8 16@0 16.5@8
    2021-10-01 X: C1 20x8 new
    2025-10-01 X: C1 20x8 18.8@0 19.2@8
    2025-10-02 X: lifted
    2021-10-01 Y: C1 20x7 new
    2025-10-01 Y: C1 20x7 19.8@0 19.8@7
    2025-10-02 Y: lifted
    """
  expect plan_for(log, "2027-01-05") == """
    2027-01-05 A: C1 20x6 from:Y/C1@2025-10-01 cut:1/0
    2027-01-05 B: C1 20x8 from:X/C1@2025-10-01
    2027-01-05 C: C1 20x8 new
    # order chain 20x8: 1

    """
}

test "the cut that wastes least is taken, then the thickest, the first and the bottom" {
  log = """
    2021-10-01 A: C1 20x8 new
    2026-10-01 A: C1 20x8 16@0 16.5@8
    2021-10-01 B: C1 20x8 new
    2026-10-01 B: C1 20x8 16@0 16.5@8
    2021-10-01 C: C1 20x8 new
    2026-10-01 C: C1 20x8 16@0 16.5@8
    2021-10-01 D: C1 20x8 new
    2026-10-01 D: C1 20x8 16@0 16.5@8
    2021-10-01 V: C1 20x12 new
    2025-10-01 V: C1 20x12 19.9@0 19.9@12
    2025-10-02 V: lifted
    2021-10-01 W: C1 20x9.5 new
    2025-10-01 W: C1 20x9.5 19@0 19.2@9.5
    2025-10-02 W: lifted
    2021-10-01 X: C1 20x9.5 new
    2025-10-01 X: C1 20x9.5 19.4@0 19.2@9.5
    2025-10-02 X: lifted
    2021-10-01 Y: C1 20x9.5 new
    2025-10-01 Y: C1 20x9.5 19.2@0 19.2@9.5
    2025-10-02 Y: lifted
    """
  expect plan_for(log, "2027-01-05") == """
    2027-01-05 A: C1 20x8 from:X/C1@2025-10-01 cut:0/1.5
    2027-01-05 B: C1 20x8 from:W/C1@2025-10-01 cut:1.5/0
    2027-01-05 C: C1 20x8 from:Y/C1@2025-10-01 cut:1.5/0
    2027-01-05 D: C1 20x8 from:V/C1@2025-10-01 cut:4/0
    # nothing to order

    """
}

test "a spare to cut is longer and of the same size, and its kept spots are vouched for" {
  log = """
    2021-10-01 A: C1 20x8 new
    2026-10-01 A: C1 20x8 16@0 16.5@8
    2021-10-01 B: C1 20x8 new
    2026-10-01 B: C1 20x8 16@0 16.5@8
    2021-10-01 U: C1 20x7.99 new
    2025-10-01 U: C1 20x7.99 19.9@0 19.9@7
    2025-10-02 U: lifted
    2021-10-01 V: C1 22x9 new
    2025-10-01 V: C1 22x9 21.9@0 21.9@9
    2025-10-02 V: lifted
    2021-10-01 W: C1 20x9 new
    2025-10-02 W: lifted
    2021-10-01 X: C1 20x9 used 19.9@0 19.9@9
    2025-10-01 X: C1 20x9 19.7@0 19.7@4 19.7@9
    2025-10-02 X: lifted
    2021-10-01 Y: C1 20x10 used 19.2@0 19.9@10
    2025-10-01 Y: C1 20x10 18.8@0
    2025-10-02 Y: lifted
    """
  expect plan_for(log, "2027-01-05") == """
    2027-01-05 A: C1 20x8 from:Y/C1@2025-10-01 cut:0/2
    2027-01-05 B: C1 20x8 new
    # order chain 20x8: 1

    """
}

test "a cut spare can fill a lent part's place, and has to last at the old part's rate" {
  log = """
    2024-10-01 A: C1 20x8 new; S1 25 new
    2026-10-01 A: C1 20x8 15.6@0 16@8; S1 25 19.8
    2022-10-01 B: C1 20x8 new
    2026-10-01 B: C1 20x8 19.2@0 19.6@8
    2026-10-02 C: C1 20x8 from:B/C1
    2021-10-01 X: C1 20x10 new
    2025-10-01 X: C1 20x10 17.6@0 17.2@10
    2025-10-02 X: lifted
    2021-10-01 Y: C1 20x11 new
    2025-10-01 Y: C1 20x11 17.6@0 17.2@11
    2025-10-02 Y: lifted
    """
  expect plan_for(log, "2027-01-05") == """
    # B: C1 went to C/C1 on 2026-10-02
    2027-01-05 B: C1 20x8 from:X/C1@2025-10-01 cut:0/2
    2027-01-05 A: C1 20x8 new; S1 25 new
    # order chain 20x8: 1
    # order shackle 25: 1

    """
}

test "no chain is cut that's in the water, was left off or is kept for a lifted mooring" {
  log = """
    2021-10-01 A: C1 20x8 new
    2026-10-01 A: C1 20x8 16@0 16.5@8
    2021-10-01 B: C1 20x8 new
    2026-10-01 B: C1 20x8 16@0 16.5@8
    2021-10-01 W: C1 20x9 new
    2026-10-01 W: C1 20x9 19.8@0 19.8@9
    2021-10-01 X: C1 20x9 new; S1 25 new
    2025-10-01 X: C1 20x9 19.8@0 19.8@9; S1 25 24.8
    2026-10-01 X: S1 25 24.7
    2021-10-01 Y: C1 20x9 new
    2025-10-01 Y: C1 20x9 19.8@0 19.8@9
    2026-01-05 Y: lifted
    2021-10-01 Z: C1 20x14 new
    2025-10-01 Z: C1 20x14 19@0 19.4@14
    2026-01-04 Z: lifted
    """
  expect plan_for(log, "2027-01-05") == """
    2027-01-05 A: C1 20x8 from:Z/C1@2025-10-01 cut:6/0
    2027-01-05 B: C1 20x8 new
    # order chain 20x8: 1

    """
}

test "a cut isn't made if the offcut's rate would leave its mooring for this winter" {
  log = """
    2026-10-01 A: C1 20x8 used 16@0
    2023-10-01 X: C1 20x12 new
    2025-10-01 X: C1 20x12 10@0 19@6 19.2@12
    2025-10-02 X: lifted
    2023-10-01 Y: C1 20x14 new
    2025-10-01 Y: C1 20x14 19@0
    2025-10-02 Y: lifted
    """
  from_x = "A: C1 20x8 from:X/C1@2025-10-01 cut:4/0"
  terms = Terms { date: day("2027-03-28"), limit: 80, deadline: day("2027-11-01") }
  expect winter_rows(harbor_of("{log}\n2027-03-28 {from_x}"), terms) == ["A"]
  expect plan_for(log, "2027-03-28")
    == "2027-03-28 A: C1 20x8 from:Y/C1@2025-10-01 cut:0/6\n# nothing to order\n"

  // A day later, the work list has nothing against it.
  expect plan_for(log, "2027-03-29") == "2027-03-29 {from_x}\n# nothing to order\n"
}

// Returns the mark that an 8 m chain with no rate gets, if a 10 m one with these readings is
// ashore.
fn mark_beside_spare(readings: Str) -> Text {
  plan = plan_for("""
    2026-10-01 A: C1 20x8 used 16@0
    2015-10-01 X: C1 20x10 new
    2025-10-01 X: C1 20x10 {readings}
    2025-10-02 X: lifted
    """)
  plan.lines()[0].words().last() else panic("the line has a mark")
}

test "a spot at its limit has to be wholly cut off, from one end" {
  expect mark_beside_spare("16@1.99 19@5") == "cut:2/0"
  expect mark_beside_spare("19@5 16@8.01") == "cut:0/2"
  expect mark_beside_spare(each("16@2 19@5", "19@5 16@8", "16@0 19@5 16@10")) == "new"
}

test "a cut has to keep a measured spot" {
  expect mark_beside_spare("19@1.99") == "cut:0/2"
  expect mark_beside_spare("19@2") == "cut:2/0"
  expect mark_beside_spare(each("16@0", "16@10")) == "new"
}

test "a shackle isn't cut from a chain of its size" {
  spare = ["2023-10-01 X: C1 20x8 new", "2025-10-01 X: C1 20x8 19.9@0", "2025-10-02 X: lifted"]
  expect mark_for_shackle(spare) == "new"
}
