// Worked examples of which parts are spares, and which of them a plan fits whole.
import ./plan { plan_for }

test "the thickest spare that would last is taken, and each only once" {
  plan = plan_for("""
    2025-10-01 A: S1 20 used 19
    2026-10-01 A: S1 20 16
    2023-10-01 B: S1 20 new; S2 20 new; S3 20 new; S4 20 new
    2026-10-01 B: S1 20 16.4; S2 20 16.4; S3 20 16.4; S4 20 16.4
    2023-10-01 X: S1 20 new; S2 20 new; S3 20 new; S4 20 new; S5 25 new
    2025-10-01 X: S1 20 18; S2 20 18.5; S3 20 18.5; S4 20 17.1; S5 25 24.9
    2025-10-02 X: lifted
    """)
  expect plan == """
    2026-12-01 A: S1 20 new
    2026-12-01 B: S1 20 from:X/S2@2025-10-01; S2 20 from:X/S3@2025-10-01; S3 20 from:X/S1@2025-10-01; S4 20 new
    # order shackle 20: 2

    """
}

test "a spare is vouched for, and was neither left off nor lifted within a year" {
  plan = plan_for("""
    2023-10-01 A: S1 20 new; S2 22 new; S3 25 new; S4 28 new; S5 32 new; S6 38 new
    2026-10-01 A: S1 20 16; S2 22 17.6; S3 25 20; S4 28 22.4; S5 32 25.6; S6 38 30.4
    2023-10-01 U: S1 20 new
    2025-10-01 U: S1 20 19.9
    2025-11-30 U: lifted
    2023-10-01 V: S1 22 new
    2025-10-01 V: S1 22 21.9
    2025-12-01 V: lifted
    2023-10-01 W: C1 20x8 new; S1 25 new
    2025-10-01 W: C1 20x8 19.8@0; S1 25 24.9
    2025-10-02 W: C1 20x8 19.8@0
    2023-10-01 X: S1 28 new
    2024-10-31 X: S1 28 27.9
    2024-11-02 X: lifted
    2023-10-01 Y: S1 32 new
    2025-10-01 Y: S1 32 31.9
    2026-10-01 Y: S1 32 new
    2025-10-01 Z: S1 38 used 37.9
    2025-10-02 Z: lifted
    """)
  expect plan == """
    2026-12-01 A: S1 20 from:U/S1@2025-10-01; S2 22 new; S3 25 new; S4 28 new; S5 32 new; S6 38 new
    # order shackle 22: 1
    # order shackle 25: 1
    # order shackle 28: 1
    # order shackle 32: 1
    # order shackle 38: 1

    """
}

test "a part that went unmeasured for over 180 days before it was replaced is no spare" {
  log = """
    2022-10-01 A: S1 25 new
    2025-10-01 A: S1 25 23.5
    2026-10-01 A: S1 25 new # the old one measured 19
    2020-10-01 B: S1 25 new; S2 20 new; S3 22 new; S4 28 new; C1 20x8 new
    2026-10-01 B: S1 25 20.3; S2 20 16; S3 22 17.6; S4 28 22.4; C1 20x8 16@0 16.5@8
    2022-10-01 W: S1 20 new; S2 22 new
    2025-10-01 W: S1 20 19.5; S2 22 21.5
    2026-03-30 W: S1 20 new; S2 22
    2026-03-31 W: S1 20; S2 22 new
    2022-10-01 X: S1 28 new
    2024-12-01 X: S1 28 27.5
    2025-10-01 X: lifted
    2022-10-01 Y: C1 20x12 new
    2025-10-01 Y: C1 20x12 19.4@0 19.7@12
    2026-10-01 Y: C1 20x12 new
    """
  expect plan_for(log, "2027-01-05") == """
    2027-01-05 B: S1 25 new; S2 20 from:W/S1@2025-10-01; S3 22 new; S4 28 from:X/S1@2024-12-01; C1 20x8 new
    # order chain 20x8: 1
    # order shackle 22: 1
    # order shackle 25: 1

    """
}

test "a measurement anywhere on a chain counts toward those 180 days" {
  log = """
    2026-10-01 A: C1 20x8 used 16@0
    2023-10-01 X: C1 20x10 new
    2025-10-01 X: C1 20x10 19.8@0 19.8@10
    2026-09-01 X: C1 20x10 {each("", "19.7@10")}
    2026-10-01 X: C1 20x10 new
    """
  mark = if log.contains("19.7") { "from:X/C1@2026-09-01 cut:0/2" } else { "new" }
  expect plan_for(log).starts_with("2026-12-01 A: C1 20x8 {mark}\n")
}

test "a whole spare has the same size and length, and turning comes first" {
  log = """
    2023-10-01 A: C1 20x8 new
    2026-10-01 A: C1 20x8 19@0 16.7@4 19.7@8
    2023-10-01 B: C1 20x8 new
    2026-10-01 B: C1 20x8 16.7@0 19.7@6
    2023-10-01 C: C1 20x10 new
    2026-10-01 C: C1 20x10 16.2@0 19.7@10
    2023-10-01 D: S1 9.5 new; C1 12.7x6.25 new
    2026-10-01 D: S1 9.5 7.6; C1 12.7x6.25 10.1@0 12.7@6.25
    2023-10-01 E: C1 20x8 new
    2026-10-01 E: C1 20x8 16.7@0 19.7@8
    2023-10-01 X: C1 20x8 new; C2 20x12 new
    2025-10-01 X: C1 20x8 19.5@0 19.9@8; C2 20x12 19.9@0
    2025-10-02 X: lifted
    """
  expect plan_for(log, "2027-01-05") == """
    2027-01-05 D: S1 9.5 new; C1 12.7x6.25 new
    2027-01-05 C: C1 20x10 from:X/C2@2025-10-01 cut:0/2
    2027-01-05 A: C1 20x8 from:X/C1@2025-10-01
    2027-01-05 B: C1 20x8 new
    2027-01-05 E: C1 20x8 rev
    # order chain 12.7x6.25: 1
    # order chain 20x8: 1
    # order shackle 9.5: 1

    """
}

// Returns the mark that the plan gives a shackle that's at its limit and has no rate.
pub fn mark_for_shackle(others: [Str]) -> Text {
  plan = plan_for(others.join("\n") + "\n2026-10-01 A: S1 20 used 16")
  line =
    plan.lines().first_where(line => line.starts_with("2026-12-01 A: ")) else panic("A is worn")
  line.trim_prefix("2026-12-01 A: S1 20 ")
}

test "a spare has to outlast the deadline, and only wears while it's in the water" {
  (fitted, measured) = ("2024-10-01 X: S1 20 new", "2025-10-01 X: S1 20 18")
  expect mark_for_shackle([fitted, measured, "2025-10-30 X: lifted"]) == "from:X/S1@2025-10-01"
  expect mark_for_shackle([fitted, measured, "2025-10-31 X: lifted"]) == "new"
}

test "a lifted mooring's parts are kept for it for a year, or until it's laid again" {
  used = "2023-10-01 X: S1 20 new\n2025-10-01 X: S1 20 19.9"
  (lifted, again) = ("2026-01-01 X: lifted", "2026-06-01 X: lifted")
  expect mark_for_shackle([used, lifted, each("", again)]) == "new"
  expect mark_for_shackle([used, lifted, "2026-03-01 X: S2 25 new", each("", again)])
    == "from:X/S1@2025-10-01"
  expect mark_for_shackle([used, "2025-11-30 X: lifted", again]) == "from:X/S1@2025-10-01"
  expect mark_for_shackle([used, "2026-01-01 X: S1 25 new", again]) == "from:X/S1@2025-10-01"
}

test "a part that's reported left off isn't a spare, even after another mooring has had it" {
  lent = """
    2023-10-01 X: S1 20 new; S2 25 new
    2024-10-01 Y: S1 20 from:X/S1 19.9
    2024-11-01 X: S2 25
    2025-10-01 Y: S1 20 19.8
    2025-10-02 Y: S1 25 new
    """
  expect mark_for_shackle([lent]) == "new"
  expect mark_for_shackle([lent, "2025-11-01 X: S2 25"]) == "from:Y/S1@2025-10-01"
}

test "a spare chain is judged by the metal that's left on it, but by the rate of all it had" {
  spare = """
    2023-10-01 X: C1 20x10 new
    2024-10-01 X: C1 20x10 {each("19@0", "15@0")}
    2024-10-02 X: C1 20x8 cut:2/0 19.9@8
    2025-10-01 X: C1 20x8 19.8@8
    2025-10-02 X: lifted
    2023-10-01 Y: C1 20x8 new
    2025-10-01 Y: C1 20x8 19.5@0
    2025-10-02 Y: lifted
    """
  source = if spare.contains("19@0") { "X" } else { "Y" }
  expect plan_for("{spare}\n2026-10-01 A: C1 20x8 used 16@0")
    == "2026-12-01 A: C1 20x8 from:{source}/C1@2025-10-01\n# nothing to order\n"
}
