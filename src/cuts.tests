// Worked examples of the spares that a plan cuts.
import ./helpers { day, harbor_of }
import ./plan { plan_for, winter_rows }
import ./spares { mark_for_shackle }

test "a longer spare's worn end is cut off, and the offcut is scrap" {
  log = """
    2021-10-01 A: C1 20x8 new
    2026-10-01 A: C1 20x8 16@0 16.5@8
    2021-10-01 B: C1 20x8 new
    2026-10-01 B: C1 20x8 16@0 16.5@8
    2021-10-01 X: C1 20x20 new
    2025-10-01 X: C1 20x20 15.6@0 18.4@6 19.2@12 19.6@20
    2025-10-02 X: lifted
    """
  expect plan_for(log, "2027-01-05") == """
    2027-01-05 A: C1 20x8 from:X/C1@2025-10-01 cut:12/0
    2027-01-05 B: C1 20x8 new
    # order chain 20x8: 1

    """
}

test "a spare is cut as it last hung, and a spot exactly at the cut is kept" {
  log = """
    2021-10-01 A: C1 20x8 new
    2026-10-01 A: C1 20x8 16@0 16.5@8
    2021-10-01 B: C1 20x6.25 new
    2026-10-01 B: C1 20x6.25 16@0 16.5@6.25
    2019-10-01 X: C1 20x12 new
    2023-10-01 X: C1 20x12 16.8@0 19.6@6 19.8@12
    2023-10-02 X: C1 20x11 rev cut:1/0 19.8@0 19.6@5 16.8@11
    2025-10-01 X: C1 20x11 19@0 19.4@5 16@11
    2025-10-02 X: lifted
    2021-10-01 Y: C1 20x10 new
    2025-10-01 Y: C1 20x10 19.6@0 16@8 15.8@10
    2025-10-02 Y: lifted
    """
  expect plan_for(log, "2027-01-05") == """
    2027-01-05 A: C1 20x8 from:X/C1@2025-10-01 cut:0/3
    2027-01-05 B: C1 20x6.25 from:Y/C1@2025-10-01 cut:0/3.75
    # nothing to order

    """
}

test "a spare that fits a later place whole isn't cut for an earlier one" {
  log = """
    2021-10-01 A: C1 20x6 new
    2026-10-01 A: C1 20x6 16@0 16.5@6
    2021-10-01 B: C1 20x8 new
    2026-10-01 B: C1 20x8 16@0 16.5@8
    2021-10-01 C: C1 20x8 new
    2026-10-01 C: C1 20x8 16@0 16.5@8
    2021-10-01 X: C1 20x8 new
    2025-10-01 X: C1 20x8 18.8@0 19.2@8
    2025-10-02 X: lifted
    2021-10-01 Y: C1 20x7 new
    2025-10-01 Y: C1 20x7 19.8@0 19.8@7
    2025-10-02 Y: lifted
    """
  expect plan_for(log, "2027-01-05") == """
    2027-01-05 A: C1 20x6 from:Y/C1@2025-10-01 cut:1/0
    2027-01-05 B: C1 20x8 from:X/C1@2025-10-01
    2027-01-05 C: C1 20x8 new
    # order chain 20x8: 1

    """
}

test "the cut that wastes least is taken, then the thickest, the first and the bottom" {
  log = """
    2021-10-01 A: C1 20x8 new
    2026-10-01 A: C1 20x8 16@0 16.5@8
    2021-10-01 B: C1 20x8 new
    2026-10-01 B: C1 20x8 16@0 16.5@8
    2021-10-01 C: C1 20x8 new
    2026-10-01 C: C1 20x8 16@0 16.5@8
    2021-10-01 D: C1 20x8 new
    2026-10-01 D: C1 20x8 16@0 16.5@8
    2021-10-01 V: C1 20x12 new
    2025-10-01 V: C1 20x12 19.9@0 19.9@12
    2025-10-02 V: lifted
    2021-10-01 W: C1 20x9.5 new
    2025-10-01 W: C1 20x9.5 19@0 19.2@9.5
    2025-10-02 W: lifted
    2021-10-01 X: C1 20x9.5 new
    2025-10-01 X: C1 20x9.5 19.4@0 19.2@9.5
    2025-10-02 X: lifted
    2021-10-01 Y: C1 20x9.5 new
    2025-10-01 Y: C1 20x9.5 19.2@0 19.2@9.5
    2025-10-02 Y: lifted
    """
  expect plan_for(log, "2027-01-05") == """
    2027-01-05 A: C1 20x8 from:X/C1@2025-10-01 cut:0/1.5
    2027-01-05 B: C1 20x8 from:W/C1@2025-10-01 cut:1.5/0
    2027-01-05 C: C1 20x8 from:Y/C1@2025-10-01 cut:1.5/0
    2027-01-05 D: C1 20x8 from:V/C1@2025-10-01 cut:4/0
    # nothing to order

    """
}

test "a spare to cut is longer and of the same size, and its kept spots are vouched for" {
  log = """
    2021-10-01 A: C1 20x8 new
    2026-10-01 A: C1 20x8 16@0 16.5@8
    2021-10-01 B: C1 20x8 new
    2026-10-01 B: C1 20x8 16@0 16.5@8
    2021-10-01 U: C1 20x7.99 new
    2025-10-01 U: C1 20x7.99 19.9@0 19.9@7
    2025-10-02 U: lifted
    2021-10-01 V: C1 22x9 new
    2025-10-01 V: C1 22x9 21.9@0 21.9@9
    2025-10-02 V: lifted
    2021-10-01 W: C1 20x9 new
    2025-10-02 W: lifted
    2021-10-01 X: C1 20x9 used 19.9@0 19.9@9
    2025-10-01 X: C1 20x9 19.7@0 19.7@4 19.7@9
    2025-10-02 X: lifted
    2021-10-01 Y: C1 20x10 used 19.2@0 19.9@10
    2025-10-01 Y: C1 20x10 18.8@0
    2025-10-02 Y: lifted
    """
  expect plan_for(log, "2027-01-05") == """
    2027-01-05 A: C1 20x8 from:Y/C1@2025-10-01 cut:0/2
    2027-01-05 B: C1 20x8 new
    # order chain 20x8: 1

    """
}

test "a cut spare can fill a lent part's place, and has to last at the old part's rate" {
  log = """
    2024-10-01 A: C1 20x8 new; S1 25 new
    2026-10-01 A: C1 20x8 15.6@0 16@8; S1 25 19.8
    2022-10-01 B: C1 20x8 new
    2026-10-01 B: C1 20x8 19.2@0 19.6@8
    2026-10-02 C: C1 20x8 from:B/C1
    2021-10-01 X: C1 20x10 new
    2025-10-01 X: C1 20x10 17.6@0 17.2@10
    2025-10-02 X: lifted
    2021-10-01 Y: C1 20x11 new
    2025-10-01 Y: C1 20x11 17.6@0 17.2@11
    2025-10-02 Y: lifted
    """
  expect plan_for(log, "2027-01-05") == """
    # B: C1 went to C/C1 on 2026-10-02
    2027-01-05 B: C1 20x8 from:X/C1@2025-10-01 cut:0/2
    2027-01-05 A: C1 20x8 new; S1 25 new
    # order chain 20x8: 1
    # order shackle 25: 1

    """
}

test "no chain is cut that's in the water, was left off or is kept for a lifted mooring" {
  log = """
    2021-10-01 A: C1 20x8 new
    2026-10-01 A: C1 20x8 16@0 16.5@8
    2021-10-01 B: C1 20x8 new
    2026-10-01 B: C1 20x8 16@0 16.5@8
    2021-10-01 W: C1 20x9 new
    2026-10-01 W: C1 20x9 19.8@0 19.8@9
    2021-10-01 X: C1 20x9 new; S1 25 new
    2025-10-01 X: C1 20x9 19.8@0 19.8@9; S1 25 24.8
    2026-10-01 X: S1 25 24.7
    2021-10-01 Y: C1 20x9 new
    2025-10-01 Y: C1 20x9 19.8@0 19.8@9
    2026-01-05 Y: lifted
    2021-10-01 Z: C1 20x14 new
    2025-10-01 Z: C1 20x14 19@0 19.4@14
    2026-01-04 Z: lifted
    """
  expect plan_for(log, "2027-01-05") == """
    2027-01-05 A: C1 20x8 from:Z/C1@2025-10-01 cut:6/0
    2027-01-05 B: C1 20x8 new
    # order chain 20x8: 1

    """
}

test "a cut isn't made if the offcut's rate would leave its mooring for this winter" {
  log = """
    2026-10-01 A: C1 20x8 used 16@0
    2023-10-01 X: C1 20x12 new
    2025-10-01 X: C1 20x12 10@0 19@6 19.2@12
    2025-10-02 X: lifted
    2023-10-01 Y: C1 20x14 new
    2025-10-01 Y: C1 20x14 19@0
    2025-10-02 Y: lifted
    """
  from_x = "A: C1 20x8 from:X/C1@2025-10-01 cut:4/0"
  terms = Terms { date: day("2027-03-28"), limit: 80, deadline: day("2027-11-01") }
  expect winter_rows(harbor_of("{log}\n2027-03-28 {from_x}"), terms) == ["A"]
  expect plan_for(log, "2027-03-28")
    == "2027-03-28 A: C1 20x8 from:Y/C1@2025-10-01 cut:0/6\n# nothing to order\n"

  // A day later, the work list has nothing against it.
  expect plan_for(log, "2027-03-29") == "2027-03-29 {from_x}\n# nothing to order\n"
}

// Returns the mark that an 8 m chain with no rate gets, if a 10 m one with these readings is
// ashore.
fn mark_beside_spare(readings: Str) -> Text {
  plan = plan_for("""
    2026-10-01 A: C1 20x8 used 16@0
    2015-10-01 X: C1 20x10 new
    2025-10-01 X: C1 20x10 {readings}
    2025-10-02 X: lifted
    """)
  plan.lines()[0].words().last() else panic("the line has a mark")
}

test "a spot at its limit has to be wholly cut off, from one end" {
  expect mark_beside_spare("16@1.99 19@5") == "cut:2/0"
  expect mark_beside_spare("19@5 16@8.01") == "cut:0/2"
  expect mark_beside_spare(each("16@2 19@5", "19@5 16@8", "16@0 19@5 16@10")) == "new"
}

test "a cut has to keep a measured spot" {
  expect mark_beside_spare("19@1.99") == "cut:0/2"
  expect mark_beside_spare("19@2") == "cut:2/0"
  expect mark_beside_spare(each("16@0", "16@10")) == "new"
}

test "a shackle isn't cut from a chain of its size" {
  spare = ["2023-10-01 X: C1 20x8 new", "2025-10-01 X: C1 20x8 19.9@0", "2025-10-02 X: lifted"]
  expect mark_for_shackle(spare) == "new"
}
