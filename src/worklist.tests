// Worked examples of the work list. The tests on drawn inputs are in worklist_drawn.tests, and
// those that simulate wear in worklist_simulated.tests.
import ./helpers { day, harbor_of }

const log = """
  2021-01-01 A: C1 20x8 new; S1 20 new
  2022-01-01 A: C1 20x8 19.9@0 19.5@4; S1 20 19.9
  2021-01-01 B: C1 20x8 new; S1 20 new
  2022-01-01 B: C1 20x8 18@0 19@8; S1 20 17
  2022-01-01 C: S1 20 used 16; S2 30 used 21
  2021-01-01 D: S1 20 new
  2022-01-01 D: S1 20 19.9; S2 20 used 16.1
  2021-01-01 E: S1 20 new
  2022-01-01 F: S1 20 from:E/S1 20
  2021-01-01 G: S1 20 used 1
  2022-01-01 G: lifted
  2022-01-01 H: C1 20x8 new
  2021-01-01 I: S1 20 new
  2022-01-01 I: S1 20 20
  """

test "each mooring in the water has a row, and the most urgent come first" {
  expect report(harbor_of(log), 80, day("2023-11-01")) == """
    Work list for a limit of 80% of size, to last until 2023-11-01

    mooring  work         part       size    mm  measured    mm/year  reaches limit  notes
    E        now          -             -     -  -                 -  -              S1 went to F/S1 on 2022-01-01
    C        now          S2         30.0  21.0  2022-01-01        -  already        S1 is at its limit too
    B        this winter  S1         20.0  17.0  2022-01-01     3.00  2022-05-02     C1 is due 2023-01-01
    D        measure      S1         20.0  19.9  2022-01-01     0.10  2060-12-22     S2 has no rate yet
    H        measure      C1         20.0     -  -                 -  unknown
    F        measure      S1         20.0  20.0  2022-01-01     0.00  not wearing    measure S1 again
    A        later        C1 at 4 m  20.0  19.5  2022-01-01     0.50  2028-12-30
    I        later        S1         20.0  20.0  2022-01-01     0.00  not wearing

    G is lifted: S1 is at its limit

    """
}

test "a part that's due on the deadline itself is this winter's work" {
  harbor = harbor_of("2021-01-01 A: S1 20 new\n2022-01-01 A: S1 20 18")
  expect job_for(harbor, harbor.moorings()[0], 80, day("2023-01-01")).action == :this_winter
  expect job_for(harbor, harbor.moorings()[0], 80, day("2022-12-31")).action == :later
}

test "the notes name a second part that's due on the deadline itself" {
  harbor = harbor_of("2021-01-01 A: S1 20 new; S2 20 new\n2022-01-01 A: S1 20 17; S2 20 18")
  expect jobs_for(harbor, 80, day("2023-01-01"))[0].notes == ["S2 is due 2023-01-01"]
  expect jobs_for(harbor, 80, day("2022-12-31"))[0].notes.is_empty()
}

test "the deadline is the start of the winter after this one or the coming one" {
  expect default_deadline(day(each("2026-04-01", "2026-11-15", "2027-03-31"))) == day("2027-11-01")
  expect default_deadline(day("2027-04-01")) == day("2028-11-01")
}

test "the part that wears out first is named, wherever it hangs in a long mooring" {
  worn = each(1..=8)
  entries = List.filled_by(8, at => "S{at + 1} 20 used {if at + 1 == worn { 16 } else { 19 }}")
  harbor = harbor_of("2021-01-01 A: {entries.join("; ")}")
  job = job_for(harbor, harbor.moorings()[0], 80, day("2023-01-01"))
  expect job.action == :now and job.first?.label == "S{worn}" and job.notes.size == 7
}

test "a mooring with no parts left comes first, even before one with a part that's worn through" {
  harbor = harbor_of("2021-01-01 B: S1 20 new\n2022-01-01 A: S1 20 from:B/S1 0")
  expect jobs_for(harbor, 80, day("2023-01-01")).map(job => job.mooring) == ["B", "A"]
}

test "a new chain isn't named ahead of a shackle that's nearly at its limit" {
  harbor = harbor_of("2021-01-01 A: C1 20x8 new; S1 20 used 16.1")
  expect jobs_for(harbor, 80, day("2023-01-01"))[0].first?.label == "S1"
}

test "a chain that's wearing out isn't put off because its top isn't wearing" {
  top = each("19.9", "19.8")
  harbor = harbor_of("""
    2024-10-01 A: C1 20x8 used 18@0.5 19.9@8; S1 25 new
    2025-10-01 A: C1 20x8 17.1@0.6 19.9@8; S1 25 24.8
    2026-10-01 A: C1 20x8 16.2@0.4 {top}@8; S1 25 24.6
    """)
  job = jobs_for(harbor, 80, day("2027-11-01"))[0]
  expect job.action == :measure and job.notes.has("measure C1 again at 0.4 m, 0.5 m, 0.6 m")
}

test "a chain that's wearing out isn't put off because its thinnest end has stopped wearing" {
  harbor = harbor_of("""
    2024-10-01 A: C1 20x8 used 19@0.5 16.5@8
    2025-10-01 A: C1 20x8 17.8@0.6 16.5@8
    2026-10-01 A: C1 20x8 16.6@0.4 16.5@8
    """)
  expect jobs_for(harbor, 80, day("2027-11-01"))[0].action == :measure
}

test "a thin spot that was measured once isn't forgotten while a thick one is measured again" {
  harbor = harbor_of("2000-10-01 A: C1 20x2 used 20@0 18.4@2\n2002-10-01 A: C1 20x2 20@0")
  expect jobs_for(harbor, 80, day("2003-10-01"))[0].action == :measure
}

test "a worn-out shackle that a remark hides isn't left for later" {
  harbor = harbor_of("""
    2025-10-01 A: C1 20x8 new; S1 20 new
    2026-10-01 A: C1 20x8 19.5@0 # kinked; S1 20 14
    """)
  job = jobs_for(harbor, 80, day("2027-11-01"))[0]
  expect job.action == :measure and job.notes == ["S1 was left off on 2026-10-01"]
}

test "a mooring with no parts left still names the one that was left off" {
  harbor = harbor_of("""
    2025-10-01 A: S1 20 new; S2 20 new
    2026-10-01 A: S2 20
    2026-10-02 B: S1 20 from:A/S2
    """)
  job = jobs_for(harbor, 80, day("2027-11-01"))[0]
  expect job.action == :now
  expect job.notes == ["S2 went to B/S1 on 2026-10-02", "S1 was left off on 2026-10-01"]
}

fn rows_for(lines: Str) -> Text {
  report(harbor_of(lines), 80, day("2027-11-01")).lines()[2..].join("\n")
}

test "two measurements vouch for a spot only if they're 180 days apart" {
  rows = rows_for("""
    2015-10-01 A: S1 20 used 16.1
    2015-10-02 A: S1 20 16.1
    2026-04-01 B: S1 20 used 19
    2026-09-27 B: S1 20 19
    2026-04-01 C: S1 20 used 19
    2026-09-28 C: S1 20 19
    2026-04-01 D: S1 20 new
    2026-09-28 D: S1 20 19.8
    """)
  expect rows == """
    mooring  work     part  size    mm  measured    mm/year  reaches limit  notes
    A        measure  S1    20.0  16.1  2015-10-02     0.00  not wearing    measure S1 again
    B        measure  S1    20.0  19.0  2026-09-27     0.00  not wearing    measure S1 again
    D        later    S1    20.0  19.8  2026-09-28     0.41  2036-02-08
    C        later    S1    20.0  19.0  2026-09-28     0.00  not wearing
    """
}

test "a spot has to have been measured within 1,095 days of the deadline" {
  rows = rows_for("""
    2023-11-01 A: S1 25 new 25
    2024-11-01 A: S1 25 24.8
    2023-11-01 B: S1 25 new 25
    2024-10-31 B: S1 25 24.8
    2022-10-01 C: C1 32x12 new
    2023-10-01 C: C1 32x12 31.9@0 31.8@6 31.7@12
    2026-10-01 C: C1 32x12 30.8@12
    """)
  expect rows == """
    mooring  work     part        size    mm  measured    mm/year  reaches limit  notes
    C        measure  C1 at 12 m  32.0  30.8  2026-10-01     0.30  2044-01-31     measure C1 again at 0 m, 6 m
    B        measure  S1          25.0  24.8  2024-10-31     0.20  2048-10-25     measure S1 again
    A        later    S1          25.0  24.8  2024-11-01     0.20  2048-11-19
    """
}

test "a turned chain has to be measured twice where it now hangs" {
  rows = rows_for("""
    2024-10-01 A: C1 20x8 new
    2025-10-01 A: C1 20x8 rev 18@8
    2026-10-01 A: C1 20x8 18@0 18@8
    2024-10-01 B: C1 20x8 new
    2025-10-01 B: C1 20x8 rev 20@0 19@8
    2026-10-01 B: C1 20x8 19@0 19@8
    """)
  expect rows == """
    mooring  work     part       size    mm  measured    mm/year  reaches limit  notes
    A        measure  C1 at 0 m  20.0  18.0  2026-10-01     1.00  2028-09-30     measure C1 again at 0 m
    B        later    C1 at 0 m  20.0  19.0  2026-10-01     1.00  2029-09-30
    """
}

test "a turned chain's spots trade rates with their partners" {
  rows = rows_for("""
    2023-10-01 A: C1 20x8 new
    2026-10-01 A: C1 20x8 rev 19.7@0 19.1@4 16.7@8
    2022-10-01 B: C1 20x8 new
    2025-10-01 B: C1 20x8 rev 19.7@0 16.7@8
    2026-10-01 B: C1 20x8 18.6@0 16.6@8
    2024-10-01 C: C1 20x8 new
    2026-06-01 C: C1 20x8 17@0 19.5@8
    2026-10-01 C: C1 20x8 rev
    2022-10-01 D: C1 20x8 new
    2025-10-01 D: C1 20x8 rev 16.7@8
    2026-10-01 D: C1 20x8 16.6@8
    2023-10-01 E: C1 20x8 new
    2026-10-01 E: C1 20x7 rev cut:1/0 19.7@0 16.7@7
    """)
  expect rows == """
    mooring  work         part       size    mm  measured    mm/year  reaches limit  notes
    E        this winter  C1 at 7 m  20.0  16.7  2026-10-01     1.10  2027-05-21     measure C1 again at 0 m, 7 m
    D        this winter  C1 at 8 m  20.0  16.6  2026-10-01     0.85  2027-06-15
    C        measure      C1 at 8 m  20.0  17.0  2026-06-01     0.30  2028-01-28     measure C1 again at 0 m, 8 m
    A        measure      C1 at 0 m  20.0  19.7  2026-10-01     1.10  2030-02-10     measure C1 again at 0 m, 4 m, 8 m
    B        later        C1 at 0 m  20.0  18.6  2026-10-01     1.10  2029-02-09
    """
}

test "a trade takes 180 days of measurements before the turn, and ends with 180 after it" {
  rows = rows_for("""
    2023-04-01 A: C1 20x8 new
    2026-04-01 A: C1 20x8 rev 19.7@0 16.7@8
    2026-09-27 A: C1 20x8 19.5@0 16.7@8
    2023-04-01 B: C1 20x8 new
    2026-04-01 B: C1 20x8 rev 19.7@0 16.7@8
    2026-09-28 B: C1 20x8 19.5@0 16.7@8
    2023-04-01 C: C1 20x8 new
    2026-04-01 C: C1 20x8 rev 19.7@0 16.7@8
    2026-09-27 C: C1 20x8 19.5@0 16.4@8
    2026-04-01 D: C1 20x8 used 17.4@0 19.8@8
    2026-09-27 D: C1 20x8 rev 19.7@0 16.9@8
    2026-04-01 E: C1 20x8 used 17.4@0 19.8@8
    2026-09-28 E: C1 20x8 rev 19.7@0 16.9@8
    """)
  expect rows == """
    mooring  work         part       size    mm  measured    mm/year  reaches limit  notes
    C        this winter  C1 at 8 m  20.0  16.4  2026-09-27     0.61  2027-05-23     measure C1 again at 0 m, 8 m
    D        this winter  C1 at 8 m  20.0  16.9  2026-09-27     1.02  2027-08-15     measure C1 again at 0 m, 8 m
    A        measure      C1 at 0 m  20.0  19.5  2026-09-27     1.10  2029-12-02     measure C1 again at 0 m, 8 m
    E        measure      C1 at 0 m  20.0  19.7  2026-09-28     1.01  2030-05-22     measure C1 again at 0 m, 8 m
    B        later        C1 at 0 m  20.0  19.5  2026-09-28     0.41  2035-05-14
    """
}

test "the first measurement after a turn can raise the rate" {
  rows = rows_for("""
    2019-10-01 A: C1 20x8 new
    2025-10-01 A: C1 20x8 17@0 19.7@8
    2025-12-01 A: C1 20x8 rev
    2026-10-01 A: C1 20x8 16.7@0 16.9@8
    2022-10-01 B: C1 20x8 new
    2025-10-01 B: C1 20x8 17@0 19.7@8
    2026-03-01 B: C1 20x8 rev
    2026-10-01 B: C1 20x8 19.2@0 16.5@8
    2022-10-01 C: C1 20x8 new
    2026-06-01 C: C1 20x8 17@0 19.7@8
    2026-09-01 C: C1 20x8 rev
    2026-10-01 C: C1 20x8 19.6@0 16.7@8
    2019-10-01 D: C1 20x8 new
    2025-10-01 D: C1 20x8 17@0 19.7@8
    2025-12-01 D: C1 20x8 rev
    2026-10-01 D: C1 20x8 19.5@0 17@8
    """)
  expect rows == """
    mooring  work         part       size    mm  measured    mm/year  reaches limit  notes
    A        this winter  C1 at 0 m  20.0  16.7  2026-10-01     3.60  2026-12-10     measure C1 again at 0 m, 8 m
    B        measure      C1 at 8 m  20.0  16.5  2026-10-01     0.17  2029-09-05     measure C1 again at 0 m, 8 m
    C        measure      C1 at 8 m  20.0  16.7  2026-10-01     0.20  2030-03-14     measure C1 again at 0 m, 8 m
    D        measure      C1 at 0 m  20.0  19.5  2026-10-01     0.50  2033-10-01     measure C1 again at 0 m, 8 m
    """
}

test "a part that was borrowed or cut has to be measured twice where it now hangs" {
  rows = rows_for("""
    2023-10-01 A: C1 20x8 new; S1 20 new
    2025-10-01 A: C1 20x8 19.6@0 19.8@4 19.9@8; S1 20 19.8
    2026-10-01 A: lifted
    2026-10-02 B: C1 20x6 from:A/C1@2025-10-01 cut:2/0 19.7@2 19.9@6; S1 20 from:A/S1@2025-10-01 19.7; S2 25 new 25
    2024-10-01 C: C1 20x8 new
    2025-10-01 C: C1 20x7 cut:0/1 19.5@0
    2026-03-01 C: C1 20x7 19.3@0
    """)
  expect rows == """
    mooring  work     part       size    mm  measured    mm/year  reaches limit  notes
    C        measure  C1 at 0 m  20.0  19.3  2026-03-01     0.50  2032-10-27     measure C1 again at 0 m
    B        measure  C1 at 2 m  20.0  19.7  2026-10-02     0.20  2045-04-06     S2 has no rate yet; measure C1 again at 2 m, 6 m; measure S1 again
    """
}

test "a part has moved if the length of chain below it has changed" {
  rows = rows_for("""
    2024-10-01 A: C1 20x8 new; C2 20x8 used 16.9@0 16.9@8
    2026-10-01 A: C1 20x8 18@0 18@8; C2 20x8 16.7@0 16.7@8
    2026-10-02 A: C2 20x8; C1 20x8
    2023-10-01 B: C1 20x8 new; C2 20x8 used 16.9@0 16.9@8
    2025-10-01 B: C1 20x8 18@0 18@8; C2 20x8 16.7@0 16.7@8
    2025-10-02 B: C2 20x8
    2026-10-01 B: C2 20x8
    2024-10-01 C: S1 20 new; C1 30x8 new; S2 20 used 16.9
    2026-10-01 C: S1 20 18; C1 30x8 28@0 29.8@8; S2 20 16.7
    2026-10-02 C: S2 20; C1 30x8; S1 20
    2023-10-01 D: C1 20x8 new; C2 20x8 used 16.9@0 16.9@8
    2025-10-01 D: C1 20x1 cut:7/0 18@0 18@1; C2 20x8 16.7@0 16.7@8
    2026-10-01 D: C1 20x1 17.5@0 17.5@1; C2 20x8
    2023-10-01 E: C1 20x8 new; S1 20 new; S2 20 new
    2025-10-01 E: C1 20x5 new; C2 20x3 new; S2 20 19.6; S1 20 19.4
    2026-10-01 E: C1 20x5 19.8@0; C2 20x3 19.9@0; S2 20; S1 20
    2023-10-01 F: C1 20x8 new; S1 20 new
    2025-10-01 F: S1 20 19.8; C1 20x8 19.6@0
    2026-10-01 F: S1 20 19.2; C1 20x8
    """)
  expect rows == """
    mooring  work     part       size    mm  measured    mm/year  reaches limit  notes
    D        measure  C1 at 0 m  20.0  17.5  2026-10-01     0.83  2028-07-19     measure C2 again at 0 m, 8 m
    A        measure  C1 at 0 m  20.0  18.0  2026-10-01     1.00  2028-09-30     measure C2 again at 0 m, 8 m; measure C1 again at 0 m, 8 m
    C        measure  S1         20.0  18.0  2026-10-01     1.00  2028-09-30     measure S2 again; measure S1 again
    B        measure  C2 at 0 m  20.0  16.7  2025-10-01     0.10  2032-10-02     measure C2 again at 0 m, 8 m
    F        later    S1         20.0  19.2  2026-10-01     0.60  2032-01-29
    E        later    S1         20.0  19.4  2025-10-01     0.30  2037-02-02
    """
}

test "a worn-out part, or one with no rate, gets no note to measure it again" {
  rows = rows_for("""
    2026-10-01 A: S1 25 used 24.8
    2026-10-03 A: S1 25 24.7
    2020-10-01 B: S1 20 new; C1 20x8 new
    2021-10-01 B: S1 20 16; C1 20x8 19.9@0
    2020-10-01 C: S1 20 new 20; C1 20x8 used 19@0
    """)
  expect rows == """
    mooring  work         part       size    mm  measured    mm/year  reaches limit  notes
    B        now          S1         20.0  16.0  2021-10-01     4.00  already        measure C1 again at 0 m
    A        this winter  S1         25.0  24.7  2026-10-03    18.26  2027-01-05     measure S1 again
    C        measure      C1 at 0 m  20.0  19.0  2020-10-01        -  unknown        S1 has no rate yet
    """
}

test "parts that were left off are named after the loans" {
  rows = rows_for("""
    2024-10-01 A: C1 20x8 new; S1 20 new; S2 25 new
    2025-10-01 A: C1 20x8 19.5@0; S1 20 19; S2 25 24.5
    2026-10-01 A: C1 20x8 19@0 # kinked; S1 20 14; S2 25 24
    2024-10-01 B: C1 20x8 new; S1 20 new; S2 20 new
    2025-10-01 B: C1 20x8 19.6@0; S1 20 19.6; S2 20 19.6
    2026-01-05 B: C1 20x8 19.5@0; S2 20 19.5
    2026-01-05 C: S1 20 from:B/S1 19.5
    2026-10-01 C: S1 20 19.2
    2026-10-02 D: S1 20 from:B/S2 19.2
    """)
  expect rows == """
    mooring  work     part       size    mm  measured    mm/year  reaches limit  notes
    B        now      C1 at 0 m  20.0  19.5  2026-01-05     0.40  2034-11-06     S2 went to D/S1 on 2026-10-02; S1 was left off on 2026-01-05
    A        measure  C1 at 0 m  20.0  19.0  2026-10-01     0.50  2032-09-29     S1 was left off on 2026-10-01; S2 was left off on 2026-10-01
    D        measure  S1         20.0  19.2  2026-10-02     0.41  2034-08-21     measure S1 again
    C        later    S1         20.0  19.2  2026-10-01     0.41  2034-08-09
    """
}

test "a replaced or relabeled part wasn't left off, and the next line ends a warning" {
  rows = rows_for("""
    2024-10-01 A: S1 20 new; S2 20 new
    2025-10-01 A: S1 20 19.5
    2026-10-01 A: S1 20 19
    2025-10-01 B: S1 20 new
    2026-10-01 B: S1 20 new 20
    2025-10-01 C: S1 20 new
    2026-10-01 C: S2 20 from:C/S1 19.5
    2025-10-01 D: S1 20 new; S2 20 new
    2026-10-01 D: S1 20 19.5; S3 20 new
    2025-10-01 E: S1 20 new
    2026-10-01 E: lifted
    """)
  expect rows == """
    mooring  work     part  size    mm  measured    mm/year  reaches limit  notes
    C        measure  S2    20.0  19.5  2026-10-01     0.50  2033-09-29     measure S2 again
    D        measure  S1    20.0  19.5  2026-10-01     0.50  2033-09-29     S2 was left off on 2026-10-01; S3 has no rate yet
    B        measure  S1    20.0  20.0  2026-10-01        -  unknown
    A        later    S1    20.0  19.0  2026-10-01     0.50  2032-09-29
    """
}

test "a lifted mooring's parts that are at their limits are named after the table" {
  rows = rows_for("""
    2022-04-01 A: C1 20x8 new; S1 25 new; S2 20 new
    2026-10-01 A: C1 20x8 15@0 19@8; S1 25 18; S2 20 19.5
    2026-10-02 A: lifted
    2022-10-01 B: S1 25 new; S2 20 new
    2026-10-01 B: S1 25 20.4; S2 20 16
    2026-10-02 B: lifted
    2026-10-03 C: S1 20 from:B/S2@2026-10-01
    2021-10-01 D: S1 25 new
    2025-10-01 D: S1 25 20
    2025-11-01 D: lifted
    2021-10-01 E: S1 25 new
    2025-10-01 E: S1 25 20
    2025-10-31 E: lifted
    2026-10-01 E: lifted
    """)
  expect rows == """
    mooring  work  part  size    mm  measured    mm/year  reaches limit  notes
    C        now   S1    20.0  16.0  2026-10-01     1.00  already

    A is lifted: C1 is at its limit
    A is lifted: S1 is at its limit
    D is lifted: S1 is at its limit
    """
}

test "a lifted mooring's parts come from the seabed up, and only until it's laid again" {
  lifted = """
    2026-01-01 B: S1 20 used 16
    2026-10-01 B: S2 20 used 16; C1 20x7 used 19@7; S1 20; S3 20 used 16
    2026-10-02 B: lifted
    2026-10-01 A: C1 20x8 used 15@0 19@8; S9 20 used 16
    2026-10-02 A: C1 20x7 cut:1/0; S1 20 from:A/S9
    2026-10-03 A: lifted
    2026-10-01 C: lifted
    """
  expect rows_for(lifted).lines()[1..] == [
    "",
    "A is lifted: S1 is at its limit",
    "B is lifted: S2 is at its limit",
    "B is lifted: S1 is at its limit",
    "B is lifted: S3 is at its limit",
  ]

  laid = "2026-11-01 B: S1 25 new\n2026-11-02 B: {each("S1 25", "lifted")}"
  expect not rows_for("{lifted}\n{laid}").contains("B is lifted")
}
