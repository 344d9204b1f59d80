// One whole run of each command, on logs that bring many of the rules together.
import server/scenarios { CommandResult, run_command, write_file }
import ./main { with_log }

test "check reads several files, in any order and with any line endings" with scenarios {
  with_log([], () => {
    write_file(
      "late.log",
      "\u{feff}# the outer quay\r\n\r\n2026-10-01 b7: c1 20X7 REV cut:0/1 19.5@0; s1 25 new # crate #4\r\n2026-10-02 B3: lifted\r\n",
    )
    write_file(
      "early.log",
      "# laid in 2024\r2024-10-01 B7: C1 20x8 new; S1 25 used 23\r2024-10-01 B3: S1 25 new",
    )
    expect run_command("check late.log early.log")
      == CommandResult { stdout: "4 inspections, 4 parts, no faults\n" }
  })
}

test "history follows a chain that's turned, lifted, borrowed and cut" with scenarios {
  log = """
    2021-10-01 A: C1 20x8 new 20@0 20@8; S1 25 used 23
    2022-10-01 A: C1 20x8 rev 19.8@0 19.4@4 18@8; S1 25 22.5
    2023-10-01 A: lifted
    2024-04-01 B: C2 20x6.5 from:A/C1@2022-10-01 cut:0/1.5 18.9@0 19.2@4; S1 22 new
    2025-10-01 B: C2 20x6.5 18@0; S1 22 21.1
    2026-10-01 B: C2 20x6.5 new; S1 22 20.5
    """
  with_log([log], () => {
    expect run_command("history log --mooring b") == CommandResult {
      stdout: """
        A/C1@2021-10-01: 20.0 mm chain, ashore since 2026-10-01
        date         place   work                  0 m   4 m   8 m
        2021-10-01   A/C1    new                  20.0     -  20.0
        2022-10-01   A/C1    turned               18.0  19.4  19.8
        2023-10-01   ashore
        2024-04-01   B/C2    moved, cut to 6.5 m     -  19.2  18.9
        2025-10-01   B/C2                            -     -  18.0
        2026-10-01   ashore
        last height                                cut   4 m   0 m

        B/S1@2024-04-01: 22.0 mm shackle, now at B/S1
        date        place  work    mm
        2024-04-01  B/S1   new      -
        2025-10-01  B/S1         21.1
        2026-10-01  B/S1         20.5

        B/C2@2026-10-01: 20.0 mm chain, now at B/C2
        date        place  work
        2026-10-01  B/C2   new

        """,
    }
  })
}

test "work refuses a log that has one part in two moorings" with scenarios {
  log = """
    2026-10-01 A: S1 20 19
    2024-10-01 A: S1 20 new
    2025-10-01 B: S4 20 from:A/S1 19.5
    """
  with_log([log], () => {
    expect run_command("work log --until 2027-11-01") == CommandResult {
      exit_code: 1,
      stderr: "log:1: S1 went to B/S4 on 2025-10-01, and can't be in two places\n",
    }
  })
}

test "compare finds no difference where both readers refuse a line" with scenarios {
  log = """
    2025-10-06 B7: C1 32x10 31.7@0 30.6@10; S1 25 24.2; C2 20x6 from:B3/C2 cut:0/2 18.5@0 18.8@4 # borrowed
    2025-10-06 b3: LIFTED
    # neither reader takes the next line
    2025-10-07 B9: S1 28 rev
    """
  with_log([log], () => {
    expect run_command("compare log") == CommandResult { stdout: "3 lines, no differences\n" }
  })
}

test "a sheet has each mooring in the water, as it now stands" with scenarios {
  log = """
    2024-10-01 A: C1 12.7x6.25 new 12.7@0; S1 9.5 used 9; C2 20.0x8.00 new
    2026-10-01 A: C2 20x7.5 rev cut:0.5/0 19@0; S1 9.5 8.8; C1 12.7x6.25
    2025-10-01 B: S1 25 new
    2025-10-01 C: S1 25 new
    2026-10-01 C: lifted
    2026-10-02 D: S2 25 from:B/S1 24.5
    """
  with_log([log], () => {
    expect run_command("sheet log --date 2027-01-05") == CommandResult {
      stdout: """
        2027-01-05 A: C2 20x7.5; S1 9.5; C1 12.7x6.25
        # B: S1 went to D/S2 on 2026-10-02
        2027-01-05 D: S2 25

        """,
    }
  })
}

test "the work list has loans, worn parts and doubtful measurements in their order" with scenarios {
  log = """
    2025-10-01 A: S1 20 new
    2026-10-01 B: S1 20 from:A/S1 19
    2024-10-01 C: S1 20 new; S2 30 new; C1 20x8 new
    2026-10-01 C: S1 20 14; S2 30 20; C1 20x8 15@0
    2020-10-01 D: S1 20 new
    2021-10-01 D: S1 20 18
    2021-10-11 D: lifted
    2026-04-01 D: S1 20 from:D/S1@2021-10-01
    2024-10-01 E: C1 20x8 used 19@8
    2026-10-01 E: C1 20x8 17@0 19@8
    2024-10-01 F: S1 20 new
    2026-10-01 F: S1 20 20.4
    """
  with_log([log], () => {
    expect run_command("work log --limit 70 --until 2027-11-01") == CommandResult {
      stdout: """
        Work list for a limit of 70% of size, to last until 2027-11-01

        mooring  work     part       size    mm  measured    mm/year  reaches limit  notes
        A        now      -             -     -  -                 -  -              S1 went to B/S1 on 2026-10-01
        C        now      S2         30.0  20.0  2026-10-01     5.00  already        S1 is at its limit too; C1 is due 2027-02-24
        D        measure  S1         20.0  18.0  2021-10-01     2.00  2028-03-21     measure S1 again
        B        measure  S1         20.0  19.0  2026-10-01     1.00  2031-09-30     measure S1 again
        E        measure  C1 at 0 m  20.0  17.0  2026-10-01        -  unknown        measure C1 again at 0 m
        F        later    S1         20.0  20.4  2026-10-01     0.00  not wearing

        """,
    }
  })
}

test "a plan fits parts that were measured the day before they were replaced, if they'd last"
    with scenarios {
  log = """
    2021-10-01 A: C1 20x8 new; S1 25 new; S2 20 new
    2026-10-01 A: C1 20x8 16@0 16.5@8; S1 25 20; S2 20 16
    2021-10-01 X: C1 20x12 new; S1 25 new; S2 20 new
    2025-10-01 X: C1 20x12 17@0 19.2@6 19.6@12; S1 25 24.2; S2 20 19
    2026-09-30 X: C1 20x12 15.9@0 19@6 19.5@12; S1 25 24; S2 20 15.8
    2026-10-01 X: C1 20x12 new; S1 25 new; S2 20 new
    """
  with_log([log], () => {
    expect run_command("plan log --date 2027-01-05 --until 2027-11-01") == CommandResult {
      stdout: """
        2027-01-05 A: C1 20x8 from:X/C1@2026-09-30 cut:4/0; S1 25 from:X/S1@2026-09-30; S2 20 new
        # order shackle 20: 1

        """,
    }
  })
}

test "a plan's day can't be after a deadline that's given" with scenarios {
  log = "2026-10-01 A: S1 20 used 16"
  with_log([log], () => {
    expect run_command("plan log --date 2027-01-05 --until 2027-01-04") == CommandResult {
      exit_code: 2,
      stderr: "moorings: --date can't be after the deadline, 2027-01-04\n",
    }
  })
}
