// These tests run the real main on a simulated machine.
import server/scenarios { CommandResult, run_command, write_file }
import ./legacy { Legacy }

// Runs a test's commands on a machine where the file "log" has these lines.
pub fn with_log(lines: [Str], scene: fn()) {
  scenarios.run(main, autostart: false, files: [("log", lines.join("\n"))], scene)
}

test "comments, blank lines, a byte-order mark and CR LF are allowed" with scenarios {
  with_log(["\u{feff}# Søndre quay\r", "\r", "2024-10-03 B7: S1 25 new # greased\r"], () => {
    expect run_command("check log") == CommandResult { stdout: "1 inspection, 1 part, no faults\n" }
  })
}

test "a comment runs from the first # on its line" with scenarios {
  with_log(["2024-10-03 B7: S1 25 new # from crate #4"], () => {
    expect run_command("check log") == CommandResult { stdout: "1 inspection, 1 part, no faults\n" }
  })
}

test "every unreadable line is reported, in every file" with scenarios {
  with_log(["# B7", "2024-10-03 B7: S1 25 nwe", "2024-10-03 B8: S1 25 new"], () => {
    write_file("more", "2024-13-03 B9: S1 25 new")
    expect run_command("check log more") == CommandResult {
      exit_code: 1,
      stderr: """
        log:2: expected new, used or from: on a shackle, but found 'NWE'
        more:1: expected a date such as 2024-10-03, but found '2024-13-03'

        """,
    }
  })
}

test "every senseless field is reported" with scenarios {
  with_log(["2024-10-03 B7: C1 20x8 new 20@9; S1 25 new 52"], () => {
    expect run_command("check log") == CommandResult {
      exit_code: 1,
      stderr: """
        log:1: C1 is measured at 9.00 m, which is past its end
        log:1: S1 measures 52.0 mm, which is too thick for its size

        """,
    }
  })
}

test "lines are followed in date order, up to the first conflict" with scenarios {
  with_log(["2023-10-01 A: S1 20", "2022-10-01 A: S1 20", "2020-10-01 A: S1 20 new"], () => {
    write_file("more", "2021-10-01 B: S4 20 from:A/S1")
    expect run_command("check log")
      == CommandResult { stdout: "3 inspections, 1 part, no faults\n" }
    expect run_command("check log more") == CommandResult {
      exit_code: 1,
      stderr: "log:2: S1 went to B/S4 on 2021-10-01, and can't be in two places\n",
    }
  })
}

test "the order of the files doesn't change a report" with scenarios {
  with_log(["2020-10-01 B: S1 20 new", "2021-10-01 A: S1 20 from:B/S1 19"], () => {
    write_file("more", "2020-10-01 A: S1 25 new\n2021-10-01 B: S1 25 from:A/S1 24")
    command = each("check", "history", "work")
    forward = run_command("{command} log more")
    expect forward.exit_code == 0
    expect run_command("{command} more log") == forward
  })
}

test "history takes a mooring's name in either case, if the logs have it" with scenarios {
  with_log(["2020-10-01 A: S1 20 new", "2020-10-01 B: S1 25 new"], () => {
    expect run_command("history log").stdout.count("shackle") == 2
    expect run_command("history log --mooring b") == CommandResult {
      stdout: """
        B/S1@2020-10-01: 25.0 mm shackle, now at B/S1
        date        place  work
        2020-10-01  B/S1   new

        """,
    }

    expect run_command("history log --mooring C")
      == CommandResult { exit_code: 2, stderr: "moorings: the logs have no C\n" }
  })
}

test "work takes a limit and a deadline" with scenarios {
  with_log(["2021-01-01 A: S1 20 new", "2022-01-01 A: S1 20 18"], () => {
    expect run_command("work log").stdout.starts_with("Work list for a limit of 80% of size")
    expect run_command("work log --limit 70 --until 2023-11-01") == CommandResult {
      stdout: """
        Work list for a limit of 70% of size, to last until 2023-11-01

        mooring  work   part  size    mm  measured    mm/year  reaches limit  notes
        A        later  S1    20.0  18.0  2022-01-01     2.00  2024-01-01

        """,
    }

    expect run_command("work log --limit 100").exit_code == 2
  })
}

test "plan takes a limit and a deadline, with the same defaults as work" with scenarios {
  with_log(["2025-01-01 A: S1 20 new", "2026-01-01 A: S1 20 18"], () => {
    replaced = CommandResult { stdout: "2026-12-01 A: S1 20 new\n# order shackle 20: 1\n" }
    expect run_command("plan log --date 2026-12-01") == replaced
    expect run_command("plan log --date 2026-12-01 --limit 70 --until 2028-01-01") == replaced
    expect run_command("plan log --date 2026-12-01 {each("--limit 70", "--until 2026-12-01")}")
      == CommandResult { stdout: "# nothing to order\n" }
  })
}

test "a plan's day is after every line, and not after the deadline" with scenarios {
  lines = ["2025-10-01 A: S1 20 used 16", "2025-10-01 B: S1 20 new", "2026-10-01 B: lifted"]
  with_log(lines, () => {
    expect run_command("plan log --date 2026-10-01 --until 2027-11-01")
      == CommandResult { exit_code: 2, stderr: "moorings: B needs a --date after 2026-10-01\n" }
    expect run_command("plan log --date {each("2026-10-02", "2027-11-01")}").exit_code == 0
    expect run_command("plan log --date 2027-11-02") == CommandResult {
      exit_code: 2,
      stderr: "moorings: --date can't be after the deadline, 2027-11-01\n",
    }
  })
}

test "no report is made from a log that contradicts itself" with scenarios {
  with_log(["2021-01-01 A: S1 20 new", "2022-01-01 A: S1 25"], () => {
    dated = "{each("sheet", "plan")} log --date 2023-01-01"
    expect run_command(each("history log", "work log", dated)) == CommandResult {
      exit_code: 1,
      stderr: "log:2: S1 was of size 20.0 mm before: is a mark missing?\n",
    }
  })
}

test "an inspection with a mistyped year isn't used" with scenarios {
  with_log(["2021-01-01 A: S1 20 new", "2202-01-01 A: S1 20 17"], () => {
    command = each("check log", "history log", "work log", "sheet log --date 2300-01-01")
    expect run_command(command)
      == CommandResult { exit_code: 1, stderr: "log:2: 2202-01-01 is in the future\n" }
  })
}

// The simulated clock starts on 2027-03-01.
test "the clock sets the default deadline, and the last day that a line may have" with scenarios {
  with_log(["2027-03-02 A: S1 20 new"], () => {
    expect run_command("work log").stdout.lines()[0].ends_with("to last until 2027-11-01")

    write_file("more", "2027-03-03 B: S1 20 new")
    expect run_command("work log more")
      == CommandResult { exit_code: 1, stderr: "more:1: 2027-03-03 is in the future\n" }
  })
}

test "no sheet is printed for too early a day, or if Python writes a wrong line" with scenarios {
  with_log(["2021-01-01 A: S1 20 new"], () => {
    expect run_command("sheet log --date 2021-01-01")
      == CommandResult { exit_code: 2, stderr: "moorings: A needs a --date after 2021-01-01\n" }

    Legacy.write.answer_next("nonsense")
    expect run_command("sheet log --date 2021-01-02") == CommandResult {
      exit_code: 3,
      stderr: "moorings: the Python module wrote a wrong line: nonsense\n",
    }
  })
}

test "compare fails if the readers differ" with scenarios {
  with_log(["2021-01-01 A: lifted"], () => {
    Legacy.read.answer_next(none)
    expect run_command("compare log") == CommandResult {
      exit_code: 1,
      stderr: "log:1: the old reader refuses it, but the new one reads '2021-01-01 A: lifted'\n",
    }
  })
}

test "a missing file or a wrong command line exits with 2" with scenarios {
  with_log([], () => {
    expect run_command("check x")
      == CommandResult { exit_code: 2, stderr: "moorings: \"x\": no such file or folder\n" }
    expect run_command("check").exit_code == 2
  })
}
