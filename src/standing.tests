import ./harbor { recorded }

test "moorings come in order of name, and a loan names the first borrower" {
  moorings = recorded([
    "2020-10-01 C: S1 20 new",
    "2021-10-01 B: S2 20 from:C/S1",
    "2022-10-01 A: S3 20 from:B/S2",
  ]).moorings()

  expect moorings.map(mooring => mooring.name) == ["A", "B", "C"]
  expect moorings[2].loans.map(loan => loan.message()) == ["S1 went to B/S2 on 2021-10-01"]
}

// Returns the warnings of A, which had three shackles before these lines.
fn warnings_after(lines: [Text]) -> List<Text> {
  laid: List<Text> = ["2020-10-01 A: S3 20 new; S1 20 new; S2 20 new"]
  recorded(laid + lines).standing("A").warnings()
}

test "parts that were left off come in the earlier line's order, until the next line" {
  expect warnings_after([]).is_empty()
  expect warnings_after(["2021-10-01 A: S2 20"])
    == ["S3 was left off on 2021-10-01", "S1 was left off on 2021-10-01"]
  expect warnings_after(["2021-10-01 A: S2 20", "2021-10-02 A: S2 20"]).is_empty()
  expect warnings_after(["2021-10-01 A: lifted", "2021-10-02 A: S4 20 new"]).is_empty()
}

test "a part wasn't left off if the last line has it or its label" {
  kept = "2021-10-01 A: S3 20; S1 20"
  expect warnings_after(["{kept}; S2 20 new"]).is_empty()
  expect warnings_after(["{kept}; S4 20 from:A/S2"]).is_empty()
  expect warnings_after(["2021-10-01 A: S3 20; S1 20 from:A/S2"]).is_empty()
  expect warnings_after(["{kept}; S4 20 new"]) == ["S2 was left off on 2021-10-01"]
}

test "a part that was lent and not replaced was left off, whichever line is first" {
  (lender, borrower) = ("2021-10-01 A: S3 20; S1 20", "2021-10-01 B: S1 20 from:A/S2")
  expect warnings_after(each([lender, borrower], [borrower, lender]))
    == ["S2 was left off on 2021-10-01"]
}

test "a part that changed its label and was then lent wasn't left off" {
  expect warnings_after(["2021-10-01 A: S3 20; S4 20 from:A/S2", "2021-10-02 B: S1 20 from:A/S4"])
    == ["S4 went to B/S1 on 2021-10-02", "S1 was left off on 2021-10-01"]
}
