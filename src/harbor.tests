import ./reader

pub fn recorded(lines: [Text]) -> Harbor {
  var harbor = Harbor()
  for line in lines { harbor.record(reader.read(line)) }
  harbor
}

// Returns the places that each part has been in, with a last word for a part that's ashore.
fn travels(lines: [Text]) -> List<Text> {
  recorded(lines).parts.map(part => {
    places = part.visits.map(visit => "{visit.place()}").join(" ")
    if part.last().until is none { places } else { "{places} ashore" }
  })
}

const start: List<Text> = ["2020-10-01 A: S1 20 new", "2020-10-01 B: S1 20 new"]

test "later lines follow a replacement, and not the part that it replaced" {
  expect travels(start + ["2021-10-01 A: S1 20 new", "2022-10-01 A: S1 20"])
    == ["A/S1 ashore", "B/S1", "A/S1 A/S1"]
}

test "two moorings swap parts in one day, and swap them back" {
  swaps = ["2021-10-01", "2022-10-01"].flat_map(day => {
    lines: List<Text> = ["{day} A: S1 20 from:B/S1", "{day} B: S1 20 from:A/S1"]
    lines
  })

  expect travels(start + swaps) == ["A/S1 B/S1 A/S1", "B/S1 A/S1 B/S1"]
}

test "a part borrowed on the day that it's replaced is the old one, whichever line is first" {
  (lender, borrower) = ("2021-10-01 A: S1 20 new", "2021-10-01 B: S1 20 from:A/S1")
  expect travels(start + each([lender, borrower], [borrower, lender]))
    == ["A/S1 B/S1", "B/S1 ashore", "A/S1"]
}

test "a part borrowed after it was replaced needs a date" {
  replaced = start + ["2021-10-01 A: S1 20 new"]
  expect travels(replaced + ["2021-10-02 B: S1 20 from:A/S1"]) fails Conflict {
    reason: :ambiguous(_, _, _),
    ..,
  }

  expect travels(replaced + ["2021-10-02 B: S1 20 from:A/S1@2020-10-01"])
    == ["A/S1 B/S1", "B/S1 ashore", "A/S1"]
  expect travels(replaced + ["2021-10-02 B: S1 20 from:A/S1@2021-10-01"])
    == ["A/S1 ashore", "B/S1 ashore", "A/S1 B/S1"]
}

test "a date is still needed if the old part is taken on the same day, whichever line is first" {
  replaced = start + ["2021-10-01 A: S1 20 new"]
  (dated, undated) = ("2022-10-01 B: S1 20 from:A/S1@2020-10-01", "2022-10-01 C: S1 20 from:A/S1")
  expect recorded(replaced + each([dated, undated], [undated, dated])) fails Conflict {
    reason: :ambiguous(_, _, _),
    ..,
  }

  expect travels(replaced + [dated, "2022-10-02 C: S1 20 from:A/S1"])
    == ["A/S1 B/S1", "B/S1 ashore", "A/S1 C/S1"]
}

test "a part that comes ashore today is borrowed from where it was, whichever line is first" {
  lent = start + ["2021-10-01 B: S1 20 from:A/S1"]
  (lifted, stale) = ("2022-10-01 B: lifted", "2022-10-01 C: S1 20 from:A/S1")
  expect recorded(lent + each([lifted, stale], [stale, lifted])) fails Conflict {
    reason: :in_use(_),
    ..,
  }

  expect travels(lent + [lifted, "2022-10-02 C: S1 20 from:A/S1"])
    == ["A/S1 B/S1 C/S1", "B/S1 ashore"]
}

test "a part that was lent is no longer in the lender" {
  lent = start + ["2021-10-01 B: S1 20 from:A/S1"]
  expect recorded(lent + [each("2021-10-01", "2022-10-01") + " A: S1 20"]) fails Conflict {
    reason: :moved_away(_, _),
    ..,
  }

  expect recorded(
    lent + [each("2021-10-01", "2022-10-01") + " C: S1 20 from:A/S1"]
  ) fails Conflict { reason: :in_use(_), .. }
}

test "a part can't be both kept and lent" {
  expect recorded(start + ["2021-10-01 A: S1 20", "2021-10-01 B: S1 20 from:A/S1"]) fails Conflict {
    reason: :mismatch(:listed_that_day(_)),
    ..,
  }

  expect recorded(start + ["2021-10-01 A: S1 20; S2 20 from:A/S1"]) fails Conflict {
    subject: "S2",
    reason: :mismatch(:listed_that_day(_)),
  }
}

test "a lifted mooring's parts have to be named to go back" {
  lifted = start + ["2021-10-01 A: lifted"]
  expect recorded(lifted + ["2022-04-01 A: S1 20"]) fails Conflict { reason: :unmarked, .. }
  expect travels(lifted + ["2022-04-01 A: S1 20 from:A/S1@2020-10-01"]) == ["A/S1 A/S1", "B/S1"]
}

test "a name that the log doesn't know is refused" {
  expect recorded(start + ["2021-10-01 C: S1 20"]) fails Conflict { reason: :unmarked, .. }
  expect recorded(start + ["2021-10-01 A: S2 20"]) fails Conflict { reason: :unmarked, .. }
  expect recorded(
    start + ["2021-10-01 A: S1 20 from:" + each("C/S1", "B/S1@2020-10-02")]
  ) fails Conflict { reason: :no_inspection(_), .. }
  expect recorded(start + ["2021-10-01 A: S1 20 from:B/S2"]) fails Conflict {
    reason: :not_listed(_, _),
    ..,
  }
}

test "a mooring has one inspection a day" {
  expect recorded(start + ["2020-10-01 A: lifted"]) fails Conflict { reason: :inspected_twice, .. }
}
