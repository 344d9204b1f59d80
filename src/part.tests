import ./reader

// Follows the one part that each line lists.
fn followed(lines: [Str]) -> Part {
  first = reader.read(lines[0])
  var part = Part(first.date, first.mooring, first.entries[0], chain_below: 0)
  for line in lines[1..] {
    next = reader.read(line)
    part.inspect(next.date, next.mooring, next.entries[0], chain_below: 0)
  }

  part
}

fn a_year_later(entry: Str) -> Part {
  followed(["2020-10-01 B1: C1 20x10 used 16@0 19@10", "2021-10-01 B1: {entry}"])
}

test "a measurement after a turn and a cut is filed under the metal that was measured" {
  part = a_year_later("C1 20x8 rev cut:0/2 18.5@0 17@8")
  expect part.last().entry.readings.map(reading => part.last().spot_of(reading)) == [10, 2]
}

test "an entry that doesn't match the part is refused" {
  expect a_year_later("S1 20") fails Mismatch.other_kind(:chain)
  expect a_year_later("C1 22x10") fails Mismatch.other_size(20)
  expect a_year_later("C1 20x9") fails Mismatch.other_length(10)
  expect a_year_later("C1 20x9 cut:2/0") fails Mismatch.other_length(8)
  expect a_year_later("C1 20x1 cut:5/5") fails Mismatch.cut_away(10)
}

test "metal that grows gives away a turn that wasn't marked" {
  expect a_year_later("C1 20x10 18.5@0 15.5@10") fails Mismatch.grew(_, 16)
  expect a_year_later("C1 20x10 rev 18.5@0 15.5@10").visits.size == 2
}

test "the tolerance doesn't add up from year to year" {
  lines = ["2020-10-01 B1: S1 20 used 16", "2021-10-01 B1: S1 20 17", "2022-10-01 B1: S1 20 17.1"]
  expect followed(lines[..2]).visits.size == 2
  expect followed(lines) fails Mismatch.grew(_, 16)
}

test "a part can't be listed twice on one day" {
  expect followed([
    "2020-10-01 B1: S1 20 new",
    "2020-10-01 B2: S1 20",
  ]) fails Mismatch.listed_that_day(_)
}

test "time ashore isn't time in the water" {
  var part = followed(["2020-01-01 B1: S1 20 new"])
  part.take_ashore(Date { year: 2020, month: 1, day: 31 })
  expect not part.is_in("B1")

  part.inspect(
    Date { year: 2023, month: 1, day: 1 },
    "B2",
    Entry { label: "S4", size: 20 },
    chain_below: 0,
  )
  expect part.is_in("B2") and part.last().days_in_water == 30
}
