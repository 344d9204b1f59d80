import ./helpers { day }

test "every field is read" {
  line = "2024-10-03 B7: S1 25 new 24.9; C2 20x6.25 from:B3/C1@2020-01-31 rev cut:2/0 18.2@0 19@6"
  shackle = Entry { label: "S1", size: 25, origin: :new, readings: [Reading { thickness: 24.9 }] }
  chain = Entry {
    label: "C2",
    size: 20,
    length: 6.25,
    origin: :borrowed(Source { mooring: "B3", label: "C1", date: day("2020-01-31") }),
    is_reversed: true,
    cut: Cut { bottom: 2, top: 0 },
    readings: [Reading { thickness: 18.2, height: 0 }, Reading { thickness: 19, height: 6 }],
  }

  expect read(line)
    == Inspection { date: day("2024-10-03"), mooring: "B7", entries: [shackle, chain] }
}

test "a lifted mooring has no parts" { expect read("2024-10-03 B7: lifted").entries.is_empty() }

test "case, spacing and the order of marks are free" {
  expect read(" 2024-10-03\tb7 :c1 020.0X10.50 19@0 REV Used;s1 25 ")
    == read("2024-10-03 B7: C1 20x10.5 used rev 19@0; S1 25")
}

test "a bad heading is refused" {
  expect read("2024-10-03 B7 S1 25") fails Unreadable { expected: :heading, .. }
  expect read("B7: S1 25") fails Unreadable { expected: :heading, .. }
  expect read("2024-02-30 B7: S1 25") fails Unreadable { expected: :date, .. }
  expect read("2024-10-03 B/7: S1 25") fails Unreadable { expected: :mooring, .. }
  expect read("2024-10-03 Bø: S1 25") fails Unreadable { expected: :ascii, .. }
}

test "a bad part is refused, with the word at fault" {
  cases: List<(Text, Expected, Text)> = [
    ("", :part, ""),
    ("S1 25;", :part, ""),
    ("X1 25", :label, "X1"),
    ("C1 20", :chain_size, "20"),
    ("S1 25x2", :thickness, "25X2"),
    ("S1 10000", :thickness, "10000"),
    ("S1 25 24.55", :thickness, "24.55"),
    ("C1 20x-8", :length, "-8"),
    ("C1 20x8 19", :chain_reading, "19"),
    ("C1 20x8 cut:2", :cut, "CUT:2"),
    ("C1 20x8 turned", :chain_mark, "TURNED"),
    ("C1 20x8 rev rev", :single_mark, "REV"),
    ("S1 25 rev", :shackle_mark, "REV"),
    ("S1 25 new from:B3/S1", :single_mark, "FROM:B3/S1"),
    ("S1 25 from:B3", :source, "FROM:B3"),
  ]

  for (parts, expected, found) in cases {
    _ = read("2024-10-03 B7: {parts}") catch e {
      expect e == Unreadable { expected, found }
      continue
    }

    panic("'{parts}' was accepted")
  }
}
