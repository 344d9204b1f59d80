import ./crew { Chore }
import ./helpers { days_after, harbor_of }
import ./legacy { Legacy }

const log = """
  2020-10-01 A: C1 20x8 new 20@0; S1 25 new; C2 16x4 used
  2020-10-01 B: S1 19 new
  2020-10-01 C: S1 19 new
  2021-10-01 A: C1 20x6.5 rev cut:1.5/0 19@0; S1 25 24; C2 16x4
  2021-10-01 C: lifted
  2021-10-02 D: S1 25 from:A/S1; S2 19 from:B/S1

  """

const next_year = Date { year: 2022, month: 10, day: 1 }

test "a sheet has what is in each mooring now, without the old marks and measurements" {
  expect report(harbor_of(log), next_year) == """
    # A: S1 went to D/S1 on 2021-10-02
    2022-10-01 A: C1 20x6.5; C2 16x4
    # B: S1 went to D/S2 on 2021-10-02
    2022-10-01 D: S1 25; S2 19

    """
}

test "a sheet warns of the parts that were left off, after the loans" {
  harbor = harbor_of("""
    2024-10-01 A: C1 20x8 new; S1 20 new; S2 25 new
    2025-10-01 A: C1 20x8 19.5@0; S1 20 19; S2 25 24.5
    2026-10-01 A: C1 20x8 19@0 # kinked; S1 20 14; S2 25 24
    2024-10-01 B: C1 20x8 new; S1 20 new; S2 20 new
    2025-10-01 B: C1 20x8 19.6@0; S1 20 19.6; S2 20 19.6
    2026-01-05 B: C1 20x8 19.5@0; S2 20 19.5
    2026-01-05 C: S1 20 from:B/S1 19.5
    2026-10-01 C: S1 20 19.2
    2026-10-02 D: S1 20 from:B/S2 19.2
    """)
  expect report(harbor, Date { year: 2026, month: 12, day: 1 }) == """
    # A: S1 was left off on 2026-10-01
    # A: S2 was left off on 2026-10-01
    2026-12-01 A: C1 20x8
    # B: S2 went to D/S1 on 2026-10-02
    # B: S1 was left off on 2026-01-05
    2026-12-01 B: C1 20x8
    2026-12-01 C: S1 20
    2026-12-01 D: S1 20

    """
}

test "a sheet can be added to the log as it is" {
  expect harbor_of(log + report(harbor_of(log), next_year)).parts.size == 5
}

test "a sheet has to come after the last inspection" {
  expect report(harbor_of(log), Date { year: 2021, month: 10, day: 2 }) fails TooEarly {
    mooring: "D",
    ..,
  }
}

test "a line that Python gets wrong isn't printed" {
  Legacy.write.answer_next(each("nonsense", "2022-10-01 A: C1 20x8; C2 16x4"))
  expect report(harbor_of(log), next_year) fails legacy.Miswritten { .. }
}

test "a sheet lists what the crew left in each mooring" (days: List<List<Chore>>, seed: u32) {
  yard = crew.yard_after(days, seed)
  date = days_after(yard.today, 1)
  var expected = ""
  for number, buoy in yard.buoys {
    for warning in buoy.warnings() { expected += "# B{number}: {warning}\n" }

    var entries = List<Text>()
    for position, fitted in buoy.pieces {
      piece = yard.pieces[fitted else continue]
      length: Text = if piece.is_chain { "x{piece.links.size - 1}" } else { "" }
      entries.push("{crew.label_at(position)} {piece.size / 10}{length}")
    }

    if not entries.is_empty() { expected += "{date} B{number}: {entries.join("; ")}\n" }
  }

  expect report(yard.harbor(), date) == expected
}
