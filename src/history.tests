import ./crew { Chore }
import ./helpers { harbor_of }

const log = """
  2019-10-01 A: C1 20x8 new 20@0 20@4 20@8; S1 25 used 23
  2020-10-01 A: C1 20x8 rev 19.8@0 19.5@4 18@8; S1 25 new
  2021-10-01 A: S1 25 24.5
  2022-04-01 B: C2 20x6.5 from:A/C1@2020-10-01 cut:0/1.5 18.1@0 19.3@4 19@6.5
  """

fn histories(mooring: Str?) -> Text { report(harbor_of(log).parts, mooring) }

const chain = """
  A/C1@2019-10-01: 20.0 mm chain, now at B/C2
  date        place   work                  0 m  1.5 m   4 m   8 m
  2019-10-01  A/C1    new                  20.0      -  20.0  20.0
  2020-10-01  A/C1    turned               18.0      -  19.5  19.8
  2021-10-01  ashore
  2022-04-01  B/C2    moved, cut to 6.5 m     -   19.0  19.3  18.1
  height now                                cut  6.5 m   4 m   0 m

  """

const shackles = """
  A/S1@2019-10-01: 25.0 mm shackle, ashore since 2020-10-01
  date        place   work    mm
  2019-10-01  A/S1    used  23.0
  2020-10-01  ashore

  A/S1@2020-10-01: 25.0 mm shackle, now at A/S1
  date        place  work     mm
  2020-10-01  A/S1   new       -
  2021-10-01  A/S1   moved  24.5

  """

test "each column follows one spot of metal, and a replacement has its own table" {
  expect histories(none) == "{chain}\n{shackles}"
}

test "a mooring's parts are shown with their time in other moorings" {
  expect histories("B") == chain
  expect histories("A") == histories(none)
}

test "a chain that's ashore has no height now" {
  parts = harbor_of("{log}\n2023-04-01 B: lifted").parts
  expect report(parts, "B").contains("2023-04-01   ashore\nlast height ")
}

test "parts that swap places have moved, though they have no from: mark" {
  swapped = """
    2023-10-01 A: C1 20x8 new; C2 20x6 new
    2026-10-01 A: C1 20x8 18@0 19@8; C2 20x6 19.4@0 19.7@6
    2026-10-02 A: C2 20x6 rev; C1 20x8
    """
  expect report(harbor_of(swapped).parts, none) == """
    A/C1@2023-10-01: 20.0 mm chain, now at A/C1
    date        place  work    0 m   8 m
    2023-10-01  A/C1   new       -     -
    2026-10-01  A/C1          18.0  19.0
    2026-10-02  A/C1   moved     -     -
    height now                 0 m   8 m

    A/C2@2023-10-01: 20.0 mm chain, now at A/C2
    date        place  work            0 m   6 m
    2023-10-01  A/C2   new               -     -
    2026-10-01  A/C2                  19.4  19.7
    2026-10-02  A/C2   moved, turned     -     -
    height now                         6 m   0 m

    """
}

// Reads the measurements back from one part's table, each with its date, its place and its spot.
fn printed_measurements(section: Str) -> List<Text> {
  lines = section.lines()
  titles = lines[1].words().list()[3..].filter(word => word != "m")
  var found = List<Text>()
  for line in lines[2..] {
    cells = line.words().list()
    if not cells[1].has('/') { continue }
    for at, cell in cells.last_items(titles.size) {
      if cell != "-" { found.push("{cells[0]} {cells[1]} {titles[at]} {cell}") }
    }
  }

  found.sorted()
}

test "every measurement is printed in its own piece's table, under its own link" (
  days: List<List<Chore>>,
  seed: u32,
) {
  yard = crew.yard_after(days, seed)
  truth = yard.pieces.map(
    piece => (piece.links + piece.offcuts)
      .flat_map(link => {
        title: Text = if piece.is_chain { "{link.number}" } else { "mm" }
        link.measurements.map(
          taken => "{taken.date} {taken.place} {title} {crew.millimeters(taken.thickness)}"
        )
      })
      .sorted()
  )

  printed = report(yard.harbor().parts, none)
  expect printed.split_text("\n\n").map(section => printed_measurements(section)).sorted()
    == truth.sorted()
}
