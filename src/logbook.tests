import ./crew { Job }
import ./inspection { Meters }

test "every measurement ends up on the link that was measured" (days: List<List<Job>>, seed: u32) {
  yard = crew.yard_after(days, seed)
  truth = yard.pieces.map(
    piece => (piece.links + piece.offcuts)
      .flat_map(link => {
        link.measurements.map(taken => {
          "{taken.date} {taken.place} {Meters(link.number)} {crew.millimeters(taken.thickness)}"
        })
      })
      .sorted()
  )

  parts = yard.harbor().parts
  found = parts.map(
    part => part.visits
      .flat_map(visit => visit.entry.readings.map(reading => {
        "{visit.date} {visit.place()} {visit.spot_of(reading)} {reading.thickness}"
      }))
      .sorted()
  )

  expect found.sorted() == truth.sorted()
  expect parts.count(part => part.last().until is not none) == yard.spares.size
}

test "an inspection may be dated tomorrow, but no later" {
  lines = lines_of("log", "2024-10-03 A: S1 20 new")
  expect follow(lines, Date { year: 2024, month: 10, day: 2 }).parts.size == 1
  expect follow(lines, Date { year: 2024, month: 10, day: 1 }) fails Refused { .. }
}
