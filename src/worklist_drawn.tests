// Tries the work list on drawn logs, and on the model crew's harbors.
import time
import ./crew
import ./helpers { Loss, TenthsLost, day, days_after, harbor_of }
import ./plain_worklist
import ./worklist { jobs_for }

data Year { is_turned: Bool, is_measured: Bool, bottom_loss: Loss, top_loss: Loss }

test "a chain needs work now exactly if it has ever measured at its limit" (years: List<Year>) {
  var lines = "2000-01-01 A: C1 99x8 new; S1 20 new 20\n", bottom = 99, top = 99, thinnest = 99
  for at, year in years {
    bottom = max(bottom - year.bottom_loss, 0)
    top = max(top - year.top_loss, 0)
    if year.is_turned { swap(edit bottom, edit top) }
    if year.is_measured { thinnest = min(bottom, top) }

    mark = if year.is_turned { "rev" } else { "" }
    readings = if year.is_measured { "{bottom}@0 {top}@8" } else { "" }
    lines += "{2001 + at}-01-01 A: C1 99x8 {mark} {readings}; S1 20 19\n"
  }

  job = jobs_for(harbor_of(lines), 80, day("2000-01-01"))[0]
  expect (job.action == :now) == (thinnest <= 79)
  if thinnest <= 79 { expect job.first?.label == "C1" }
}

type Shackle = new(is_measured: Bool) | used(TenthsLost)

fn Shackle.tenths_left(self) -> Int {
  if self is :used(lost) { 200 - lost } else { 200 }
}

// Nothing has a rate on the day that it's laid, so the thinnest metal is the best guess.
test "of parts with no rate, the thinnest is named, and its mooring comes first" (
  moorings: List<List<Shackle>>,
) {
  var lines = "", thinnest = List<(Int, Text)>()
  for number, shackles in moorings {
    weakest = shackles.find_min_by(shackle => shackle.tenths_left()) else continue
    thinnest.push((shackles[weakest].tenths_left(), "B{number}/S{weakest}"))
    entries = List.filled_by(
      shackles.size,
      at => "S{at} 20 " + match shackles[at] {
        :new(is_measured) => if is_measured { "new 20" } else { "new" }
        :used(_) => "used {crew.millimeters(shackles[at].tenths_left())}"
      },
    )

    lines += "2021-01-01 B{number}: {entries.join("; ")}\n"
  }

  jobs = jobs_for(harbor_of(lines), 80, day("2023-01-01"))
  expect jobs.map(job => "{job.mooring}/{job.first?.label else "-"}")
    == thinnest.sorted().map(((_, place)) => place)
}

test "all metal that has measured at its limit is named, in the water or lately lifted" (
  days: List<List<crew.Chore>>,
  seed: u32,
) {
  yard = crew.yard_after(days, seed)
  for limit in [80, 90, 95] {
    lines = worklist.report(yard.harbor(), limit, yard.today).lines()
    for number, buoy in yard.buoys {
      var pieces = List<(Text, crew.Piece)>()
      for position, fitted in buoy.pieces {
        pieces.push((crew.label_at(position), yard.pieces[fitted else continue]))
      }

      for (label, piece, landed) in yard.lifted_pieces(number) {
        if time.days_between(landed, yard.today) <= 730 { pieces.push((label, piece)) }
      }

      for (label, piece) in pieces {
        measured = piece.links.flat_map(link => link.measurements)
        if measured.all(one => one.thickness * 100 > piece.size * limit) { continue }
        expect lines.any(line => line.starts_with("B{number} ") and line.contains(" {label} "))
      }
    }
  }
}

test "the printed work list is that of a plain model" (days: List<List<crew.Chore>>, seed: u32) {
  yard = crew.yard_after(days, seed)
  harbor = yard.harbor()
  for limit in [50, 80, 90] {
    deadline = days_after(yard.today, 400)
    printed = worklist.report(harbor, limit, deadline)
      .lines()[3..]
      .map(line => line.words().list().join(" "))
    expect printed == plain_worklist.report(yard, limit, deadline)
  }
}
