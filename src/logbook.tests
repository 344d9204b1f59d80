import random
import ./crew { Chore }
import ./helpers { days_after }
import ./history
import ./inspection { Meters, Origin, Source }
import ./sheet
import ./worklist

test "every measurement ends up on the link that was measured" (
  days: List<List<Chore>>,
  seed: u32,
) {
  yard = crew.yard_after(days, seed)
  truth = yard.pieces.map(
    piece => (piece.links + piece.offcuts)
      .flat_map(link => {
        link.measurements.map(taken => {
          "{taken.date} {taken.place} {Meters(link.number)} {crew.millimeters(taken.thickness)}"
        })
      })
      .sorted()
  )

  parts = yard.harbor().parts
  found = parts.map(
    part => part.visits
      .flat_map(visit => visit.entry.readings.map(reading => {
        "{visit.date} {visit.place()} {visit.spot_of(reading)} {reading.thickness}"
      }))
      .sorted()
  )

  expect found.sorted() == truth.sorted()
  expect parts.count(part => part.last().until is not none) == yard.spares.size
}

// Returns all that the commands print for a log, or why it's refused.
fn reports(lines: [Line], day: Date) -> Text {
  harbor = follow(lines) catch refused { return refused.messages.join("\n") }
  history.report(harbor.parts, none) + worklist.report(harbor, 80, day) + sheet.report(harbor, day)
}

// A log that has lost a line often contradicts itself.
test "the same lines in any order give the same reports, or the same conflict" (
  days: List<List<Chore>>,
  seed: u32,
  is_line_lost: Bool,
) {
  yard = crew.yard_after(days, seed)
  day = days_after(yard.today, 365)
  var lines = lines_of("log", yard.log.join("\n"))
  if is_line_lost { _ = lines.pop() }

  in_order = reports(lines.sorted_by(line => line.text), day)
  expect reports(lines, day) == in_order
  expect reports(lines.reversed(), day) == in_order
}

test "of two conflicts on one day, the same one is reported in either order" {
  lines = lines_of("log", "2020-10-01 A: S1 20\n2020-10-01 B: S2 20")
  expect follow(each(lines, lines.reversed())) fails Refused { messages: [message] }
    and message.starts_with("log:1: S1 ")
}

// Returns what's said about one more line, after a chain was fitted and a shackle replaced.
fn refusal(line: Str) -> Text {
  log = "2020-10-01 A: C1 20x8 used 18@0; S1 25 new\n2021-10-01 A: C1 20x8; S1 25 new\n{line}"
  _ = follow(lines_of("log", log)) catch refused { return refused.messages.join("\n") }
  "accepted"
}

test refusal {
  "2021-10-01 A: lifted"                               => "log:3: A has another inspection on the same day"
  "2022-10-01 A: S2 25"                                => "log:3: S2 wasn't in this mooring at its last inspection: mark it new, used or from:"
  "2022-10-01 B: S1 25 from:C/S1"                      => "log:3: S1 is from C, but the log has no such earlier inspection"
  "2022-10-01 B: S1 25 from:A/S2"                      => "log:3: S1 is from A, which had no S2 on 2021-10-01"
  "2022-10-01 B: C1 20x8 from:A/C1; C2 20x8 from:A/C1" => "log:3: C2 is borrowed, but that part was in use as B/C1"
  "2022-10-01 A: C1 20x8; C2 20x8 from:A/C1"           => "log:3: C2 is also listed as A/C1 that day, and can't be in two places"
  "2022-10-01 B: S1 20 from:A/C1"                      => "log:3: S1 was a chain before"
  "2022-10-01 A: C1 20x7"                              => "log:3: C1 should be 8.00 m long: is a mark missing?"
  "2022-10-01 A: C1 20x1 cut:4/4"                      => "log:3: C1 was only 8.00 m long, so its cuts leave nothing"
  "2022-10-01 A: C1 20x8 19.1@0"                       => "log:3: C1 measures 19.1 mm where it once measured 18.0 mm: is a mark missing?"
  "2022-10-01 A: S1 25; S1 25"                         => "log:3: S1 is listed twice"
}

test "the refusal of a doubtful from: offers two marks that are accepted" {
  expect refusal("2022-10-01 B: S1 25 from:A/S1")
    == "log:3: S1 is from A/S1, which was just replaced: write from:A/S1@2020-10-01 for the part "
      + "that came off, or from:A/S1@2021-10-01 for its replacement"
  expect refusal("2022-10-01 B: S1 25 from:A/S1@" + each("2020-10-01", "2021-10-01")) == "accepted"
}

test "a comment ends with its line, however lines end" {
  text = ["# October", "", "2024-10-03 A: S1 25 used 12 # thin", "2024-10-03 B: lifted", ""]
  lines = lines_of("log", text.join(each("\n", "\r\n", "\r")))
  expect lines.map(line => "{line.location} {line.text.utf8_lossy()}")
    == ["log:3 2024-10-03 A: S1 25 used 12", "log:4 2024-10-03 B: lifted"]
}

test "an inspection may be dated tomorrow, but no later" {
  lines = lines_of("log", "2024-10-03 A: S1 20 new")
  expect follow(lines, Date { year: 2024, month: 10, day: 2 }).parts.size == 1
  expect follow(lines, Date { year: 2024, month: 10, day: 1 }) fails Refused { .. }
}

// A plain model of what the marks mean, written from README.md and NOTES.md. Its logs list only
// shackles of one size with no measurements, so nothing but a mark can get one refused. It reads a
// whole day at once, against how things stood that morning.
data Draft { date: Date, mooring: Text, entries: List<(Text, Origin)> }

// An entry that has been accepted, and the number of the piece that it's about.
data Sighting { date: Date, mooring: Text, label: Text, piece: Int }

data Past { lines: List<Draft> = [], sightings: List<Sighting> = [], piece_count: Int = 0 }

// The lines that may be blamed, on the first day that has a contradiction.
data Blamed { lines: List<Draft> }

fn Draft.text(self) -> Text {
  entries = @entries.map(
    ((label, origin)) => "{label} 20 " + match origin {
      :same => ""
      :new => "new"
      :used => "used"
      :borrowed(from) =>
        "from:{from.mooring}/{from.label}" + (from.date.map(day => "@{day}") else "")
    }
  )

  "{@date} {@mooring}: " + if entries.is_empty() { "lifted" } else { entries.join("; ") }
}

// Returns the dates of a mooring's lines, the latest first.
fn Past.dates_of(self, mooring: Str) -> List<Date> {
  @lines.filter(line => line.mooring == mooring).map(line => line.date).reversed()
}

fn Past.piece_at(self, date: Date?, mooring: Str, label: Str) -> Int? {
  @sightings.first_where(
    seen => seen.date == date and seen.mooring == mooring and seen.label == label
  )?.piece
}

fn Past.last_seen(self, piece: Int) -> Sighting {
  @sightings.last_where(seen => seen.piece == piece) else panic("every piece has been seen")
}

fn Past.is_ashore(self, piece: Int) -> Bool {
  seen = @last_seen(piece)
  @dates_of(seen.mooring)[0] != seen.date
}

fn Past.is_at(self, piece: Int, mooring: Str, label: Str) -> Bool {
  seen = @last_seen(piece)
  not @is_ashore(piece) and seen.mooring == mooring and seen.label == label
}

fn Past.kept_piece(self, mooring: Str, label: Str) -> Int? {
  @sightings.first_where(seen => @is_at(seen.piece, mooring, label))?.piece
}

fn Past.borrowed_piece(self, from: Source) -> Int? {
  dates = @dates_of(from.mooring)
  piece = try @piece_at(from.date else dates.first(), from.mooring, from.label)
  if from.date is none and @piece_at(dates.get(1), from.mooring, from.label) is some(replaced) {
    if @last_seen(replaced).date == dates[1] { return none }
  }

  if @is_ashore(piece) or @is_at(piece, from.mooring, from.label) { piece } else { none }
}

fn Past.add_day(edit self, lines: [Draft]) {
  var today = List<Sighting>(), blamed = List<Draft>(), piece_count = @piece_count
  for line in lines {
    for (label, origin) in line.entries {
      piece: Int? = match origin {
        :same => @kept_piece(line.mooring, label)
        :borrowed(from) => @borrowed_piece(from)
        :new | :used => {
          piece_count += 1
          piece_count - 1
        }
      }

      if piece is some(known) {
        today.push(Sighting { date: line.date, mooring: line.mooring, label, piece: known })
      } else {
        blamed.push(line)
      }
    }
  }

  for line in lines {
    is_repeat = lines.count(other => other.mooring == line.mooring) > 1
    shares_a_piece = today.any(seen => {
      seen.mooring == line.mooring and today.count(other => other.piece == seen.piece) > 1
    })

    if is_repeat or shares_a_piece { blamed.push(line) }
  }

  if not blamed.is_empty() { fail Blamed { lines: blamed } }
  @lines.extend(lines)
  @sightings.append(today)
  @piece_count = piece_count
}

// Returns where each piece has been, and since when it has been ashore.
fn plain_travels(lines: [Draft]) -> List<Text> {
  var past = Past {}
  for _, day in lines.sorted_by(line => line.date).group_by(line => line.date) { past.add_day(day) }

  List
    .filled_by(past.piece_count, piece => {
      last = past.last_seen(piece)
      landed = past.dates_of(last.mooring).last_where(date => date > last.date)
      stays = past.sightings.filter(seen => seen.piece == piece)
      stays.map(seen => "{seen.date} {seen.mooring}/{seen.label}").join(", ")
        + (landed.map(date => ", ashore {date}") else "")
    })
    .sorted()
}

fn travels(lines: [Draft]) -> List<Text> {
  follow(lines.map(line => Line { location: line.text(), text: copy line.text().bytes })).parts
    .map(part => {
      part.visits.map(visit => "{visit.date} {visit.place()}").join(", ")
        + (part.last().until.map(date => ", ashore {date}") else "")
    })
    .sorted()
}

// Returns a line for the given day, whose marks may well make no sense. Most lines use just one
// label, so that they often name the same piece.
fn random_line(day: Int, edit rng: random.Rng) -> Draft {
  labels: List<List<Text>> = [[], ["S1"], ["S2"], ["S1", "S2"], ["S2", "S1"]]
  var entries = List<(Text, Origin)>()
  for label in labels[rng.weighted([2, 12, 1, 1, 1]) else 0] {
    from = Source { mooring: "B{rng.below(3)}", label: if rng.chance(0.9) { "S1" } else { "S2" } }
    dated = Source { ..from, date: Date.from_day_number(day - rng.below(4)) }
    origins: List<Origin> = [:same, :new, :used, :borrowed(from), :borrowed(dated)]
    entries.push((label, origins[rng.weighted([2, 1, 1, 6, 6]) else 0]))
  }

  Draft { date: Date.from_day_number(day), mooring: "B{rng.below(3)}", entries }
}

// Each attempt adds one line to the log, now and then for an earlier day. Only some of the lines
// that make sense are kept, so that many are tried while a day is still half written.
test "marks mean what a plain model says, and a line at fault is blamed" (seed: u32) {
  var rng = random.new(seed), log = List<Draft>()
  for attempt in 0..240 {
    day = attempt / 30 - if rng.chance(0.1) { rng.below(4) } else { 0 }
    longer = log + [random_line(day, edit rng)]
    expected = plain_travels(longer) catch blamed {
      expect travels(longer) fails Refused { messages: [message] }
        and blamed.lines.any(line => message.starts_with("{line.text()}: "))
      continue
    }

    expect travels(longer) == expected
    if rng.chance(0.4) { log = longer }
  }
}
