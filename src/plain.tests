// A plain model of the forecasts, written from README.md and NOTES.md. It works from the crew's own
// record of each link, and never sees the log or a Part. plain_worklist.tests and plain_plan.tests
// build on it.
import time { Date }
import ./crew { Link, Piece, Yard }
import ./forecast { Outlook }

// Tenths of a millimeter lost in a number of days in the water.
pub data Pace { loss: Int, days: Int }

pub data Spot {
  number: Int,
  height: Int,
  size: Int,
  thickness: Int,
  measured: Date,
  days_in_water: Int,  // when it was last measured
  pace: Pace?,
  old_pace: Pace?,  // up to the turn, if it trades rates
}

// A piece's outlook, the spot that decides it, and the share of its size that's known to be left.
pub data Verdict { outlook: Outlook, spot: Spot?, share: F64 }

pub fn Pace.per_day(self) -> F64 { F64(@loss) / F64(@days) }

// Returns the days in the water at each measurement of a link, and its thinnest up to then.
fn points(piece: Piece, link: Link) -> List<(Int, Int)> {
  taken = link.measurements
  measured = List.filled_by(taken.size, at => {
    (taken[at].days_in_water, taken[..=at].map(one => one.thickness).min() else 0)
  })

  if piece.is_new and measured.first() is some((days, thickness)) and days > 0 {
    return [(0, max(piece.size, thickness))] + measured
  }

  measured
}

// Returns the average wear to the latest point from each earlier one, after so many days in the
// water.
fn paces(piece: Piece, link: Link, since: Int = 0) -> List<Pace> {
  var earlier = points(piece, link).filter(((days, _)) => days >= since)
  (now, left) = earlier.pop() else return []
  earlier.map(((then, thickness)) => Pace { loss: thickness - left, days: now - then })
}

// Whether the link is of a used piece and was measured just once, while some other has a rate.
fn is_doubtful(piece: Piece, link: Link) -> Bool {
  not piece.is_new
    and link.measurements.size == 1
    and (piece.links + piece.offcuts).any(other => other.measurements.size > 1)
}

// Whether the link has two points 180 days apart where it now hangs.
fn is_settled(piece: Piece, link: Link) -> Bool {
  hung_at = piece.last_hang().days_in_water
  days = points(piece, link).map(((then, _)) => then).filter(then => then >= hung_at)
  days.any(one => days.any(other => other - one >= 180))
}

fn has_partner(piece: Piece, height: Int) -> Bool {
  piece.last_hang().is_only_turn and not piece.links.reversed()[height].measurements.is_empty()
}

// Returns the piece as it was on the day that it was last turned, if it hadn't been.
fn unturned(piece: Piece) -> Piece {
  var before = Piece { ..piece, links: piece.links.reversed() }
  turn = before.hangs.pop() else panic("it has been turned")
  for edit link in before.links {
    link.measurements.retain(one => one.days_in_water <= turn.days_in_water)
  }

  before
}

pub fn fastest(paces: [Pace]) -> Pace? { paces.max_by(one => one.per_day()) }

pub fn fastest_pace(piece: Piece) -> Pace? {
  fastest((piece.links + piece.offcuts).flat_map(link => paces(piece, link)))
}

// Returns the link's loss since the turn, from the thinnest whole tenth that's no less than what
// its old pace would have left by then. It's negative if the link has measured more than that.
fn pace_from_turn(piece: Piece, link: Link, old_pace: Pace) -> Pace {
  turn = piece.last_hang().days_in_water
  (then, thickness) =
    points(piece, link).last_where(((days, _)) => days <= turn) else panic("it was watched")
  (now, left) = points(piece, link).last() else panic("it was watched")
  at_turn = (thickness * old_pace.days - old_pace.loss * (turn - then)).ceil_div(old_pace.days)
  Pace { loss: at_turn - left, days: max(now - turn, 180) }
}

// Returns how fast the link at this height is wearing, and how fast it did before if it trades
// rates.
fn judge(piece: Piece, height: Int) -> (Pace?, Pace?) {
  link = piece.links[height]
  own = paces(piece, link, since: piece.last_hang().days_in_water)
  if has_partner(piece, height) {
    if is_settled(piece, link) { return (fastest(own), none) }

    (before, mirror) = (unturned(piece), piece.links.size - 1 - height)
    if [height, mirror].all(at => is_settled(before, before.links[at])) {
      partners = judge(before, height).0 else panic("it has two measurements")
      old_pace = judge(before, mirror).0 else panic("it has two measurements")
      return (fastest([partners, pace_from_turn(piece, link, old_pace)] + own), old_pace)
    }
  }

  pace = if own.is_empty() { fastest_pace(piece) } else { fastest(paces(piece, link)) }
  (if is_doubtful(piece, link) and pace?.loss == 0 { none } else { pace }, none)
}

// Returns the measured links that are still on the piece, in order of number.
pub fn spots(piece: Piece) -> List<Spot> {
  var found = List<Spot>()
  for height, link in piece.links {
    last = link.measurements.last() else continue
    (pace, old_pace) = judge(piece, height)
    found.push(Spot {
      number: link.number,
      height,
      size: piece.size,
      thickness: link.measurements.map(one => one.thickness).min() else 0,
      measured: last.date,
      days_in_water: last.days_in_water,
      pace,
      old_pace,
    })
  }

  found.sorted_by(spot => spot.number)
}

// Returns the heights of the measured links that the measurements don't vouch for.
pub fn to_measure(piece: Piece, deadline: Date) -> List<Int> {
  var heights = List<Int>()
  for height, link in piece.links {
    last = link.measurements.last() else continue
    is_recent = deadline.day_number() - last.date.day_number() <= 1095
    if not (is_settled(piece, link) and is_recent) { heights.push(height) }
  }

  heights
}

// Uses up the days on the piece's spells in the water, and goes on from today with any that are
// left.
fn date_after(piece: Piece, days_in_water: Int, today: Date) -> Date? {
  var left = days_in_water
  for (start, length) in piece.spells {
    if left < length { return start.plus_days(left) }
    left -= length
  }

  today.plus_days(left)
}

fn outlook(piece: Piece, spot: Spot, limit: Int, today: Date) -> Outlook {
  if spot.thickness * 100 <= spot.size * limit { return :worn_out }
  pace = spot.pace else return :unknown

  // Wears the link away a day at a time up to the turn, in units that keep both paces exact.
  old_pace = spot.old_pace else pace
  var left = (spot.thickness * 100 - spot.size * limit) * pace.days * old_pace.days
  var days = spot.days_in_water, daily = 100 * old_pace.loss * pace.days
  while days < piece.last_hang().days_in_water and left >= daily {
    left -= daily
    days += 1
  }

  if days >= piece.last_hang().days_in_water and left > 0 {
    daily = 100 * pace.loss * old_pace.days
  }

  if daily == 0 { return :steady }
  date_after(piece, days + left / daily, today).map(date => Outlook.due(date)) else :steady
}

// A key that puts the most urgent first.
pub fn Verdict.rank(self) -> (Text, F64) {
  outlook: Text = match @outlook {
    :worn_out => "1"
    :due(date) => "2 {date}"
    :unknown => "3"
    :steady => "4"
  }

  (outlook, @share)
}

// The piece has to be in the water.
pub fn verdict(yard: Yard, piece: Piece, limit: Int) -> Verdict {
  verdicts = spots(piece).map(spot => Verdict {
    outlook: outlook(piece, spot, limit, yard.today),
    spot,
    share: F64(spot.thickness) / F64(spot.size),
  })

  is_as_bought =
    piece.is_new and (piece.links + piece.offcuts).all(link => link.measurements.is_empty())
  verdicts.min_by(one => one.rank())
    else Verdict { outlook: :unknown, spot: none, share: if is_as_bought { 1.0 } else { 0.0 } }
}
