// A plain model of the forecasts, written from NOTES.md. It works from the crew's own record of
// each link, and never sees the log or a Part.
import time { Date }
import ./crew { Link, Piece, Yard }
import ./forecast { Outlook }

// Tenths of a millimeter lost in a number of days in the water.
pub data Pace { loss: Int, days: Int }

pub data Spot {
  number: Int,
  height: Int,
  size: Int,
  thickness: Int,
  measured: Date,
  days_in_water: Int,  // when it was last measured
  pace: Pace?,
}

// A piece's outlook, the spot that decides it, and the share of its size that's known to be left.
pub data Verdict { outlook: Outlook, spot: Spot?, share: F64 }

pub fn Pace.per_day(self) -> F64 { F64(@loss) / F64(@days) }

// Returns the days in the water at each measurement of a link, and its thinnest up to then.
fn points(piece: Piece, link: Link) -> List<(Int, Int)> {
  taken = link.measurements
  measured = List.filled_by(taken.size, at => {
    (taken[at].days_in_water, taken[..=at].map(one => one.thickness).min() else 0)
  })

  if piece.is_new and measured.first() is some((days, thickness)) and days > 0 {
    return [(0, max(piece.size, thickness))] + measured
  }

  measured
}

// Returns the average wear to the latest point from each earlier one, after so many days in the
// water.
fn paces(piece: Piece, link: Link, since: Int = 0) -> List<Pace> {
  var earlier = points(piece, link).filter(((days, _)) => days >= since)
  (now, left) = earlier.pop() else return []
  earlier.map(((then, thickness)) => Pace { loss: thickness - left, days: now - then })
}

// Whether the link is of a used piece and was measured just once, while some other has a rate.
fn is_doubtful(piece: Piece, link: Link) -> Bool {
  not piece.is_new
    and link.measurements.size == 1
    and (piece.links + piece.offcuts).any(other => other.measurements.size > 1)
}

// Whether the link has two points 180 days apart where it now hangs.
fn is_settled(piece: Piece, link: Link) -> Bool {
  hung_at = piece.last_hang().days_in_water
  days = points(piece, link).map(((then, _)) => then).filter(then => then >= hung_at)
  days.any(one => days.any(other => other - one >= 180))
}

fn has_partner(piece: Piece, height: Int) -> Bool {
  piece.last_hang().is_only_turn and not piece.links.reversed()[height].measurements.is_empty()
}

// Returns the measured links that are still on the piece, in order of number.
pub fn spots(piece: Piece) -> List<Spot> {
  var found = List<Spot>()
  for height, link in piece.links {
    last = link.measurements.last() else continue
    hung_at = piece.last_hang().days_in_water
    is_watched = points(piece, link).count(((days, _)) => days >= hung_at) >= 2
    judged_by: List<Link> = if is_watched { [link] } else { piece.links + piece.offcuts }
    since = if has_partner(piece, height) and is_settled(piece, link) { hung_at } else { 0 }
    pace = judged_by.flat_map(other => paces(piece, other, since)).max_by(one => one.per_day())
    found.push(Spot {
      number: link.number,
      height,
      size: piece.size,
      thickness: link.measurements.map(one => one.thickness).min() else 0,
      measured: last.date,
      days_in_water: last.days_in_water,
      pace: if is_doubtful(piece, link) and pace?.loss == 0 { none } else { pace },
    })
  }

  found.sorted_by(spot => spot.number)
}

// Returns the heights of the measured links that the measurements don't vouch for.
pub fn to_measure(piece: Piece, deadline: Date) -> List<Int> {
  var heights = List<Int>()
  for height, link in piece.links {
    last = link.measurements.last() else continue
    is_recent = deadline.day_number() - last.date.day_number() <= 1095
    if not (is_settled(piece, link) and is_recent) { heights.push(height) }
  }

  heights
}

// Uses up the days on the piece's spells in the water, and goes on from today with any that are
// left.
fn date_after(piece: Piece, days_in_water: Int, today: Date) -> Date? {
  var left = days_in_water
  for (start, length) in piece.spells {
    if left < length { return start.plus_days(left) }
    left -= length
  }

  today.plus_days(left)
}

fn outlook(piece: Piece, spot: Spot, limit: Int, today: Date) -> Outlook {
  if spot.thickness * 100 <= spot.size * limit { return :worn_out }
  pace = spot.pace else return :unknown
  if pace.loss == 0 { return :steady }

  days = (spot.thickness * 100 - spot.size * limit) * pace.days / (100 * pace.loss)
  date_after(piece, spot.days_in_water + days, today).map(date => Outlook.due(date)) else :steady
}

// A key that puts the most urgent first.
pub fn Verdict.rank(self) -> (Text, F64) {
  outlook: Text = match @outlook {
    :worn_out => "1"
    :due(date) => "2 {date}"
    :unknown => "3"
    :steady => "4"
  }

  (outlook, @share)
}

// The piece has to be in the water.
pub fn verdict(yard: Yard, piece: Piece, limit: Int) -> Verdict {
  verdicts = spots(piece).map(spot => Verdict {
    outlook: outlook(piece, spot, limit, yard.today),
    spot,
    share: F64(spot.thickness) / F64(spot.size),
  })

  is_as_bought =
    piece.is_new and (piece.links + piece.offcuts).all(link => link.measurements.is_empty())
  verdicts.min_by(one => one.rank())
    else Verdict { outlook: :unknown, spot: none, share: if is_as_bought { 1.0 } else { 0.0 } }
}
