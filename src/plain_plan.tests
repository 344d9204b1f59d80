// A plain model of the plan, written from README.md and NOTES.md. Like plain.tests, it works from
// the crew's own records.
import time { Date }
import ./crew { Hang, Piece, Yard }
import ./plain { Pace, Spot }
import ./terms { Terms }

pub fn from_mark(piece: Piece) -> Text {
  listed = piece.listed else panic("every piece has been listed")
  "from:{listed.place}@{listed.date}"
}

fn lasts(yard: Yard, piece: Piece, terms: Terms) -> Bool {
  match plain.verdict(yard, piece, terms.limit).outlook {
    :worn_out => false
    :due(date) => date > terms.deadline
    :unknown | :steady => true
  }
}

fn is_turned(yard: Yard, piece: Piece, terms: Terms) -> Bool {
  var turned = Piece { ..piece, links: piece.links.reversed() }
  wait = time.days_between(yard.today, terms.date)
  turned.hangs.push(Hang { days_in_water: piece.days_in_water + wait, is_only_turn: true })
  piece.is_chain
    and plain.spots(turned).all(spot => spot.old_pace is not none)
    and plain.spots(piece).all(spot => time.days_between(spot.measured, terms.deadline) <= 1095)
    and lasts(yard, turned, terms)
}

fn is_spare(yard: Yard, id: Int, terms: Terms) -> Bool {
  piece = yard.pieces[id]
  measurements = (piece.links + piece.offcuts).flat_map(link => link.measurements)
  if piece.taken_off is some(date)
      and measurements.all(one => time.days_between(one.date, date) > 180) {
    return false
  }

  home = yard.buoys[piece.listed?.buoy else panic("every piece has been listed")]
  not yard.is_left_off(id) and not home.lifted.any(((other, date)) => {
    other == id and time.days_between(date, terms.date) <= 365
  })
}

// The spot of a piece ashore is above the limit now. If the piece is fitted on the day of the work,
// it isn't below it on the day after the deadline.
fn spot_lasts(piece: Piece, spot: Spot, pace: Pace, terms: Terms) -> Bool {
  end = piece.days_in_water + time.days_between(terms.date, terms.deadline) + 1
  margin = spot.thickness * 100 - spot.size * terms.limit
  margin > 0 and margin * pace.days >= 100 * pace.loss * (end - spot.days_in_water)
}

// There's a measured spot, none needs measuring again, and each lasts.
fn can_replace(spare: Piece, old_piece: Piece, terms: Terms) -> Bool {
  if plain.spots(spare).is_empty() or not plain.to_measure(spare, terms.deadline).is_empty() {
    return false
  }

  paces = [spare, old_piece].filter_map(piece => plain.fastest_pace(piece))
  pace = plain.fastest(paces) else panic("a spare has been measured twice")
  plain.spots(spare).all(spot => spot_lasts(spare, spot, pace, terms))
}

// A key that puts the thickest first, and then the first in the history.
fn rank(piece: Piece) -> (Int, (Date, Text)) {
  thinnest = plain.spots(piece).map(spot => spot.thickness).min() else panic("it has a spot")
  (-thinnest, piece.first_entry else panic("every piece has been listed"))
}

// A place on a mooring's line, the piece that the line had there, and the mark that the plan gives.
data MarkedPlace { mooring: Text, position: Int, piece: Piece, length: Int, mark: Text }

// Tries both ends of every spare. Returns the best one's position in the list, and its mark.
fn best_cut(spares: [Piece], place: MarkedPlace, terms: Terms) -> (Int, Text)? {
  var serving = List<((Int, (Int, (Date, Text)), Int), Int, Text)>()
  for at, spare in spares {
    excess = spare.links.size - 1 - place.length
    if not place.piece.is_chain or spare.size != place.piece.size or excess <= 0 { continue }
    for (bottom, top) in [(excess, 0), (0, excess)] {
      kept = Piece { ..spare, links: copy spare.links[bottom..spare.links.size - top], offcuts: [] }
      if not can_replace(kept, place.piece, terms) { continue }

      // The plan mustn't leave work for this winter, and the work list remembers offcuts.
      var fitted = Piece { ..kept, offcuts: spare.offcuts }
      fitted.offcuts.extend(spare.links.first_items(bottom))
      fitted.offcuts.extend(spare.links.last_items(top))
      if not can_replace(fitted, fitted, terms) { continue }
      serving.push(((excess, rank(kept), top), at, " {from_mark(spare)} cut:{bottom}/{top}"))
    }
  }

  serving.min().map(((_, at, mark)) => (at, mark))
}

fn buoy_named(yard: Yard, name: Str) -> read crew.Buoy {
  yard.buoys[name[1..].to_int() else panic("buoys are numbered")]
}

// Marks each place in the moorings, from the crew's own records.
fn marked_places(yard: Yard, names: [Text], terms: Terms) -> List<MarkedPlace> {
  var places = List<MarkedPlace>()
  var spares = yard.spares.filter(id => is_spare(yard, id, terms)).map(id => yard.pieces[id])
  spares.retain(spare => not plain.spots(spare).is_empty())
  spares.sort_by(spare => rank(spare))

  for name in names {
    buoy = buoy_named(yard, name)
    for position, listed in buoy.listed {
      (piece, length) = (yard.pieces[listed else continue], buoy.lengths[position])
      is_there = buoy.pieces[position] is not none
      best = spares.find_where(spare => {
        (spare.is_chain, spare.size, spare.links.size - 1) == (piece.is_chain, piece.size, length)
          and can_replace(spare, piece, terms)
      })

      mark: Text = if is_there and lasts(yard, piece, terms) {
        ""
      } else if is_there and is_turned(yard, piece, terms) {
        " rev"
      } else if best is some(at) {
        " {from_mark(spares.remove(at))}"
      } else {
        " new"
      }

      places.push(MarkedPlace { mooring: name, position, piece, length, mark })
    }
  }

  for edit place in places {
    if place.mark != " new" { continue }
    (at, mark) = best_cut(spares, place, terms) else continue
    _ = spares.remove(at)
    place.mark = mark
  }

  places
}

// Whether a piece that's ashore would last if it were fitted on the day of the work.
fn lasts_again(piece: Piece, terms: Terms) -> Bool {
  pace = plain.fastest_pace(piece) else Pace { loss: 0, days: 1 }
  plain.spots(piece).all(spot => spot_lasts(piece, spot, pace, terms))
}

// Returns a key that puts the order's items in order, and ends with the item.
fn order_item(piece: Piece, length: Int) -> (Bool, Int, Int, Text) {
  size = piece.size / 10
  item: Text = if piece.is_chain { "chain {size}x{length}" } else { "shackle {size}" }
  (not piece.is_chain, piece.size, length, item)
}

// Works out the plan for the moorings that the work list names.
pub fn report(yard: Yard, names: [Text], terms: Terms) -> Text {
  var text = "", order = List<(Bool, Int, Int, Text)>()
  for line in marked_places(yard, names, terms).chunks_by(place => place.mooring) {
    name = line[0].mooring
    buoy = buoy_named(yard, name)
    for warning in buoy.warnings() { text += "# {name}: {warning}\n" }

    var entries = List<Text>()
    for place in line {
      piece = place.piece
      size: Text = "{piece.size / 10}" + if piece.is_chain { "x{place.length}" } else { "" }
      entries.push("{crew.label_at(place.position)} {size}{place.mark}")
      if place.mark == " new" { order.push(order_item(piece, place.length)) }
    }

    text += "{terms.date} {name}: {entries.join("; ")}\n"
  }

  for number in 0..3 {
    for (label, piece, landed) in yard.lifted_pieces(number) {
      if time.days_between(landed, terms.date) > 365 or lasts_again(piece, terms) { continue }
      text += "# B{number} is lifted: replace {label}\n"
      order.push(order_item(piece, piece.links.size - 1))
    }
  }

  order.sort()
  for same in order.chunks_by(item => item) { text += "# order {same[0].3}: {same.size}\n" }
  if order.is_empty() { text + "# nothing to order\n" } else { text }
}
