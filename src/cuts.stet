// The chains ashore that a plan may cut down to fit a place.
import ./forecast
import ./harbor { Harbor, PartId }
import ./inspection { Cut, Length, Shape, Thickness }
import ./part { Part }
import ./plan { Terms }
import ./spares
import ./wear { Rate, Wear }

// `fitted` is the chain as it would be if it were fitted whole on the day of the work, and `rate`
// is its fastest.
data Chain {
  id: PartId,
  size: Thickness,
  length: Length,
  fitted: Part,
  spots: List<Wear>,
  rate: Rate,
}

// A way to cut a spare, and the thinnest spot that it keeps.
pub data Offer { spare: PartId, cut: Cut, thinnest: Thickness }

// The chains are in order of size, then of length, and then of the history.
pub type Stock { chains: List<Chain> }

pub fn Stock.new(harbor: Harbor, terms: Terms) -> Stock {
  var chains =
    spares.available(harbor, terms.date).filter_map(id => chain_from(id, harbor.parts[id], terms))
  chains.sort_by(chain => (chain.size, chain.length))
  Stock { chains }
}

// Returns none unless the part is a chain, and the measurements vouch for some spot on it.
fn chain_from(id: PartId, part: Part, terms: Terms) -> Chain? {
  if part.kind() is not :chain { return none }
  spots = wear.of(part)
  if spots.all(spot => spot.needs_measuring(terms.deadline)) { return none }

  Chain {
    id,
    size: part.size(),
    length: part.last().hanging.length(),
    fitted: spares.as_fitted(part, terms.date),
    spots,
    rate: wear.fastest_rate(part) else panic("a spot that's vouched for has been measured twice"),
  }
}

// Returns the best of the cuts that serve in place of a part of this shape and rate.
pub fn Stock.best_for(
  self,
  shape: Shape,
  old_rate: Rate?,
  taken: Set<PartId>,
  terms: Terms,
) -> Offer? {
  if shape.kind is not :chain { return none }

  longer =
    @chains.partition_point(chain => (chain.size, chain.length) <= (shape.size, shape.length))
  var best: Offer? = none
  for chain in @chains[longer..] {
    if chain.size != shape.size { break }
    excess: Length = chain.length - shape.length
    if best is some(offer) and offer.cut.bottom + offer.cut.top < excess { break }
    if taken.has(chain.id) { continue }

    // Of two cuts that are as good, the one that's tried first stays.
    for cut in [Cut { bottom: excess, top: 0 }, Cut { bottom: 0, top: excess }] {
      thinnest = chain.thinnest_kept(cut) else continue
      if best is some(offer) and offer.thinnest >= thinnest { continue }
      if chain.will_last(cut, old_rate, terms) { best = Offer { spare: chain.id, cut, thinnest } }
    }
  }

  best
}

fn Chain.keeps(self, cut: Cut, spot: Wear) -> Bool {
  cut.bottom <= spot.height <= @length - cut.top
}

// Returns none if the cut keeps no measured spot.
fn Chain.thinnest_kept(self, cut: Cut) -> Thickness? {
  var thinnest: Thickness? = none
  for spot in @spots {
    if @keeps(cut, spot) {
      thinnest = min(spot.latest.thickness, thinnest else spot.latest.thickness)
    }
  }

  thinnest
}

// Whether the measurements vouch for each spot that the cut keeps, and it would last.
fn Chain.will_last(self, cut: Cut, old_rate: Rate?, terms: Terms) -> Bool {
  // The kept spots' own rates would do, but for the next work list. That gives them the fastest
  // rate of the whole chain, offcut and all, and mustn't find work left for this winter.
  rate = wear.faster(@rate, old_rate) else @rate
  @spots.all(spot => {
    not @keeps(cut, spot)
      or (not spot.needs_measuring(terms.deadline)
        and forecast.will_last_at(@fitted, spot, rate, terms.limit, terms.deadline))
  })
}
