// The chains ashore that a plan may cut down to fit a place.
import time { Date }
import ./forecast { Percent }
import ./harbor { Harbor, PartId }
import ./inspection { Cut, Length, Shape, Thickness }
import ./part { Part }
import ./spares { is_spare }
import ./terms { Terms }
import ./wear { Rate, Wear }

// `fitted` is the chain as it would be if it were fitted whole on the day of the work, and `rate`
// is its fastest.
data Chain {
  id: PartId,
  size: Thickness,
  length: Length,
  fitted: Part,
  spots: List<Wear>,
  rate: Rate,
}

// A way to cut a spare, and the thinnest spot that it keeps.
pub data Offer { spare: PartId, cut: Cut, thinnest: Thickness }

// The chains are in order of size, then of length, and then of the history.
pub type Stock { chains: List<Chain> }
  claim every later in 0..@chains.size {
    every earlier in 0..later {
      (@chains[earlier].size, @chains[earlier].length)
        <= (@chains[later].size, @chains[later].length)
    }
  }

// The cut is at one end of a chain, and leaves just this shape.
pub spec fn leaves_shape(part: Part, cut: Cut, shape: Shape) -> Bool {
  part.kind() is :chain
    and (cut.bottom == 0) != (cut.top == 0)
    and shape.kind is :chain
    and shape.size == part.size()
    and shape.length == part.last().hanging.length() - cut.bottom - cut.top
}

// Some inspection found the part at its limit, on metal that the cut would keep.
pub spec fn keeps_worn_spot(part: Part, cut: Cut, limit: Percent) -> Bool {
  hanging = part.last().hanging
  any visit in part.visits {
    any reading in visit.entry.readings {
      reading.thickness * 100 <= part.size() * limit
        and hanging.height_of(visit.hanging.spot_at(reading.height)) is some(height)
        and cut.bottom <= height <= hanging.length() - cut.top
    }
  }
}

// The chain is true to the part, and overlooks no measurement of the metal that's left on it.
spec fn Chain.describes(self, part: Part) -> Bool {
  part.kind() is :chain
    and @size == part.size()
    and @fitted.size() == part.size()
    and @length == part.last().hanging.length()
    and every visit in part.visits {
      every reading in visit.entry.readings {
        if part.last().hanging.height_of(visit.hanging.spot_at(reading.height)) is some(height) {
          any spot in @spots {
            spot.height == height and spot.latest.thickness <= reading.thickness
          }
        }
      }
    }
}

pub spec fn Stock.is_from(self, harbor: Harbor, date: Date) -> Bool {
  every chain in @chains {
    is_spare(harbor, chain.id, date) and chain.describes(harbor.parts[chain.id])
  }
}

pub fn Stock.new(harbor: Harbor, terms: Terms) -> Stock {
  claim result.is_from(harbor, terms.date)

  var chains =
    spares.spare_ids(harbor, terms.date).filter_map(id => chain_from(id, harbor.parts[id], terms))
  chains.sort_by(chain => (chain.size, chain.length))
  Stock { chains }
}

// Returns none unless the part is a chain, and the measurements vouch for some spot on it.
fn chain_from(id: PartId, part: Part, terms: Terms) -> Chain? {
  claim if result is some(chain) { chain.id == id and chain.describes(part) }

  if part.kind() is not :chain { return none }
  spots = wear.of(part)
  if spots.all(spot => spot.needs_measuring(terms.deadline)) { return none }

  Chain {
    id,
    size: part.size(),
    length: part.last().hanging.length(),
    fitted: spares.as_fitted(part, terms.date),
    spots,
    rate: wear.fastest_rate(part) else panic("a spot that's vouched for has been measured twice"),
  }
}

// The offer cuts one end of a chain in stock to this shape, and each spot that's kept is above the
// limit.
pub spec fn Stock.offers(self, offer: Offer, shape: Shape, limit: Percent) -> Bool {
  cut = offer.cut
  shape.kind is :chain and (cut.bottom == 0) != (cut.top == 0) and any chain in @chains {
    chain.id == offer.spare
      and shape.size == chain.size
      and shape.length == chain.length - cut.bottom - cut.top
      and every spot in chain.spots {
        if chain.keeps(cut, spot) { spot.latest.thickness * 100 > chain.fitted.size() * limit }
      }
  }
}

// Returns the best of the cuts that serve in place of a part of this shape and rate.
pub fn Stock.best_for(
  self,
  shape: Shape,
  old_rate: Rate?,
  taken: Set<PartId>,
  terms: Terms,
) -> Offer? {
  claim if result is some(offer) {
    not taken.has(offer.spare) and @offers(offer, shape, terms.limit)
  }

  if shape.kind is not :chain { return none }

  longer =
    @chains.partition_point(chain => (chain.size, chain.length) <= (shape.size, shape.length))
  var best: Offer? = none
  for chain in @chains[longer..] {
    invariant if best is some(offer) {
      not taken.has(offer.spare) and @offers(offer, shape, terms.limit)
    }

    if chain.size != shape.size { break }
    excess: Length = chain.length - shape.length
    if best is some(offer) and offer.cut.bottom + offer.cut.top < excess { break }
    if taken.has(chain.id) { continue }

    // Of two cuts that are as good, the one that's tried first stays.
    for cut in [Cut { bottom: excess, top: 0 }, Cut { bottom: 0, top: excess }] {
      thinnest = chain.thinnest_kept(cut) else continue
      if best is some(offer) and offer.thinnest >= thinnest { continue }
      if chain.will_last(cut, old_rate, terms) { best = Offer { spare: chain.id, cut, thinnest } }
    }
  }

  best
}

fn Chain.keeps(self, cut: Cut, spot: Wear) -> Bool {
  cut.bottom <= spot.height <= @length - cut.top
}

// Returns none if the cut keeps no measured spot.
fn Chain.thinnest_kept(self, cut: Cut) -> Thickness? {
  var thinnest: Thickness? = none
  for spot in @spots {
    if @keeps(cut, spot) {
      thinnest = min(spot.latest.thickness, thinnest else spot.latest.thickness)
    }
  }

  thinnest
}

// Whether the measurements vouch for each spot that the cut keeps, and it would last.
fn Chain.will_last(self, cut: Cut, old_rate: Rate?, terms: Terms) -> Bool {
  claim if result {
    every spot in @spots {
      if @keeps(cut, spot) { spot.latest.thickness * 100 > @fitted.size() * terms.limit }
    }
  }

  // The kept spots' own rates would do, but for the next work list. That gives them the fastest
  // rate of the whole chain, offcut and all, and mustn't find work left for this winter.
  rate = wear.faster(@rate, old_rate) else @rate
  @spots.all(spot => {
    not @keeps(cut, spot)
      or (not spot.needs_measuring(terms.deadline)
        and forecast.will_last_at(@fitted, spot, rate, terms.limit, terms.deadline))
  })
}

// What an offer says of a chain in stock is true of the part's own history.
pub proof fn offer_is_sound(
  harbor: Harbor,
  stock: Stock,
  offer: Offer,
  shape: Shape,
  terms: Terms,
) {
  require stock.is_from(harbor, terms.date) and stock.offers(offer, shape, terms.limit)
  claim is_spare(harbor, offer.spare, terms.date)
    and leaves_shape(harbor.parts[offer.spare], offer.cut, shape)
    and not keeps_worn_spot(harbor.parts[offer.spare], offer.cut, terms.limit)
}
