// Chooses the spares that a plan cuts down to fit a place, and where to cut them.
import time { Date }
import ./forecast { Percent }
import ./harbor { Harbor, PartId }
import ./inspection { Cut, Length, Shape, Thickness }
import ./part { Part }
import ./spares { Spare, is_spare }
import ./terms { Terms }
import ./wear { Rate }

// A way to cut a spare, and the thinnest spot that it keeps.
pub data Offer { spare: PartId, cut: Cut, thinnest: Thickness }

// The spare chains, in order of size, then of length, and then of the history.
pub type Stock { chains: List<Spare> }
  claim every later in 0..@chains.size {
    every earlier in 0..later {
      (@chains[earlier].shape.size, @chains[earlier].shape.length)
        <= (@chains[later].shape.size, @chains[later].shape.length)
    }
  }

// The cut is at one end of a chain, and leaves just this shape.
pub spec fn leaves_shape(part: Part, cut: Cut, shape: Shape) -> Bool {
  part.kind() is :chain
    and (cut.bottom == 0) != (cut.top == 0)
    and shape.kind is :chain
    and shape.size == part.size()
    and shape.length == part.last().hanging.length() - cut.bottom - cut.top
}

// Some inspection found the part at its limit, on metal that the cut would keep.
pub spec fn keeps_worn_spot(part: Part, cut: Cut, limit: Percent) -> Bool {
  hanging = part.last().hanging
  any visit in part.visits {
    any reading in visit.entry.readings {
      reading.thickness * 100 <= part.size() * limit
        and hanging.height_of(visit.hanging.spot_at(reading.height)) is some(height)
        and cut.bottom <= height <= hanging.length() - cut.top
    }
  }
}

pub spec fn Stock.is_from(self, harbor: Harbor, date: Date) -> Bool {
  every chain in @chains { chain.is_from(harbor, date) and chain.shape.kind is :chain }
}

pub fn Stock.new(ashore: [Spare]) -> Stock {
  claim every harbor: Harbor {
    every date: Date {
      if every spare in ashore { spare.is_from(harbor, date) } { result.is_from(harbor, date) }
    }
  }

  var chains = ashore.filter(spare => spare.shape.kind is :chain)
  chains.sort_by(chain => (chain.shape.size, chain.shape.length))
  Stock { chains }
}

// The offer cuts one end of a chain in stock to this shape, and each spot that's kept is above the
// limit.
pub spec fn Stock.offers(self, offer: Offer, shape: Shape, limit: Percent) -> Bool {
  cut = offer.cut
  shape.kind is :chain and (cut.bottom == 0) != (cut.top == 0) and any chain in @chains {
    chain.id == offer.spare
      and shape.size == chain.shape.size
      and shape.length == chain.shape.length - cut.bottom - cut.top
      and every spot in chain.spots {
        if chain.keeps(cut, spot.height) {
          spot.latest.thickness * 100 > chain.fitted.size() * limit
        }
      }
  }
}

// Returns the best of the cuts that serve in place of a part of this shape and rate.
pub fn Stock.best_for(
  self,
  shape: Shape,
  old_rate: Rate?,
  taken: Set<PartId>,
  terms: Terms,
) -> Offer? {
  claim if result is some(offer) {
    not taken.has(offer.spare) and @offers(offer, shape, terms.limit)
  }

  if shape.kind is not :chain { return none }

  longer = @chains.partition_point(
    chain => (chain.shape.size, chain.shape.length) <= (shape.size, shape.length)
  )
  var best: Offer? = none
  for chain in @chains[longer..] {
    invariant if best is some(offer) {
      not taken.has(offer.spare) and @offers(offer, shape, terms.limit)
    }

    if chain.shape.size != shape.size { break }
    excess: Length = chain.shape.length - shape.length
    if best is some(offer) and offer.cut.bottom + offer.cut.top < excess { break }
    if taken.has(chain.id) { continue }

    // Of two cuts that are as good, the one that's tried first stays.
    for cut in [Cut { bottom: excess, top: 0 }, Cut { bottom: 0, top: excess }] {
      thinnest = chain.thinnest_kept(cut) else continue
      if best is some(offer) and offer.thinnest >= thinnest { continue }
      if chain.serves(cut, old_rate, terms) { best = Offer { spare: chain.id, cut, thinnest } }
    }
  }

  best
}

// What an offer says of a chain in stock is true of the part's own history.
pub proof fn offer_is_sound(
  harbor: Harbor,
  stock: Stock,
  offer: Offer,
  shape: Shape,
  terms: Terms,
) {
  require stock.is_from(harbor, terms.date) and stock.offers(offer, shape, terms.limit)
  claim is_spare(harbor, offer.spare, terms.date)
    and leaves_shape(harbor.parts[offer.spare], offer.cut, shape)
    and not keeps_worn_spot(harbor.parts[offer.spare], offer.cut, terms.limit)
}
