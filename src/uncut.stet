// Chooses the spares that a plan fits whole.
import ./harbor { PartId }
import ./inspection { Cut, Shape }
import ./spares { Spare, are_distinct }
import ./terms { Terms }
import ./wear { Rate }

const no_cut = Cut { bottom: 0, top: 0 }

// The spares that would serve whole at their own rates, and haven't been taken. The one whose
// thinnest spot is thickest comes first, and then the first in the history.
pub type Shelf { by_shape: Map<Shape, List<Spare>> }
  claim every _, row in @by_shape { are_distinct(row) }

pub spec fn Shelf.has(self, shape: Shape, id: Int) -> Bool {
  @by_shape.get(shape) is some(row) and any spare in row { spare.id == id }
}

pub fn Shelf.new(take ashore: List<Spare>, terms: Terms) -> Shelf {
  proved require are_distinct(ashore)
  claim every shape: Shape {
    every id: Int {
      if result.has(shape, id) {
        any spare in old ashore { spare.id == id and spare.shape == shape }
      }
    }
  }

  var by_shape = Map<Shape, List<Spare>>()
  for done, spare in take ashore {
    invariant every shape, row in by_shape {
      are_distinct(row) and every shelved in row {
        any earlier in (old ashore)[..done] { earlier.id == shelved.id and earlier.shape == shape }
      }
    }

    if spare.serves(no_cut, none, terms) { by_shape.get_or_insert(spare.shape, []).push(spare) }
  }

  for _, edit row in by_shape {
    row.sort_by(spare => -(spare.thinnest_kept(no_cut) else panic("it has a measured spot")).units)
  }

  Shelf { by_shape }
}

// Takes the best spare that would also last at the rate of the part that it replaces.
pub fn Shelf.take_for(edit self, shape: Shape, old_rate: Rate?, terms: Terms) -> PartId? {
  claim if result is some(id) { (old self).has(shape, id) and not @has(shape, id) }
  claim every other: Shape {
    every id: Int {
      if @has(other, id) { (old self).has(other, id) }
    }
  }

  edit row = @by_shape.get(shape) else return none
  at = try row.find_where(spare => spare.serves(no_cut, old_rate, terms))
  row.remove(at).id
}
