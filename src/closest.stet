// Searches for the scenario that comes closest to the dikes.
//
// A family only gives a *floor* for each member, which is a clearance that it's sure to keep. So
// the families whose floors are low enough to matter are solved again, in full.
import ./families { Solved }
import ./slabs { Slab }
import ./study { Study }

// A scenario's least clearance, and its index in the sweep. The least of these is the scenario that
// comes closest, since a tie goes to the first.
pub data Approach { clearance: Int, index: Int }

pub Approach is Ordered

// Returns the closer of this approach and an earlier one, if there is one.
pub fn Approach.or_closer(self, earlier: Approach?) -> Approach { min(self, earlier else self) }

// The lowest of a family's floors, and the position of the first member that has it.
pub type Floor { clearance: Int, position: Size }

pub fn Floor.of(family: Solved) -> Floor {
  var lowest = Floor { clearance: family.floor(0), position: 0 }
  for position in 1..family.size() {
    clearance = family.floor(position)
    if clearance < lowest.clearance { lowest = Floor { clearance, position } }
  }

  lowest
}

// Takes each family's floor, and returns the closest approach of the slab's and an earlier one. The
// family that has the lowest floor is solved first, since it usually rules out all the others.
pub fn in_slab(study: Study, slab: Slab, floors: [Floor], earlier: Approach?) -> Approach {
  // No member of a family comes closer than its bound.
  bounds = List.filled_by(floors.size, family => Approach {
    clearance: floors[family].clearance,
    index: slab.index(family, floors[family].position),
  })

  likeliest = bounds.find_min_by(bound => bound) else panic("a slab has a family")
  if earlier is some(best) and best < bounds[likeliest] { return best }
  so_far = in_families(study, slab, [likeliest], earlier)
  rivals = List<Size>
    .filled_by(bounds.size, family => family)
    .filter(family => family != likeliest and bounds[family] < so_far)
  in_families(study, slab, rivals, so_far)
}

// Solves every member of the families that have these numbers. Returns the closest approach, of
// theirs and an earlier one.
fn in_families(study: Study, slab: Slab, numbers: [Size], earlier: Approach?) -> Approach {
  found = study.fold(
    numbers.size * slab.seas,
    Int.max_value(),
    earlier,
    (start, end) => {
      indexes = List
        .filled_by(end - start, n => {
          slab.index(numbers[(start + n) / slab.seas], (start + n) % slab.seas)
        })
        .filter(index => index < slab.end)
      (indexes, study.margins(indexes.map(index => study.sweep.scenario(index))))
    },
    (edit best, take batch) => for n, index in batch.0 {
      best = Approach { clearance: batch.1[n].clearance, index }.or_closer(best)
    },
  )

  found else panic("there's a family to solve, or an earlier approach")
}
