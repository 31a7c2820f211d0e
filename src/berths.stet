// Decides which boats get a port's berths for the day.

// A boat that wants a berth. `lot` is its place in the day's draw.
pub data Waiting { boat: Size, days_waited: Size, lot: Size }

// Returns the boats that get a berth, in the order that they trade. The longest wait goes first,
// so a large fleet can't keep a rival out for good, and the draw settles ties.
pub fn allot(queue: [Waiting], berths: Size) -> List<Waiting> {
  // No berth is shared, or left empty while a boat waits.
  claim result.size == min(berths, queue.size)
  claim every boat: Waiting { result.count_of(boat) <= queue.count_of(boat) }
  claim if are_different_boats(queue) { are_different_boats(result) }

  // Nobody gets in ahead of a boat that has waited longer.
  claim every berthed in result {
    every other in queue {
      result.has(other) or other.days_waited <= berthed.days_waited
    }
  }

  var ranked = queue.sorted_by(boat => (-boat.days_waited, boat.lot))
  ranked.truncate(berths)
  ranked
}

pub spec fn are_different_boats(queue: [Waiting]) -> Bool {
  every i in 0..queue.size {
    every j in 0..i { queue[i].boat != queue[j].boat }
  }
}
