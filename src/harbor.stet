// A day at one port. It isn't given the world, so nothing that's elsewhere can bear on it.

import ./berths { Waiting }
import ./market { Hold, Stall, Trader }
import ./sailing { Course }

pub data Harbor {
  berths: Size,
  // For each good, its stall and how many crates the town makes or uses today.
  stalls: List<Stall>,
  changes: List<Int>,
  // For each boat that wants a berth.
  lots: List<Size>,
  courses: List<Course>,
  holds: List<Hold>,
}

// The boats that get a berth make their call, and the rest wait another day.
pub fn Harbor.at_dusk(self) -> Harbor {
  claim result.courses.size == @courses.size and result.holds.size == @holds.size
  claim every i, course in result.courses { course.league == @courses[i].league }
  claim result.stalls.size == @stalls.size
  claim every good, stall in result.stalls { stall.has_terms_of(@stalls[good]) }

  queue = List.filled_by(@courses.size, boat => {
    Waiting { boat, days_waited: @courses[boat].days_waited, lot: @lots[boat] }
  })

  var harbor = copy self, traders = List<Trader>()
  for edit course in harbor.courses { course.days_waited += 1 }
  for berthed in berths.allot(queue, @berths) {
    edit course = harbor.courses[berthed.boat]
    course.days_waited = 0
    traders.push(Trader { boat: berthed.boat, trades: course.calls.remove(0).trades })
  }

  market.trade(edit harbor.stalls, edit harbor.holds, traders)
  for good, edit stall in harbor.stalls { stall.restock(@changes[good]) }
  harbor
}
