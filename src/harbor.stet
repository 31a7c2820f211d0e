// A day at one port. It isn't given the world, so nothing that's elsewhere can bear on it.

import ./berths { Waiting }
import ./market { Hold, Outcome, Stall, Trader, are_outcomes_of, crates_aboard }
import ./sailing { Course }

pub data Harbor {
  berths: Size,
  // For each good, its stall and how many crates the town makes or uses today.
  stalls: List<Stall>,
  changes: List<Int>,
  // For each boat that wants a berth.
  lots: List<Size>,
  courses: List<Course>,
  holds: List<Hold>,
  // At dusk, what became of each boat's trades, or none if it had no berth.
  outcomes: List<List<Outcome>?> = [],
}

// The boats that get a berth make their call, and the rest wait another day.
pub fn Harbor.at_dusk(self) -> Harbor {
  claim result.courses.size == @courses.size and result.holds.size == @holds.size
  claim result.outcomes.size == @courses.size
  claim every boat, course in result.courses {
    if result.outcomes[boat] is some(outcomes) {
      course.has_called(@courses[boat])
        and are_outcomes_of(outcomes, @courses[boat].calls[0].trades)
        and @holds.get(boat) is some(hold)
        and result.holds[boat].has_done(outcomes, hold)
    } else {
      course.has_waited(@courses[boat]) and result.holds.get(boat) == @holds.get(boat)
    }
  }

  // No berth is shared, or left empty while a boat waits.
  claim result.courses.count(course => course.days_waited == 0) == min(@berths, @courses.size)

  // Nobody gets in ahead of a boat that has waited longer.
  claim every berthed in 0..@courses.size {
    every other in 0..@courses.size {
      if result.courses[berthed].days_waited == 0 and result.courses[other].days_waited > 0 {
        @courses[other].days_waited <= @courses[berthed].days_waited
      }
    }
  }

  claim result.stalls.size == @stalls.size
  claim every good, stall in result.stalls { stall.has_terms_of(@stalls[good]) }

  // A stock changes only by the crates that the boats take or leave, and then by the town's.
  claim every good, stall in result.stalls {
    loaded = crates_aboard(result.holds, good) - crates_aboard(@holds, good)
    good < @changes.size
      and stall.stock == max(0, min(@stalls[good].stock - loaded + @changes[good], stall.room))
  }

  // A boat at a berth does all that it can of its call's trades, and says why each stopped, before
  // the town's change.
  claim any traded: List<Stall> {
    traded.size == @stalls.size
      and (every good, stall in traded {
        stall.has_terms_of(@stalls[good])
          and stall.stock + crates_aboard(result.holds, good)
            == @stalls[good].stock + crates_aboard(@holds, good)
      })
      and every boat, hold in result.holds {
        if result.outcomes.get(boat) is some(some(outcomes)) { hold.has_finished(outcomes, traded) }
      }
  }

  queue = List.filled_by(@courses.size, boat => {
    Waiting { boat, days_waited: @courses[boat].days_waited, lot: @lots[boat] }
  })

  var harbor = copy self, traders = List<Trader>()
  for edit course in harbor.courses { course.days_waited += 1 }
  allotted = berths.allot(queue, @berths)
  prove every waiting in allotted { queue.has(waiting) }

  for at, berthed in allotted {
    invariant traders.size == at
    invariant every i in 0..at {
      traders[i].boat == allotted[i].boat
        and @courses[allotted[i].boat].calls.first()?.trades == traders[i].trades
        and harbor.courses[allotted[i].boat].has_called(@courses[allotted[i].boat])
    }

    invariant every boat, course in harbor.courses {
      (any i in 0..at { allotted[i].boat == boat }) or course.has_waited(@courses[boat])
    }

    invariant harbor.courses.count(course => course.days_waited == 0) == at

    edit course = harbor.courses[berthed.boat]
    course.days_waited = 0
    traders.push(Trader { boat: berthed.boat, trades: course.calls.remove(0).trades })
  }

  outcomes = market.trade(edit harbor.stalls, edit harbor.holds, traders)
  harbor.outcomes = List.filled(@courses.size, none)
  for at, trader in traders { harbor.outcomes[trader.boat] = outcomes[at] }

  for good, edit stall in harbor.stalls { stall.restock(@changes[good]) }
  harbor
}
