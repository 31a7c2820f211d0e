// What a day does to the boats, in the players' terms.

part of world

// `dawn` is the world once the boats had looked for orders.
spec fn World.has_kept_rules_of_sailing(self, dawn: World, eve: World) -> Bool {
  @has_obeyed_orders(eve) and every port in 0..@markets.size {
    @has_berthed_fairly(dawn, port) and @has_kept_crates(dawn, port)
  }
}

// Each boat has followed its own orders. All that other boats can do is keep it waiting for a
// berth, or trade against it. Orders that wait at home change only when their boat is there to take
// them.
spec fn World.has_obeyed_orders(self, eve: World) -> Bool {
  @courses.size == eve.courses.size
    and @instructions.size == eve.instructions.size
    and every boat in 0..@courses.size {
      boat < @instructions.size
        and eve.chart.boat_home_league(boat) returns _
        and any dawn: Course {
          dawn.has_taken_orders(
            @instructions[boat],
            eve.courses[boat],
            eve.instructions[boat],
            eve.chart.boat_home_league(boat),
          ) and @has_followed(dawn, boat, eve)
        }
    }
}

// Whether a boat has sailed toward the first of these calls, waited there, or made it.
spec fn World.has_followed(self, dawn: Course, boat: Int, eve: World) -> Bool {
  course = @courses.get(boat) else return false
  is_hold_unchanged = @holds.get(boat) == eve.holds.get(boat)
  if dawn.calls.first() is some(call) and dawn.is_calling_at(call.port, eve.chart) {
    course.has_waited(dawn) and is_hold_unchanged
      or course.has_called(dawn)
        and @holds.get(boat) is some(hold)
        and eve.holds.get(boat) is some(before)
        and hold.has_kept_to(call.trades, before)
  } else {
    eve.chart.boat_home_league(boat) returns _
      and course.has_sailed_from(dawn, eve.chart, eve.chart.boat_home_league(boat))
      and is_hold_unchanged
  }
}

// Of the boats that were at a port for a call, as many as it has berths for got one, and none got
// in ahead of one that had waited longer. A boat that got one has no days of waiting left.
spec fn World.has_berthed_fairly(self, dawn: World, port: Int) -> Bool {
  queue = dawn.queue_among(dawn.courses.size, port)
  listed = dawn.chart.ports.get(port) else return false
  queue.count(boat => @days_waited(boat) == 0) == min(listed.berths, queue.size)
    and every berthed in queue {
      every other in queue {
        if @days_waited(berthed) == 0 and @days_waited(other) > 0 {
          dawn.days_waited(other) <= dawn.days_waited(berthed)
        }
      }
    }
}

// A port's stock has changed only by what its callers took or left, and then by the day's draw.
spec fn World.has_kept_crates(self, dawn: World, port: Int) -> Bool {
  queue = dawn.queue_among(dawn.courses.size, port)
  before = dawn.markets.get(port) else return false
  dawn.luck() returns _
    and @markets.get(port) is some(stalls)
    and stalls.size == before.size
    and every good, stall in stalls {
      loaded =
        queue.sum(boat => @crates_of(boat, good)) - queue.sum(boat => dawn.crates_of(boat, good))
      dawn.luck().changes.get(port)?.get(good) is some(change)
        and stall.stock == max(0, min(before[good].stock - loaded + change, stall.room))
    }
}

spec fn World.crates_of(self, boat: Int, good: Int) -> Int {
  if @holds.get(boat) is some(hold) { hold.crates_of(good) } else { 0 }
}

proof fn work_keeps_its_rules(dusk: World, dawn: World) {
  require dusk.has_worked_from(dawn)
  claim every boat, course in dawn.courses { dusk.has_followed(course, boat, dawn) }
  claim every port in 0..dusk.markets.size {
    dusk.has_berthed_fairly(dawn, port) and dusk.has_kept_crates(dawn, port)
  } by {
    ports_keep_their_rules(dusk, dawn, port)
  }
}

proof fn ports_keep_their_rules(dusk: World, dawn: World, port: Size) {
  require dusk.has_worked_from(dawn), port < dawn.markets.size
  claim dusk.has_berthed_fairly(dawn, port)
  claim dusk.has_kept_crates(dawn, port)

  queue = dawn.queue_among(dawn.courses.size, port)
  before = dawn.harbor(port, dawn.luck())
  after = dawn.worked(port)
  prove every place, boat in queue { queue.find(boat) == place }
  prove every place, boat in queue {
    dawn.courses.get(boat) == before.courses[place] and dawn.holds.get(boat) == before.holds[place]
  }

  prove every place, boat in queue {
    dusk.courses.get(boat) == after.courses[place] and dusk.holds.get(boat) == after.holds[place]
  }

  same_crates(dusk, queue, after.holds)
  same_crates(dawn, queue, before.holds)
}

proof fn same_crates(world: World, queue: [Int], holds: [Hold]) {
  require queue.size == holds.size
  require every place, boat in queue { world.holds.get(boat) == holds[place] }
  claim every good: Int {
    queue.sum(boat => world.crates_of(boat, good)) == market.crates_aboard(holds, good)
  }

  if queue.size > 0 {
    same_crates(world, queue[..queue.size - 1], holds[..holds.size - 1])
  }
}
