// How orders wait at home, and how a boat takes them up and follows them.

import ./chart { Chart }
import ./orders { Call, Orders }

// What a player has left at home for one boat. Orders travel no faster than other news, so the boat
// only finds them when it comes in.
pub data Instructions { voyage: List<Call> = [], standing: List<Call> = [] }

// Leaves a turn's orders at home. `orders` has each player's, and `waiting` each boat's.
pub fn leave_at_home(edit waiting: [Instructions], orders: [Orders?], chart: Chart) {
  require waiting.size == chart.boats.size

  // A missing player's orders stand, whatever the others hand in.
  claim every boat in 0..waiting.size {
    if orders.get(chart.boats[boat].owner) is some(none) { waiting[boat] == (old waiting)[boat] }
  }

  for boat, listed in chart.boats {
    given = orders[listed.owner] else continue
    waiting[boat].update(given, boat)
  }
}

fn Instructions.update(edit self, orders: Orders, boat: Size) {
  for route in orders.routes {
    if route.boat != boat { continue }
    match route.kind {
      :voyage => @voyage = route.calls
      :standing => @standing = route.calls
    }
  }
}

// Where a boat is, and the calls that it has still to make before it goes home.
pub data Course { league: Size, calls: List<Call> = [], days_waited: Size = 0 }

// A boat that's home with no calls left takes the voyage that's waiting, or else its standing
// orders. One that only passes its home keeps going, so that orders sent every week can't restart a
// long round for ever.
pub fn Course.take_orders(edit self, edit waiting: Instructions, home: Size) {
  spec is_free = old @league == home and (old @calls).is_empty()
  spec voyage = old waiting.voyage

  claim if is_free {
    @calls == if voyage.is_empty() { waiting.standing } else { voyage }
  }

  claim if is_free {
    waiting.voyage.is_empty()
  } else {
    self == old self and waiting == old waiting
  }

  claim waiting.standing == old waiting.standing and @league == old @league

  if @league != home or not @calls.is_empty() { return }
  @calls = if waiting.voyage.is_empty() {
    waiting.standing
  } else {
    replace(edit waiting.voyage, [])
  }
}

// The port at which the boat wants a berth today, if it has reached its next call.
pub fn Course.port_reached(self, chart: Chart) -> Size? {
  call = try @calls.first()
  if chart.ports[call.port].league == @league { call.port } else { none }
}

// Sails a day toward the next call, or home after the last.
pub fn Course.sail(edit self, chart: Chart, home: Size) {
  // No boat, and so no news, goes faster than a league a day.
  claim -1 <= @league - old @league <= 1

  goal = if @calls.first() is some(call) { chart.ports[call.port].league } else { home }
  @league += (goal - @league).sign()
}
