// How orders wait at home, and how a boat takes them up and follows them.

import ./chart { Chart }
import ./inbox { Ruling }
import ./orders { Call, Kind, Orders, Route }

// What a player has left at home for one boat. Orders travel no faster than other news, so the boat
// only finds them when it comes in.
pub data Instructions { voyage: List<Call> = [], standing: List<Call> = [] }

// Leaves a turn's orders at home. `rulings` has each player's, and `waiting` each boat's.
pub fn leave_at_home(edit waiting: [Instructions], rulings: [Ruling], chart: Chart) {
  require waiting.size == chart.boats.size

  // A missing player's orders stand, whatever the others hand in.
  claim every boat in 0..waiting.size {
    if rulings.get(chart.boats[boat].owner) is some(:set_aside(_) | :no_file) {
      waiting[boat] == (old waiting)[boat]
    }
  }

  // And a player who isn't missing gets just what they asked for.
  claim are_left(waiting, old waiting, rulings, chart)

  for boat, listed in chart.boats {
    :accepted(given) = rulings[listed.owner] else continue
    waiting[boat].update(given, boat)
  }
}

// Whether what waits for each boat has been changed by its owner's orders, and by nothing else.
pub spec fn are_left(
  waiting: [Instructions],
  before: [Instructions],
  rulings: [Ruling],
  chart: Chart,
) -> Bool {
  waiting.size == before.size
    and waiting.size == chart.boats.size
    and every boat, listed in chart.boats {
      listed.owner < rulings.size
        and if rulings[listed.owner].orders() is some(given) {
          waiting[boat].is_update_of(before[boat], given.routes, boat)
        } else {
          waiting[boat] == before[boat]
        }
    }
}

spec fn Instructions.is_update_of(self, before: Instructions, routes: [Route], boat: Int) -> Bool {
  @voyage == calls_given(routes, :voyage, boat, before.voyage)
    and @standing == calls_given(routes, :standing, boat, before.standing)
}

// The calls of a boat's route of this kind, or `otherwise` if it has none. A file can't give two.
spec fn calls_given(routes: [Route], kind: Kind, boat: Int, otherwise: [Call]) -> [Call] {
  claim result == otherwise or any route in routes { route.calls == result }

  last = routes.last() else return otherwise
  if last.kind == kind and last.boat == boat { return last.calls }
  calls_given(routes[..routes.size - 1], kind, boat, otherwise)
}

fn Instructions.update(edit self, orders: Orders, boat: Size) {
  claim @is_update_of(old self, orders.routes, boat)

  for route in orders.routes {
    if route.boat != boat { continue }
    match route.kind {
      :voyage => @voyage = route.calls
      :standing => @standing = route.calls
    }
  }
}

// Where a boat is, and the calls that it has still to make before it goes home.
pub data Course { league: Size, calls: List<Call> = [], days_waited: Size = 0 }

// A boat that's home with no calls left takes the voyage that's waiting, or else its standing
// orders. One that only passes its home keeps going, so that orders sent every week can't restart a
// long round for ever. Returns which it took, if either.
pub fn Course.take_orders(edit self, edit waiting: Instructions, home: Size) -> Kind? {
  spec is_free = old @league == home and (old @calls).is_empty()
  spec voyage = old waiting.voyage

  claim if is_free {
    @calls == if voyage.is_empty() { waiting.standing } else { voyage }
  }

  claim if is_free {
    waiting.voyage.is_empty()
  } else {
    self == old self and waiting == old waiting
  }

  claim waiting.standing == old waiting.standing and @league == old @league
  claim @has_taken_orders(waiting, old self, old waiting, home)
  claim result == (old self).kind_taken(old waiting, home)

  if @league != home or not @calls.is_empty() { return none }
  if not waiting.voyage.is_empty() {
    @calls = replace(edit waiting.voyage, [])
    return :voyage
  }

  @calls = waiting.standing
  if @calls.is_empty() { none } else { :standing }
}

// Which orders a boat takes in the morning. It's none if the boat is busy, or stays idle.
pub spec fn Course.kind_taken(self, waiting: Instructions, home: Int) -> Kind? {
  if not @is_free_at(home) or @calls_with(waiting, home).is_empty() { return none }
  if waiting.voyage.is_empty() { :standing } else { :voyage }
}

// The calls that a boat has to make once it has looked for orders in the morning.
pub spec fn Course.calls_with(self, waiting: Instructions, home: Int) -> [Call] {
  if not @is_free_at(home) { return @calls }
  if waiting.voyage.is_empty() { waiting.standing } else { waiting.voyage }
}

pub spec fn Course.is_free_at(self, home: Int) -> Bool { @league == home and @calls.is_empty() }

pub spec fn Course.has_taken_orders(
  self,
  left: Instructions,
  eve: Course,
  waiting: Instructions,
  home: Int,
) -> Bool {
  @calls == eve.calls_with(waiting, home)
    and @league == eve.league
    and @days_waited == eve.days_waited
    and left.standing == waiting.standing
    and if eve.is_free_at(home) { left.voyage.is_empty() } else { left.voyage == waiting.voyage }
}

// The port at which the boat wants a berth today, if it has reached its next call.
pub fn Course.port_reached(self, chart: Chart) -> Size? {
  claim every port: Int { (result == port) == @is_calling_at(port, chart) }

  call = try @calls.first()
  if chart.ports[call.port].league == @league { call.port } else { none }
}

pub spec fn Course.is_calling_at(self, port: Int, chart: Chart) -> Bool {
  @calls.first()?.port == port and chart.ports.get(port)?.league == @league
}

// Sails a day toward the next call, or home after the last.
pub fn Course.sail(edit self, chart: Chart, home: Size) {
  // No boat, and so no news, goes faster than a league a day.
  claim -1 <= @league - old @league <= 1
  claim @has_sailed_from(old self, chart, home)

  goal = if @calls.first() is some(call) { chart.ports[call.port].league } else { home }
  @league += (goal - @league).sign()
}

// Whether a boat is a league nearer to its next call, or to its home if it has none, than it was.
pub spec fn Course.has_sailed_from(self, dawn: Course, chart: Chart, home: Int) -> Bool {
  goal = if dawn.calls.first() is some(call) {
    chart.ports.get(call.port)?.league else home
  } else {
    home
  }

  @calls == dawn.calls
    and @days_waited == dawn.days_waited
    and @league
      == if goal > dawn.league {
        dawn.league + 1
      } else if goal < dawn.league {
        dawn.league - 1
      } else {
        goal
      }
}

// The days that a boat needs to make its calls and get home, if it waits no more for a berth. It's
// an i128 so that an older save can be counted before it has been checked.
pub fn Course.days_to_home(self, chart: Chart, home: Size) -> i128 {
  claim result == days_from(@league, @calls, chart, home)

  var days: i128 = 0, league = @league
  for at, call in @calls {
    invariant days + days_from(league, @calls[at..], chart, home)
      == days_from(@league, @calls, chart, home)

    next = chart.ports[call.port].league
    days += (next - league).abs() + 1
    league = next
  }

  days + (home - league).abs()
}

// A day for each league and a day for each call, from a league to home.
pub spec fn days_from(league: Int, calls: [Call], chart: Chart, home: Int) -> Int {
  claim result >= 0 and (result == 0) == (league == home and calls.is_empty())

  call = calls.first() else return (home - league).abs()
  next = chart.ports.get(call.port)?.league else home
  (next - league).abs() + 1 + days_from(next, calls[1..], chart, home)
}

// Whether a boat has spent the day waiting for a berth.
pub spec fn Course.has_waited(self, dawn: Course) -> Bool {
  @league == dawn.league and @calls == dawn.calls and @days_waited == dawn.days_waited + 1
}

// Whether a boat has spent the day at a berth, and so made its next call.
pub spec fn Course.has_called(self, dawn: Course) -> Bool {
  @league == dawn.league and dawn.calls.size > 0 and @calls == dawn.calls[1..] and @days_waited == 0
}
