// What every player knows from the start, and what never changes. Goods, ports, players and boats
// are known everywhere by their positions in these lists.

import unicode
import ./market { Amount }

pub data Chart {
  game: Text,
  goods: List<Text> = [],
  ports: List<Port> = [],
  players: List<Player> = [],
  boats: List<Boat> = [],
}

// The coast is a line, and `league` is how far along it the port lies.
pub data Port { name: Text, league: Amount, berths: Amount }

// `home` is a port.
pub data Player { name: Text, home: Size }

// `owner` is a player, and `capacity` is in crates.
pub data Boat { name: Text, owner: Size, capacity: Amount }

// An accented letter can be stored as one character or as two, and nobody can see which.
pub fn is_same_name(a: Str, b: Str) -> Bool { unicode.nfc(a) == unicode.nfc(b) }

pub fn Chart.find_good(self, name: Str) -> Int? {
  @goods.find_where(good => is_same_name(good, name))
}

pub fn Chart.find_port(self, name: Str) -> Int? {
  @ports.find_where(port => is_same_name(port.name, name))
}

pub fn Chart.find_boat(self, name: Str) -> Int? {
  @boats.find_where(boat => is_same_name(boat.name, name))
}

pub fn Chart.find_player(self, name: Str) -> Int? {
  @players.find_where(player => is_same_name(player.name, name))
}

// A player's boats, in the chart's order.
pub fn Chart.boats_of(self, player: Size) -> List<Size> {
  claim every boat in result { @boats.get(boat)?.owner == player }
  claim every i in 1..result.size { result[i - 1] < result[i] }
  claim every boat, listed in @boats {
    if listed.owner == player { result.has(boat) }
  }

  var boats = List<Size>()
  for boat, listed in @boats {
    if listed.owner == player { boats.push(boat) }
  }

  boats
}

// The league of a player's home port.
pub fn Chart.player_home_league(self, player: Size) -> Size {
  claim result == @spec_player_home_league(player)

  @ports[@players[player].home].league
}

// The league of the home port of a boat's owner.
pub fn Chart.boat_home_league(self, boat: Size) -> Size {
  claim result == @spec_boat_home_league(boat)

  @player_home_league(@boats[boat].owner)
}

// These two are only for claims. Where the two above would panic, on a player, a boat or a port
// that the chart lacks, they give -1, which is no league.
pub spec fn Chart.spec_player_home_league(self, player: Int) -> Int {
  listed = @players.get(player) else return -1
  @ports.get(listed.home)?.league else -1
}

pub spec fn Chart.spec_boat_home_league(self, boat: Int) -> Int {
  if @boats.get(boat) is some(listed) { @spec_player_home_league(listed.owner) } else { -1 }
}

// No boat sails past the last port.
pub fn Chart.last_league(self) -> Size {
  claim every league: Size { (league <= result) == @reaches(league) }

  @ports.map(port => port.league).max() else 0
}

pub spec fn Chart.reaches(self, league: Int) -> Bool {
  league <= 0 or any port in @ports { league <= port.league }
}

// Whether every home is a port, and every owner a player.
pub spec fn Chart.is_whole(self) -> Bool {
  (every player in @players { player.home < @ports.size })
    and every boat in @boats { boat.owner < @players.size }
}
