// Isla, a small game that several modules' tests share. Its markets only change by trade.
//
//   league 0: Habana (Ana)     league 2: Matanzas     league 9: Baracoa (Beto)

import ./helpers { order_file }

pub const coast = """
  game Isla
  seed 7
  goods sugar coffee
  port Habana league 0 berths 2
    stall sugar stock 0 room 100 price 9 9 change 0 0
  port Matanzas league 2 berths 1
    stall sugar stock 100 room 100 price 4 4 change 0 0
  port Baracoa league 9 berths 1
    stall coffee stock 30 room 50 price 5 20 change 0 0
  player Ana home Habana
    boat Paloma hold 10 coins 100
    boat Gaviota hold 5 coins 50
  player Beto home Baracoa
    boat Tiburón hold 20 coins 200
  end
  """

// An order file for this game.
pub fn coast_file(turn: Int, player: Str, body: Str = "") -> List<u8> {
  order_file("Isla", turn, player, body)
}
