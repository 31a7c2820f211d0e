# A small game that the tests of reports share, in Stet and through the C caller.
game Costa
seed 1
goods sugar coffee
port Habana league 0 berths 1
  stall sugar stock 0 room 10 price 10 19 change 0 0
port Matanzas league 2 berths 2
  stall sugar stock 10 room 10 price 3 12 change 0 0
port Gibara league 6 berths 1
  stall coffee stock 2 room 2 price 5 5 change 0 0
player Ana home Habana
  boat Paloma hold 5 coins 100
  boat Gaviota hold 5 coins 10
player Beto home Habana
  boat Sardina hold 5 coins 100
end
