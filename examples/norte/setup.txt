# The north coast of Cuba, from west to east. Change the seed to 18 random digits, and keep it secret.
game Norte
seed 1492
goods sugar coffee tobacco

port Habana league 0 berths 2
  stall sugar stock 10 room 80 price 6 16 change -6 0
  stall coffee stock 5 room 40 price 15 40 change -3 0
  stall tobacco stock 45 room 60 price 8 20 change 0 4
port Matanzas league 2 berths 1
  stall sugar stock 30 room 60 price 3 10 change -1 6
  stall tobacco stock 10 room 30 price 12 26 change -2 1
port Caibarién league 5 berths 2
  stall sugar stock 20 room 50 price 4 14 change -4 4
  stall coffee stock 10 room 30 price 12 30 change -3 1
  stall tobacco stock 5 room 40 price 14 32 change -3 0
port Gibara league 8 berths 1
  stall sugar stock 5 room 40 price 8 20 change -4 1
  stall coffee stock 25 room 40 price 8 20 change -1 3
port Baracoa league 11 berths 2
  stall coffee stock 60 room 80 price 5 14 change 0 5
  stall tobacco stock 0 room 40 price 20 45 change -3 0

player Ana home Habana
  boat Paloma hold 20 coins 200
  boat Gaviota hold 10 coins 100
player Beto home Caibarién
  boat Tiburón hold 20 coins 200
  boat Sardina hold 10 coins 100
player Caridad home Baracoa
  boat Estrella hold 20 coins 200
  boat Brisa hold 10 coins 100
end
