Norte: report for Ana on the evening of day 7. The next turn is 2.
Your orders for turn 1: revision 1 was accepted.

THE COAST  (@ is home, and ? marks where a boat was last heard of)
    0  Habana      @ ~ Gaviota?
    1              | ~
    2  Matanzas    O ~ Paloma? Sardina?
    3              | ~
    4              | ~
    5  Caibarién   O ~ Tiburón?
    6              | ~
    7              | ~
    8  Gibara      O ~
    9              | ~
   10              | ~
   11  Baracoa     O ~

MARKETS
  Habana, 2 berths, seen yesterday
    sugar          4 in stock  buy at  16  sell at  16
    coffee         0 in stock  buy at   -  sell at  40
    tobacco       39 in stock  buy at  13  sell at  13
  Matanzas, 1 berth, seen 4 days ago
    sugar         30 in stock  buy at   7  sell at   7
    tobacco        6 in stock  buy at  24  sell at  24
  Caibarién, 2 berths, seen 7 days ago
    sugar         20 in stock  buy at  11  sell at  10
    coffee        10 in stock  buy at  25  sell at  24
    tobacco        5 in stock  buy at  31  sell at  30

BOATS
  Paloma      Ana         at league 2, 4 days ago, with 5 coins, 15 tobacco
  Gaviota     Ana         at league 0, yesterday, with 191 coins
  Tiburón     Beto        at league 5, 7 days ago, with 200 coins
  Sardina     Beto        at league 2, 4 days ago, with 100 coins

CAPTAINS' ACCOUNTS
  Paloma, hold of 20 crates
    Paloma is due home on day 12, free for orders in turn 2
    Day 1: took a voyage, with 200 coins
      Habana: buy 15 tobacco at 14
      Caibarién: sell all tobacco at 18
    Day 1: called at Habana, no wait, leaving 5 coins, 15 tobacco
      buy 15 tobacco at 14: bought 15 for 195
    Calls left as of day 1:
      Caibarién: sell all tobacco at 18
  Gaviota, hold of 10 crates
    Gaviota is due home on day 12, free for orders in turn 2
    Day 1: took standing orders, with 100 coins
      Matanzas: buy all sugar at 8
      Habana: sell all sugar at 10
    Day 3: called at Matanzas, no wait, leaving 33 coins, 10 sugar
      buy all sugar at 8: bought 10 for 67, hold full
    Day 6: called at Habana, no wait, leaving 191 coins
      sell all sugar at 10: sold 10 for 158, none left aboard
    Day 7: took standing orders, with 191 coins
      Matanzas: buy all sugar at 8
      Habana: sell all sugar at 10
    Calls left as of day 7: all those just taken

ORDERS WAITING AT HOME
  standing Gaviota
    call Matanzas
      buy all sugar at 8
    call Habana
      sell all sugar at 10
