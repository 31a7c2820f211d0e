# Notes

## Open questions
None.

## Rules that must always hold
1. The order in which our files arrive never changes the result, and nor does a second copy of one.
2. My report never tells me a fact that no boat has carried to my home port, even about my own boats, apart from the chart and what became of my own order files. Nor does a price, a stock or a draw give away what happened somewhere else.
3. Older news never replaces newer, aboard or at home.
4. If I miss a turn, my boats follow their standing orders once their voyages are done. No file in another player's name can move my boats.
5. A port never berths more boats than it has berths, and no boat that has waited less gets in ahead of mine.
6. Trading never makes or loses a crate, overfills my hold, spends coins that I lack, or breaks my price limit.
7. A file that's cut short before its `end`, has a wiped stretch (a byte of 0x00 or 0xff, or the same byte of 0x80 or more eight times in a row), or has a line that can't be read as an order of mine, is refused whole, and none of it is obeyed. Damage that leaves good orders isn't caught, as when a wipe is to spaces: the file is obeyed as it reads.
8. Every piece of news was true on its date.
9. If my file is accepted, its orders are the ones that wait for my boats.
10. A game that's saved can be loaded, and is the same game.
11. Over my reports, every entry of my boats' accounts that reaches home appears exactly once, with no earlier entry of that boat missing.
12. An account is true and adds up: an entry's coins and cargo are those of the boat's previous entry, changed by just the trades that it lists.
13. My report shows no entry that my own boats haven't carried home, and none of a rival's.
14. My boat never gets home from a voyage or a round before the day on which it was due.
15. If my boat waits for no berth on a voyage or a round, it gets home on just that day.
16. My report names a revision as accepted just if that file's orders were the ones taken, whatever the order of the files, and however many copies came. It never says what became of a rival's.
17. A boat that's called overdue really is late, and being told so reveals nothing that hasn't reached my home.

## Other rules
- Names match exactly, with their capitals and accents, but an accent may be stored with its letter or after it. No two boats share a name, even in different fleets, and no two ports share a league.
- A line ends with a line feed, with or without carriage returns beside it. Tabs are allowed anywhere. A comment may be in an older encoding than UTF-8, but can't hold the byte 0xff, which is what an erased stick gives.
- A refused file takes nothing from a good one. If a correction has a mistake in it, the earlier revision still counts.
- A revision replaces the whole of the earlier file for that turn, and not just the boats that it names.
- A boat that only passes its home port between two calls doesn't pick up new orders.
- A call needs a berth and a day even if it has no trades, and even at the boat's home port. A boat that's passing or idle needs no berth.
- A call can name each good once. A trade in a good that the port doesn't deal in is accepted and does nothing, since refusing it would give away news.
- Ports never run out of coins, and buy and sell a given crate at the same price.
- Rivals' cargo and coins are news like any other. Their orders and accounts never are.
- A home only listens. It passes no news to boats, or to another player with the same home port.
- Orders don't reach a boat that's away. They wait at home until it has finished its voyage.
- A player doesn't see their own harbor when no boat is in it. Even the home port's prices are as the last boat there saw them.
- Any boat that spends the night at a port, a rival's too, tells all its news to the homes there. No captain lies or keeps quiet.
- Of one player's files for a turn, the highest `revision` counts. If files that give different orders share it, the player counts as missing. Comments, and which `voyage` or `standing` comes first, make no difference.
- Everyone knows the chart from the start, and it's in every report: all the names, each port's league and berths, each player's home, and each boat's owner and the size of its hold.
- A missing player's boat finishes the calls that it's on, then sails any voyage that's waiting from an earlier turn, and only then its standing orders.
- The club is trusted. Order files have no signature, so whoever carries the stick can read one, or write one in a rival's name. Whoever holds the saved game can make anyone's report, or edit it and mend its checksum.
- If a `voyage` or `standing` line is lost or becomes a comment, its calls go to the boat above.
- A seed may be small, though a player who knows the rest of the setup can then find it from a report, and foresee every draw.
- The club decides when a game ends. There is no last turn, and no score but the boats' coins.
- A boat makes an entry in its account when it takes a voyage or its standing orders, and for each call. An idle boat makes none.
- A trade that falls short, or is for `all`, gives the first reason that holds when the day's trading at the port is over, before the town's change. For buying: not dealt in here, hold full, sold out, too dear, too few coins. For selling: not dealt in here, none left aboard, warehouse full, too cheap.
- Boats of one owner pass each other all the entries that they carry, whenever they exchange news. An entry is home once one that carries it spends the night at the home port, even in passing. An entry for taking orders is home at once.
- A report has the entries that first came home in the turn just played, and the calls that each boat had left after its newest entry to have come home in any turn.
- A game that was saved before boats kept accounts plays on, with accounts that begin empty on that day.
- A save doesn't keep growing while the boats keep coming home.
- A trade of exactly 1000000 crates is a trade of `all`. It gives a reason even if all its crates are traded, and two files that differ only in that count as copies.
- A report has the day on which each of the player's boats is due home: the evening on which it lies at its home port with no calls left. It counts a day for each league and each call of the voyage or round that the boat is on, and nothing for orders that are waiting.
- A boat that lies at its home port is counted from the report's own day. So it's due on that day just if it has no calls left, and is then drawn as "home now".
- A wait for a berth counts toward a due day only once its entry is home. A sighting of the boat elsewhere doesn't move the day, since it doesn't say which calls were made.
- An overdue boat is due tomorrow.
- A boat that has been away since before its game kept accounts has no due day, unless it lies at home, until one of its entries comes home.
- A save with the right checksum that can be read, but holds an impossible game, is called damaged. Any that can't be read is put down to a newer program, even if someone edited it and mended its checksum.
