# Reviews

## 2027-01-07, second review, of 451386b
I looked where the review below didn't, and found no new bug. **Its bug is still open:** in a clean clone, `stet release turns.stet --lib c -o out` still stops with `unrecorded-schemas` and builds nothing.

### For the owner to decide
These add to the list below. Each is a gap that README.md or NOTES.md names or implies, and each could hurt a player.

- **Orders from an abandoned game can beat today's.** I began Norte again with a new seed and a port moved, but the same name. Ana's old turn 1 file, a `revision 2`, was accepted, her new one was "replaced", and `check` exited with 0. README.md says that a file for another game is refused, but only the name tells games apart. Should it warn the keeper to pick a new name?
- **An editor's backup cancels the real file.** Ana changes one price without raising the revision, and the keeper plays `ana.txt*`, which takes in `ana.txt~` too. Both are set aside, and her boats stay home. The keeper is told.
- **A player's report doesn't say what became of their file.** Ana's `revision 2` with `Caibarien` for `Caibarién` is refused, and the orders that she meant to withdraw are sailed. Only the keeper is told, and `play` exits with 0.
- **A stretch that's wiped to other bytes than 0x00 or 0xff can pass.** I overwrote examples/norte/ana-1.txt from inside its first comment to inside its second. With 0xe5, 0xf6 or spaces, the file is accepted, and Paloma's voyage is gone. README.md's "any file with a wiped stretch … even in a comment" promises more than that.
- **An older program calls a good save damaged.** Given one of today's saves, the program from before due days says "this saved game is damaged". A keeper with two computers might throw it away.

### What I tried
- **The map and names:** 600 random games of six turns, with names that are keywords, numbers, `%s`, map marks or other scripts, accents stored both ways, leagues near a million and players with no boats. All 9,132 maps agreed with the chart and the report's list of boats. Handing back a report's waiting orders as a file never changed the game.
- **Calling it from C, without `club`:** the same games kept in memory, under the address, leak and undefined-behavior sanitizers. They gave the same saves and reports, byte for byte. That included the files in reverse order, three threads reading one game, null and empty inputs, player numbers out of range, reports used after their game was freed, and running out of memory inside `turns_TRY`. The header also compiles as C++.
- **A released library,** made in a scratch clone after `stet accept`: all 600 games came out byte for byte as they did with `stet build`.
- **The draws:** 27,000 days over nine seeds. Lots and towns' changes were even, and I found no link between days, between neighboring seeds, or between a lot and a change.
- **Size, with the released library:** README.md's large game still takes about 1.3 s and 110 MB at turn 40, and the sample's save is no larger at turn 1,000 than at turn 10. A file of 500,000 calls, a name with 640,000 accents, 2,000 revisions from one player, and 500 ports with 500 goods each took under 5 s.

## 2027-01-07, of ad0a84c
One bug, in getting the library built. I found none in play, reports or saves.

### Bug: the library can't be released, so README.md's "Try it" fails at its first command
- **Input:** in a clean clone, `stet release turns.stet --lib c -o out`.
- **Right answer:** out/ has libturns.a and turns.h. SPEC.md asks for a library that C calls, and this is the only way that README.md gives to build it.
- **What it did:** it ran the tests for four minutes, and then stopped with ``error: unrecorded-schemas: The saved types have changed since they were recorded (`World`)`` and `release: FAILED`. There was no out/, so none of the later commands can run.

The gate doesn't make a release, so it doesn't show this. `stet build --lib c` still works, and I used that for the rest.

### For the owner to decide
README.md or NOTES.md names each of these gaps. I tried them, and each could hurt a player.

- **"Due tomorrow" can be wrong week after week, and looks like any other due day.** Paloma made seven calls at a port three leagues away, whose one berth Beto's boats kept busy. Three reports in a row said "due home on day 13, free for orders in turn 2", "day 15 … turn 3" and "day 22 … turn 4". None said that she was overdue, and the data doesn't either. Should it? Home knows that much already.
- **Anyone can cancel a rival's orders.** A file that has only Ana's heading, `revision 2` and `end` is accepted, and her real file is "replaced".
- **A lost `voyage` line sends the wrong boat.** With `voyage Gaviota` turned into a comment, the file is accepted, Paloma sails both boats' calls, and Gaviota stays home.
- **A small seed can be found from one report.** Of the seeds 1 to 3000, only 1492 gives examples/norte/report-ana-1.txt. A player who knows the rest of the setup can then foresee every draw.

### What I tried
- **Play:** 3,000 random games of ten turns, through `club`, against a model written apart from the project's, which took only the draws for berths from the library. They had crowded berths, shared homes, calls at home, empty holds, missing players, and shuffled and copied files. All 56,658 reports matched line for line below the map, and every due day kept rules 14 and 15.
- **Older saves:** many of those games began under the programs from before accounts and from before due days, and changed program mid-voyage. A save from the very first program plays on too.
- **Files:** odd line ends and encodings, numbers at their limits, two files joined, a setup or a save handed in as orders, links, a pipe and a full disk for the output. A save was refused when cut at any byte or with a bit changed in any byte. About 6,000 forged saves with mended checksums were refused or played, with no panic.
- **Size:** 400 boats with accented names play 30 turns in 19 s, and a round of 100,000 calls plays in 1.6 s. The slowest turn that I could make took 89 s: 400 boats berthed at one port, with eight trades each, while one of them moves a million crates a day. With 40 boats it took 8 s. No club would play that, so I don't count it.
