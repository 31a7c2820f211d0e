# Reviews

## 2027-01-07, of ad0a84c
One bug, in getting the library built. I found none in play, reports or saves.

### Bug: the library can't be released, so README.md's "Try it" fails at its first command
- **Input:** in a clean clone, `stet release turns.stet --lib c -o out`.
- **Right answer:** out/ has libturns.a and turns.h. SPEC.md asks for a library that C calls, and this is the only way that README.md gives to build it.
- **What it did:** it ran the tests for four minutes, and then stopped with ``error: unrecorded-schemas: The saved types have changed since they were recorded (`World`)`` and `release: FAILED`. There was no out/, so none of the later commands can run.

The gate doesn't make a release, so it doesn't show this. `stet build --lib c` still works, and I used that for the rest.

### For the owner to decide
README.md or NOTES.md names each of these gaps. I tried them, and each could hurt a player.

- **"Due tomorrow" can be wrong week after week, and looks like any other due day.** Paloma made seven calls at a port three leagues away, whose one berth Beto's boats kept busy. Three reports in a row said "due home on day 13, free for orders in turn 2", "day 15 … turn 3" and "day 22 … turn 4". None said that she was overdue, and the data doesn't either. Should it? Home knows that much already.
- **Anyone can cancel a rival's orders.** A file that has only Ana's heading, `revision 2` and `end` is accepted, and her real file is "replaced".
- **A lost `voyage` line sends the wrong boat.** With `voyage Gaviota` turned into a comment, the file is accepted, Paloma sails both boats' calls, and Gaviota stays home.
- **A small seed can be found from one report.** Of the seeds 1 to 3000, only 1492 gives examples/norte/report-ana-1.txt. A player who knows the rest of the setup can then foresee every draw.

### What I tried
- **Play:** 3,000 random games of ten turns, through `club`, against a model written apart from the project's, which took only the draws for berths from the library. They had crowded berths, shared homes, calls at home, empty holds, missing players, and shuffled and copied files. All 56,658 reports matched line for line below the map, and every due day kept rules 14 and 15.
- **Older saves:** many of those games began under the programs from before accounts and from before due days, and changed program mid-voyage. A save from the very first program plays on too.
- **Files:** odd line ends and encodings, numbers at their limits, two files joined, a setup or a save handed in as orders, links, a pipe and a full disk for the output. A save was refused when cut at any byte or with a bit changed in any byte. About 6,000 forged saves with mended checksums were refused or played, with no panic.
- **Size:** 400 boats with accented names play 30 turns in 19 s, and a round of 100,000 calls plays in 1.6 s. The slowest turn that I could make took 89 s: 400 boats berthed at one port, with eight trades each, while one of them moves a million crates a day. With 40 boats it took 8 s. No club would play that, so I don't count it.
