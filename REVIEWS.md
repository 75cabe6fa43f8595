# Reviews
## 2027-01-07, at b046492
**No bug found.**

### What I tried
Most of this was from another project, which had added the package with `stet add`.
- Both of README.md's examples, and the demo.
- 3,040 random games, compared with a model in Python that keeps whole worlds: every word, 47,000 reports of all five kinds and 9,930 repairs. They had values and starting values of every type (NaNs, -0, infinities, the largest and smallest Ints), opposite orders of declaration, Objects kept across a respawn, restarts, unequal limits from 1 up, and ticks of 70,000 changes.
- Starting values as literals and in a game's own type, an empty schema, and names that are empty, aren't ASCII or look like `a: int = 5`.
- A million objects that all differ, with ids 1, 2^32 and 2^44 apart; 20,000 fields; 20,000 kinds; and a history of five million ticks. No search or repair took more than 2 s.
- 26,000 messages with a huge number spliced in, given to a new search, offer and repair. None panicked or took much memory.

### Gaps for the owner to decide
README.md or NOTES.md names each of these, so I don't count them as bugs. The likeliest to hurt is first.
1. **Words don't notice that players have different starting values.** One player's fuel starts at 900 and the other's at 500. Both spawn truck 1, and change only its speed. `check` returned `:agrees` for all of 1,000 ticks, though the trucks differ. If both set the fuel to 7, it returns `:differs`, though they're alike, and a search is refused. So a field that's never set hides the difference for good, unless the game compares fingerprints. README.md only says that players "can", and the demo, which is the one to copy, doesn't. NOTES.md says that a checksum depends on the starting values, which is so only once a field has left its own. Should the words differ, or should games be told that they must compare fingerprints?
2. **A host can stop the demo's guest, which gives no warning.** After an offer for tick 1,000,000, the guest played none of the next 10,000 ticks. Nor did one whose host sent an opening and nothing more. Should the demo check the tick, and give up on a repair after a while?
3. **A correction can have a value that the guest's own type lacks.** The host declares gear as an Int and sets it to 7. The guest declares it as a type of three cases in the format `:int`, as an older version of a game might. Their fingerprints match, and the guest gets "gear: set from 0 to 7". But `host_value` is none, as it is for another field's correction, so the repair can't be finished.
4. **A forged search can blame an innocent field, and misstate our own value.** Our truck 1 has 900 litres, and tick 0 changes nothing. A peer sends sums, groups and changes that fit a step from 5 to 6. The report says "truck 1, fuel: was 5, and became 5 here but 6 there".
5. **A huge `Limits.changes` ends the program** as the tracker starts, with no failure to catch. On a machine with 23 GB, `1 << 28` worked, `1 << 31` ran out of memory, and `1 << 56`, which the type allows, panicked.
6. **A type whose `to_word` gives a word that its format can't have is accepted, and the peer is blamed later.** With a starting value of 2 in the format `:bool`, an honest repair failed with "the host's message doesn't fit the schema, or the checksum that it offered".

## 2027-01-07, at 443bd40
**One bug found: a game that imports the package can't be released.** I found no wrong word, report or correction.

### The bug
- **Input.** With stet 20270105-b000e3838, run `stet new game tool`, and delete its src/rules.stet, src/main.tests and test/run.sh. Run `stet add PATH/TO/convoy games/convoy` there, as README.md says. Make either of README.md's examples its src/main.stet, and run `stet check --fix` and `stet release`.
- **The right answer** is a release in out/. SPEC.md asks for "a package that other programs import", and `stet release` is how a program ships. The game has no claim of its own, and the untouched starter releases.
- **What it did.** After 30 to 45 s it built nothing, and ended with:
  ```text
  release: FAILED: 2 claims aren't proved (deps/games.convoy/core/proofs/tracker.stet:101, deps/games.convoy/core/proofs/world.stet:5).
  ```
- **How far it goes.** The game's `stet prove` fails too, and so do `stet release --no-tests` and `stet release --thorough --fresh`. A game that only spawns one truck and ends a tick fails on the second claim alone. The package at 788c1f8, before starting values, fails on the same two claims.
- **What still passes,** so that nothing here shows it: the game's `stet build` and `stet prove deps`, and the package's own `stet prove`, `stet release` and release of the demo. I can't say whether the package or the toolchain is at fault.

### What else I tried
- 60 random games with every type of field, built with and without AVX-512, for development, as JavaScript and as Wasm. Their words, messages, reports and corrections were the same in all five.
- 3,000 sessions of the demo's players, with uneven latency, clocks up to 30 ticks apart, stalls of up to 900 ticks, and desyncs during searches and repairs. All ended in step, with no message refused.
- Rolling back to copies of a tracker, with 200 copies of one playing and searching on several threads.
- 200 million ticks, 40 million short-lived objects, ticks of up to two million changes, 200 finished searches that were kept, a world that shrinks from two million objects to one, and seven patterns of ids. Memory stayed bounded, and no run took over 3 s.
- A field whose type is a range of Int, with its own line for `Readable`. A host's value outside it is read as none.

### Gaps for the owner to decide
These are besides the six above. README.md or NOTES.md names or implies each, and the likeliest to hurt is first.
1. **A split that has healed hides one that hasn't.** A horn differs in ticks 10 and 11, and the fuel from tick 300 on. A search after tick 300 blames only the horn. If the fuel splits in tick 610, it says that the split predates the history, though that tick's changes are all there. SPEC.md asks for the earliest tick, but a game can't ask about the one whose word differed. Should it be able to?
2. **The default history is much shorter than its 600 ticks, at README.md's own sizes.** With 15,000 changes a tick, a search that starts 69 ticks after the split gets `:changes_lost`. With 100,000 trucks of eight fields, one tick of delay is enough. Should README.md say how to choose `Limits.changes`?
3. **The demo never gives up on a search or an offer, and then stops noticing desyncs.** After one unreadable search message, or an offer that the guest never answered, the players were still apart 10,000 ticks later, with no second alarm. After a word for tick 1,000,000, the host checked none of the next 10,000, and kept them all. This is the other side of gap 2 above, and needs a faulty link or peer.
4. **An Object that's kept after a despawn changes the next object with its id,** with no failure. A game that reuses ids gets no warning of such a slip.
5. **Only `set` takes constant time on every call.** As a world grew to 1.1 million trucks, the slowest `spawn` took about 15 ms, and so did the slowest `end_tick`, after as many changes. That's most of a frame. The slowest `set` took well under 1 ms.
6. **Values that cancel out can be worked out from the fields' names.** If a truck's Int fields `fuel` and `cash` are both -3836211354325946460, its word is that of a truck with 0 in both. A search finds no difference, and a repair says that the world is already the host's. It takes a cheat to pick such values.
