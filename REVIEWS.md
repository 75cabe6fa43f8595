# Reviews
## 2027-01-07, at b046492
**No bug found.**

### What I tried
Most of this was from another project, which had added the package with `stet add`.
- Both of README.md's examples, and the demo.
- 3,040 random games, compared with a model in Python that keeps whole worlds: every word, 47,000 reports of all five kinds and 9,930 repairs. They had values and starting values of every type (NaNs, -0, infinities, the largest and smallest Ints), opposite orders of declaration, Objects kept across a respawn, restarts, unequal limits from 1 up, and ticks of 70,000 changes.
- Starting values as literals and in a game's own type, an empty schema, and names that are empty, aren't ASCII or look like `a: int = 5`.
- A million objects that all differ, with ids 1, 2^32 and 2^44 apart; 20,000 fields; 20,000 kinds; and a history of five million ticks. No search or repair took more than 2 s.
- 26,000 messages with a huge number spliced in, given to a new search, offer and repair. None panicked or took much memory.

### Gaps for the owner to decide
README.md or NOTES.md names each of these, so I don't count them as bugs. The likeliest to hurt is first.
1. **Words don't notice that players have different starting values.** One player's fuel starts at 900 and the other's at 500. Both spawn truck 1, and change only its speed. `check` returned `:agrees` for all of 1,000 ticks, though the trucks differ. If both set the fuel to 7, it returns `:differs`, though they're alike, and a search is refused. So a field that's never set hides the difference for good, unless the game compares fingerprints. README.md only says that players "can", and the demo, which is the one to copy, doesn't. NOTES.md says that a checksum depends on the starting values, which is so only once a field has left its own. Should the words differ, or should games be told that they must compare fingerprints?
2. **A host can stop the demo's guest, which gives no warning.** After an offer for tick 1,000,000, the guest played none of the next 10,000 ticks. Nor did one whose host sent an opening and nothing more. Should the demo check the tick, and give up on a repair after a while?
3. **A correction can have a value that the guest's own type lacks.** The host declares gear as an Int and sets it to 7. The guest declares it as a type of three cases in the format `:int`, as an older version of a game might. Their fingerprints match, and the guest gets "gear: set from 0 to 7". But `host_value` is none, as it is for another field's correction, so the repair can't be finished.
4. **A forged search can blame an innocent field, and misstate our own value.** Our truck 1 has 900 litres, and tick 0 changes nothing. A peer sends sums, groups and changes that fit a step from 5 to 6. The report says "truck 1, fuel: was 5, and became 5 here but 6 there".
5. **A huge `Limits.changes` ends the program** as the tracker starts, with no failure to catch. On a machine with 23 GB, `1 << 28` worked, `1 << 31` ran out of memory, and `1 << 56`, which the type allows, panicked.
6. **A type whose `to_word` gives a word that its format can't have is accepted, and the peer is blamed later.** With a starting value of 2 in the format `:bool`, an honest repair failed with "the host's message doesn't fit the schema, or the checksum that it offered".
