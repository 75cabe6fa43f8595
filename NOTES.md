# Notes
## Open questions about the spec
- **What does "predates the history" mean for the oldest tick?** The history also keeps the sum that its oldest tick started from. If the peers agree on that sum, a split in the oldest tick is traced like any other. If they don't, and that tick's sums differ, the split predates the history.
- **What is bounded?** Both the number of ticks and the number of changes. So a tick's sum can outlast its changes. The report then names the tick, says that its changes are gone, and blames no field.
- **Should a game be able to bound its history by ticks alone?** A tracker sets aside room for all of `Limits.changes` as it starts, so that `set` never allocates. A huge limit, such as `1 << 31`, therefore ends the program for lack of memory, even in an empty world. Growing on demand would allow it, but a `set` in a very long tick would then allocate.
- **Which field went astray, if several did in one tick?** Sums can't tell which caused the others, so the report lists them all.

## Rules that must always hold
1. The running checksum always equals one computed from scratch. So players who hold the same world have the same checksum, however they got there.
2. Cosmetic fields never affect the checksum, the history or a report.
3. The report names the earliest tick that both players retain and whose sums differ.
4. If the split predates the history, the report says so and blames no field.
5. No innocent field is blamed: a field in a report was the same for both players before that tick, and had the two values shown after it.
6. Reporting a change takes constant time, and the history never outgrows its limits.
7. Nothing that a peer sends can crash the game.

## Other rules
- Floats are compared by their bits, so 0 and -0 differ. All NaNs count as one value.
- A game's own type can be a Value. If its `to_word` gives a word that its format can't have, such as 2 for a Bool, a search that would report that word fails with `:inconsistent`.
- Only the world at the end of a tick counts. Players may make their changes in any order, and by different routes.
- A split that later heals is still the one that's reported, if it's the earliest retained.
- A spawn takes one change in the history, and a despawn takes one more than the object's fields that aren't 0. Setting a field to the value that it has takes none.
- A checksum depends on the names and types of the kinds and fields, and not on the order they're declared in. A search with a peer whose schema has another fingerprint is refused.
- A kind or a field whose hash collides with an earlier one's is refused as `:duplicate_name`.
- Each kind has its own ids. An Object stands for its kind and id: `set` and `despawn` refuse it after a despawn, and accept it again if that id is spawned again.
- Setting a cosmetic field is never refused, even on an object that's gone.
- A report's differences are sorted by kind, id and field. An object that only one player has is listed without its fields.
- A Search gives one report, and then refuses every message. Another desync needs a new Search.
