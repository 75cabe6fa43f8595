# Notes
## Open questions about the spec
- **What does "predates the history" mean for the oldest tick?** The history also keeps the sum that its oldest tick started from. If the peers agree on that sum, a split in the oldest tick is traced like any other. If they don't, and that tick's sums differ, the split predates the history.
- **What is bounded?** Both the number of ticks and the number of changes. So a tick's sum can outlast its changes. The report then names the tick, says that its changes are gone, and blames no field.
- **Which field went astray, if several did in one tick?** Sums can't tell which caused the others, so the report lists them all.

## Rules that must always hold
1. The running checksum always equals one computed from scratch. So players who hold the same world have the same checksum, however they got there.
2. Cosmetic fields never affect the checksum, the history or a report.
3. The report names the earliest tick that both players retain and whose sums differ.
4. If the split predates the history, the report says so and blames no field.
5. No innocent field is blamed: a field in a report was the same for both players before that tick, and had the two values shown after it.
6. Reporting a change takes constant time, and the history never outgrows its limits.
7. Nothing that a peer sends can crash the game.
