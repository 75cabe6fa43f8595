# Notes
## Open questions about the spec
None.

## Rules that must always hold
1. The running checksum always equals one computed from scratch, and depends only on the world and the schema's starting values. So players with the same starting values who hold the same world have the same checksum, however they got there, and players with different starting values get different words from tick 0, even while their worlds are empty.
2. Cosmetic fields never affect the checksum, the history or a report.
3. The report names the earliest tick that both players retain and whose sums differ. If the split predates the history, it says so and blames no field.
4. No innocent field is blamed: a field in a report was the same for both players before that tick, and had the two values shown after it.
5. An object has its fields' starting values as soon as it's spawned, or spawned again. Setting one of them to that value changes nothing.
6. Reporting a change takes constant time, even while a search or a repair is open, and the history never outgrows its limits.
7. Nothing that a peer sends can change a tracker, or crash the game, then or later. That goes for searches and repairs.
8. A repair's corrections turn the guest's world into exactly the one that the host offered, and none of them is needless. The repair finishes only once, and only when the guest's checksum is that of the offered world.
9. A game that uses the package as README.md shows can be proved and released, with the ordinary commands and no change to its copy of the package.
10. Once the link behaves again, the demo's players end in step, whatever was lost, damaged or late before.

## Other rules
### Schemas and checksums
- Names and types count too. A checksum depends on the names of its objects' kinds, and on the names and types of the fields that have left their starting values or have one other than 0. The fingerprint depends on all the names, types and starting values. Neither depends on the order they're declared in.
- Values, including starting values, are compared by their words. So 0 and -0 differ, all NaNs count as one value, and a field of a game's own type that's given no starting value has the one whose word is 0.
- A game's own type can have a `to_word` that gives a word that its format can't have, such as 2 for a Bool. A search that would report that word fails with `:inconsistent`. So does a repair that would list it, as either player's value.
- A kind or a field whose hash collides with an earlier one's is refused as `:duplicate_name`.

### Changes
- Each kind has its own ids. An Object stands for its kind and id: `set` and `despawn` refuse it after a despawn, and accept it again if that id is spawned again.
- Setting a cosmetic field is never refused, even on an object that's gone or is of another kind.
- A Field from a schema that gives it another starting value is another field, so `set` refuses it as `:not_in_schema`.

### Searches
- The history also keeps the sum that its oldest tick started from. If the peers agree on that sum, a split in the oldest tick is traced like any other.
- A split that later heals is still the one that's reported, if it's the earliest retained.
- A report lists all the fields that went astray in its tick, since sums can't tell which caused the others. They're sorted by kind, id and field. An object that only one player has is listed without its fields.
- A Search gives one report, and then refuses every message. Another desync needs a new Search.

### Repairs
- A host can't offer its world once the tick in progress has a change, even if a later change has undone it.
- A guest refuses an offer for a tick that's below 0 or past 2^56, since it couldn't play on from there for long.
- Corrections are sorted by kind, id and field, with a spawn before its object's fields. Each of those is set from its starting value.
- A message from the repair of another tick or another world is refused as out of turn. So is every message once a side's part is over.

### The demo
- A message that's refused gives its search, offer or repair no more time. One that comes in the 300th tick is too late.
- The guest learns an offer's tick with its corrections, so that's when the tick is compared with the clock. Until then it holds still, as for any offer. If it accepts a tick that's ahead, it waits for the clock to reach it.
- A word that's early doesn't hold up the checking of those that come after it.
