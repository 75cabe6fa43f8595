# Notes
## Open questions about the spec
None.

## Rules that must always hold
1. The running checksum always equals one computed from scratch. So players with the same starting values who hold the same world have the same checksum, however they got there.
2. Cosmetic fields never affect the checksum, the history or a report.
3. The report names the earliest tick that both players retain and whose sums differ.
4. If the split predates the history, the report says so and blames no field.
5. No innocent field is blamed: a field in a report was the same for both players before that tick, and had the two values shown after it.
6. Reporting a change takes constant time, and the history never outgrows its limits.
7. Nothing that a peer sends can crash the game, then or later. That goes for searches and repairs.
8. A repair's corrections turn the guest's world into exactly the one that the host offered, and none of them is needless.
9. No message changes a tracker, and an open search or repair doesn't slow the reporting of a change.
10. A repair finishes only once, and only when the guest's checksum is that of the offered world.
11. An object has its fields' starting values as soon as it's spawned, or spawned again. Setting one of them to that value changes nothing.
12. A game that gives no starting values keeps the fingerprint, words, messages and reports that it had before there were any.
13. A game that uses the package as README.md shows can be proved and released, with the ordinary commands and no change to its copy of the package.
14. Players who declare the same fields with different starting values get different words from tick 0, even while their worlds are empty.
15. Once the link behaves again, the demo's players end in step, whatever was lost, damaged or late before.

## Other rules
- The history also keeps the sum that its oldest tick started from. If the peers agree on that sum, a split in the oldest tick is traced like any other. If they don't, and that tick's sums differ, the split predates the history.
- The history is bounded in both ticks and changes, so a tick's sum can outlast its changes. The report then names the tick, says that its changes are gone, and blames no field.
- A history can't be bounded by ticks alone. A tracker sets aside room for all of `Limits.changes` as it starts, so that `set` never allocates.
- If several fields went astray in one tick, the report lists them all, since sums can't tell which caused the others.
- Floats are compared by their bits, so 0 and -0 differ. All NaNs count as one value.
- A game's own type can be a Value. If its `to_word` gives a word that its format can't have, such as 2 for a Bool, a search that would report that word fails with `:inconsistent`. So does a repair that would list it, as either player's value.
- Only the world at the end of a tick counts. Players may make their changes in any order, and by different routes.
- A split that later heals is still the one that's reported, if it's the earliest retained.
- A spawn takes one change in the history, and a despawn takes one more than the object's fields that aren't at their starting values. Setting a field to the value that it has takes none.
- A checksum depends on the names of its objects' kinds, on the names and types of the fields that have left their starting values, and on every starting value in the schema. The fingerprint depends on all the names, types and starting values. Neither depends on the order they're declared in. A search or a repair with a peer whose schema has another fingerprint is refused.
- A starting value is compared as any other value is. Giving none is the same as giving 0 or false, or for a game's own type, the value whose word is 0.
- A Field from a schema that gives it another starting value is another field, so `set` refuses it as `:not_in_schema`.
- If a report lists a field of an object that wasn't there before that tick, the value that it "was" is its starting value.
- A kind or a field whose hash collides with an earlier one's is refused as `:duplicate_name`.
- Each kind has its own ids. An Object stands for its kind and id: `set` and `despawn` refuse it after a despawn, and accept it again if that id is spawned again.
- Setting a cosmetic field is never refused, even on an object that's gone.
- A report's differences are sorted by kind, id and field. An object that only one player has is listed without its fields.
- A Search gives one report, and then refuses every message. Another desync needs a new Search.
- A host can't offer its world once the tick in progress has a change in the history, even if a later change has undone it.
- A repair's tick is one that `restart` accepts, from 0 to 2^56. A host that's past that can't offer its world, and a guest refuses such an offer, since it couldn't play on for long.
- Each side of a repair keeps to the world that it started from. If the guest's world has changed since, the corrections are still for the old one.
- Corrections are sorted by kind, id and field, with a spawn before its object's fields. Those are just the fields that the host doesn't have at their starting values, and each is set from that value.
- A repair can't be finished before its corrections have come, even if the worlds are alike.
- A message from the repair of another tick or another world is refused as out of turn. So is every message once a side's part is over.
- In the demo, a message that's refused gives its search, offer or repair no more time. One that comes in the 300th tick is too late.
- The demo's guest learns an offer's tick with its corrections, so that's when the tick is compared with the clock. Until then it holds still, as for any offer.
- After an offer for a tick that's ahead of the clock, the demo's guest waits for the clock to reach it.
- In the demo, a word that's early doesn't hold up the checking of those that come after it.
