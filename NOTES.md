# Notes

## Open questions
SPEC.md is a short brief. These are the readings that were chosen, for the owner to confirm.
- **Does one card offer both a swim and a say?** Here a card is one or the other. A river card still allows a short swim, so that its holder can get off a shallow square.
- **What does stranding cost?** One hunt and one swim. The dolphin is then carried to the river, since otherwise a falling river would put a player out for the rest of the season.
- **What happens to fish whose square dries out?** They wait in a puddle, in no pool, until the water returns.
- **Where do more fish come from?** A dolphin that's alone empties its pool, so new shoals arrive each round.

## Rules that must always hold
1. My dolphin swims only through connected squares that are under water, and no further than my card allows. Any such swim is open to me.
2. A pool is exactly the flooded squares that are connected at the river's present level.
3. Every dolphin in a pool gets the same whole number of fish, and the remainder stays in that pool. No fish is lost or counted twice.
4. I'm stranded only if my square is dry, and then I catch nothing.
5. Nobody moves for me while I'm here and in time, nobody moves out of turn, and a refused move changes nothing.
6. Nobody learns my say in the river until all the says are in.
7. A player who leaves, stalls or stops reading can't keep the others from finishing the season.
