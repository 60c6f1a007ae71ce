# Notes

## Open questions
SPEC.md is a short brief. These are the readings that were chosen, for the owner to confirm.
- **Does one card offer both a swim and a say?** Here a card is one or the other. A river card still allows a short swim, so that its holder can get off a shallow square.
- **Do says carry over?** No. Each round's says are added to that round's level in the season. When they carried over in trial games, players held the river high, the forest became one pool and most games were tied.
- **What does stranding cost?** One hunt and one swim. The dolphin is then carried to the river, since otherwise a falling river would put a player out for the rest of the season.
- **What happens to fish whose square dries out?** They wait in a puddle, in no pool, until the water returns.
- **Where do more fish come from?** A dolphin that's alone empties its pool, so new shoals arrive each round.
- **Should a player who is cut off get time to come back?** Here they don't. Their moves are made at once, and if nobody else is connected, the season ends and their code with it. Holding the seat until the turn runs out would be kinder, but would make the others wait for someone who has really gone.
- **Should an absent player's say be secret too?** One who leaves before having their say is known to say 0, since that's the default move. A random say would be secret, but could strand their own dolphin.
- **Should a late move be refused?** The clock is checked once a second, so a move that's less than a second late may still count. Checking it at each move would make the limit exact.
- **Should a room be private?** Anyone can find a room, take its free seats or its 20 joins a minute, and start its season. A password would keep strangers out.
- **Should a season outlast a restart, or a connection be encrypted?** Neither is so here. Saving rooms would need a folder for the server's data. TLS would hide says and rejoin codes from someone on the network, but a plain client such as nc doesn't speak it.

## Rules that must always hold
1. My dolphin swims only through connected squares that are under water, and no further than my card allows. Any such swim is open to me.
2. A pool is exactly the flooded squares that are connected at the river's present level.
3. Every dolphin in a pool gets the same whole number of fish, and the remainder stays in that pool. No fish is lost or counted twice.
4. I'm stranded only if my square is dry, and then I catch nothing.
5. Nobody moves for me while I'm here and in time, nobody moves out of turn, and a refused move changes nothing.
6. Nobody learns my say in the river until all the says are in.
7. A player who leaves, stalls or stops reading can't keep the others from finishing the season.
8. Nothing that another player types can flood me with so much news that I'm disconnected.

## Other rules
src/rules.txt has the rules as players read them. These are the rest.
- A seed sets only the forest floor. Cards, shoals and ties in the order of play are drawn afresh each season, so nobody can foresee them.
- All dolphins start on the same river square. They may share squares and swim past each other.
- A round offers one more card than there are players. Half the players' number, rounded up, are swims of 8 to 14 steps, and the rest are says of 1 or 2.
- When the season's level is lower than the last round's, 5 to 15 fish arrive in each of up to one more hollow than there are players, and otherwise in just one. The river gets 1 to 3 each round.
- A pool's fish are eaten in the map's reading order, so its remainder stays on the last squares that hold any.
- Of two river squares that are equally near, a stranded dolphin is carried to the first from the west.
- Players with the same largest catch share the win.
- The dolphin of a player who has left keeps hunting and can win. Its moves are made at once, without waiting for the clock.
- A say that's in stands if its player leaves.
- A rejoin code works until the seat is given up: at once on leaving between seasons, and otherwise when the season ends. It also takes the seat from a connection that's still open.
- Nobody can join a season that's under way, and anyone seated can start one. A room and its season end when its last player leaves.
- In any minute a room takes at most 20 joins, and a seat 20 rejoins.
- Names of rooms and players are 1 to 16 ASCII letters or digits, and capitals are lowered.
- `rooms` lists the first 100 in alphabetical order, and counts the rest.
- A connection is closed after a line over 256 bytes, a minute of not reading, or 64 KB of output that's waiting to be sent.
- It's also closed after 30 minutes of silence, or a minute's pause within a line, but not until its player's season is over.
