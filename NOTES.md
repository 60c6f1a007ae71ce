# Notes

## Rules that must always hold
1. My dolphin swims only through connected squares that are under water, and no further than my card allows. Any such swim is open to me.
2. A pool is exactly the flooded squares that are connected at the river's present level.
3. Every dolphin in a pool gets the same whole number of fish, and the remainder stays in that pool. No fish is lost or counted twice.
4. I'm stranded only if my square is dry, and then I catch nothing.
5. Nobody moves out of turn, and a refused move changes nothing.
6. While I'm connected and haven't left, or am within my two minutes of being cut off, the computer never plays for me, and nobody else moves for me unless my turn runs out. So if I'm back in time I've lost no move, unless my room was over the limit on rooms with nobody connected.
7. Nobody learns my say in the river until all the says are in.
8. Nobody can keep a season from finishing by leaving, stalling, not reading, or being cut off and coming back. However often a player is cut off and comes back, no turn gets longer.
9. A room that nobody comes back to always ends.
10. The computer plays as a person in its seat could. It makes only a move that they could make, and goes only by what every player can see, so nobody's secret say, and no card or shoal still to be drawn, makes any difference to it. Nobody ever waits for it.
11. Talk is never a move. It changes nothing in the game, and neither lengthens nor shortens a turn.
12. Talk reaches only the speaker's room. Every line of it begins with the speaker's own name and fits in 79 columns, so it can't pass for the server's words or another player's.
13. Nothing that another player types can flood me with so much news that I'm disconnected, apart from the limit that README.md gives for a socket of 32 KB. If I read 1,000 bytes a second and answer each prompt at once, nobody's talk makes me run out of time.

## Other rules
These are the rules that SPEC.md, README.md and src/rules.txt don't give.

### The game
- Luck breaks ties in the order of play, afresh in every round.
- All dolphins start on the same river square. They may share squares and swim past each other.
- A round offers one more card than there are players. Half the players' number, rounded up, are swims of 8 to 14 steps, and the rest are says of 1 or 2.
- When the season's level is lower than the last round's, 5 to 15 fish arrive in each of up to one more hollow than there are players, and otherwise in just one. The river gets 1 to 3 each round.
- A pool's fish are eaten in the map's reading order, so its remainder stays on the last squares that hold any.
- Of two river squares that are equally near, a stranded dolphin is carried to the first from the west.
- A move that's less than a second late may count.

### The computer
- At each turn it weighs every plan: a card (any on offer, or the one held), a square (its own, or any that the card reaches if it isn't stranded and the swims aren't over), and a say within the card. It supposes that the others stay put, and that any stranded dolphin is where it will be carried.
- Its lead at a level is its catch, less the largest other catch, less 3 if it would be stranded. A plan's worth is the sum of its leads for each total of the others' says from -M to M, where M is the sum of the river cards that they hold so far.
- It moves by the plan that's worth most. Ties go to the lowest card number, the fewest steps through water, the first square in reading order, the say nearest 0, and then the lower say.
- Any dolphin that it plays can win, even one whose player has left.

### Rooms and seats
- Names of rooms, players and computer dolphins are 1 to 16 ASCII letters or digits, and capitals are lowered.
- `rooms` lists the first 100 in alphabetical order, and counts the rest.
- Nobody can join a season that's under way. Between seasons anyone seated may start one, remove any computer dolphin, or add one, which is refused as a join would be.
- In any minute a room takes at most 20 joins, counting each `add`, and a seat 20 rejoins.

### Leaving and being cut off
- `leave`, `quit` and a connection that ends between seasons take effect at once. Moves already made stand, including a say.
- A player is cut off even if it's the server that closes their connection. The others are told.
- Rejoining ends a player's two minutes, and being cut off again starts a new two.
- When the two minutes pass, the player leaves, up to a second late. If their turn runs out in the same second, either may come first.
- The clock runs even with nobody connected, and such a room ends with its season. A computer dolphin never counts as connected.
- A rejoin code works until its seat is given up, which for a player who leaves between seasons is at once. It also takes the seat from a connection that's still open.
- The ending that a player missed runs from `== The season is over ==` to who won, and the usual refusal of a code follows it. It keeps no room alive.

### Talk
- `chat` drops spaces, tabs and carriage returns at either end of its text. What remains has to be 1 to 200 characters from the space to `~`.
- A chat is refused for bad text first, then for having no seat, and then as too fast. Only one that's passed on counts toward a limit.
- A new seat has five fresh chats, but neither rejoining nor a new season resets a seat's count. Seats that are at least 15 seconds old keep their five even when the newer ones have used their 200.
- While more than 60 characters of a chat remain, it's broken at the last space among the first 61, and all the spaces there are dropped. If there's none, it's broken after 60. Its lines arrive together.
- A player who is far behind misses others' talk a whole chat at a time, and nobody is told. They still get their own talk.

### Connections
- A connection is closed after a line over 256 bytes, counting its padding. But such a line whose first word is `chat` is only refused, as bad text is, however much padding comes first.
- It's closed after a minute of not reading, or 64 KB of output that's waiting to be sent.
- It's also closed after 30 minutes of silence, or a minute's pause within a line, but not until its player's season is over.
