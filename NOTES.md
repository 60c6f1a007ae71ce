# Notes

## Open questions
- Should someone who leaves and joins again get five fresh chats? They do, as it's a new seat. But minutes of that, with the news of their coming and going, would break rule 17. So a room's seats that are under 15 seconds old also share 200 chats in any five minutes, a limit that no ticket gives.
- Should others' talk stop short of 32 KB? On a system whose sockets hold only that much, as the simulated ones do, talk can leave no space for a board. A player who then reads nothing for another minute is disconnected, which strains rule 8. The limit stays at the owner's 32 KB.

## Rules that must always hold
1. My dolphin swims only through connected squares that are under water, and no further than my card allows. Any such swim is open to me.
2. A pool is exactly the flooded squares that are connected at the river's present level.
3. Every dolphin in a pool gets the same whole number of fish, and the remainder stays in that pool. No fish is lost or counted twice.
4. I'm stranded only if my square is dry, and then I catch nothing.
5. Nobody moves for me while I'm here and in time, nobody moves out of turn, and a refused move changes nothing.
6. Nobody learns my say in the river until all the says are in.
7. A player who leaves, stalls or stops reading can't keep the others from finishing the season.
8. Nothing that another player types can flood me with so much news that I'm disconnected.
9. If I'm cut off and back within two minutes, and none of my turns has run out, no move was made for me, unless my room was over the limit on rooms with nobody connected.
10. Being cut off and coming back, however often, never makes a turn longer or keeps a season from finishing.
11. A room that nobody comes back to always ends.
12. The computer goes only by what every player can see. Nobody's secret say, and no card or shoal still to be drawn, makes any difference to its move.
13. The computer's move is always one that a person in that seat could make, and nobody ever waits for it.
14. The computer never plays for a person who is connected and hasn't left, or who is within their two minutes.
15. Talk is never a move. It changes nothing in the game, and neither lengthens nor shortens a turn.
16. Talk reaches only the speaker's room. Every line of it begins with the speaker's own name and fits in 79 columns, so it can't pass for the server's words or another player's.
17. If I read 1,000 bytes a second and answer each prompt at once, nobody's talk makes me run out of time.

## Other rules
src/rules.txt has the rules as players read them. These are the rest.
- A seed sets only the forest floor. Cards, shoals and ties in the order of play are drawn afresh each season, so nobody can foresee them.
- All dolphins start on the same river square. They may share squares and swim past each other.
- Says don't carry over to the next round.
- A round offers one more card than there are players. Half the players' number, rounded up, are swims of 8 to 14 steps, and the rest are says of 1 or 2.
- When the season's level is lower than the last round's, 5 to 15 fish arrive in each of up to one more hollow than there are players, and otherwise in just one. The river gets 1 to 3 each round.
- A pool's fish are eaten in the map's reading order, so its remainder stays on the last squares that hold any.
- Of two river squares that are equally near, a stranded dolphin is carried to the first from the west.
- Players with the same largest catch share the win.
- The computer plays its own dolphins, and that of anyone who has left a season, until they rejoin. Any of them can win. It moves at once, and makes several seats' says in seat order.
- Moves already made stand when a player leaves, including a say. Others can work out a say that the computer makes, or that a player who is out of time says 0.
- At each turn the computer weighs every plan: a card (any on offer, or the one held), a square (its own, or any that the card reaches if it isn't stranded and the swims aren't over), and a say within the card. It supposes that the others stay put, and that any stranded dolphin is where it will be carried.
- Its lead at a level is its catch, less the largest other catch, less 3 if it would be stranded. A plan's worth is the sum of its leads for each total of the others' says from -M to M, where M is the sum of the river cards that they hold so far.
- It moves by the plan that's worth most. Ties go to the lowest card number, the fewest steps through water, the first square in reading order, the say nearest 0, and then the lower say.
- Between seasons anyone seated may add a computer dolphin, which is refused as a join would be, or remove any one. It keeps its seat from season to season, has no code, and never counts as connected.
- A move that's less than a second late may count.
- A player is cut off when their connection ends during a season without `leave` or `quit`, even if it's the server that closes it. The others are told. `leave`, `quit` and a connection that ends between seasons take effect at once.
- For two minutes a room treats a cut-off player as there and silent: it waits for their turns, which can run out. Rejoining ends the wait, and being cut off again starts a new one.
- When the two minutes pass, the player leaves, up to a second late. If their turn runs out in the same second, either may come first.
- A rejoin code works until the seat is given up: at once on leaving between seasons, and otherwise when the season ends with its player gone or cut off. It also takes the seat from a connection that's still open.
- If a seat went as a season ended, its code gets that ending, from `== The season is over ==` to who won, and then the usual refusal. That lasts until the room ends or finishes another season, and keeps no room alive.
- Nobody can join a season that's under way, and anyone seated can start one.
- A room and its season last while any person is connected or within their two minutes, and the clock runs even with nobody connected. A room with nobody connected ends with its season.
- The server keeps at most 1,000 rooms with nobody connected. A room that would be one more ends at once.
- Rooms are public, seasons end when the server stops, and connections aren't encrypted.
- In any minute a room takes at most 20 joins, counting each `add`, and a seat 20 rejoins.
- Names of rooms and players are 1 to 16 ASCII letters or digits, and capitals are lowered. `add` and `remove` refuse any other name as `join` does.
- `rooms` lists the first 100 in alphabetical order, and counts the rest.
- `chat` drops spaces, tabs and carriage returns at either end of its text. What remains has to be 1 to 200 characters from the space to `~`, which is checked before the speaker's seat is.
- Only a chat that's passed on counts among a seat's five in 15 seconds, and bad text and having no seat are refused first. Neither rejoining nor a new season resets the count.
- Once a room has passed on 200 chats in five minutes from seats that were under 15 seconds old, another such chat is refused as too fast. Older seats keep their five.
- While more than 60 characters of a chat remain, it's broken at the last space among the first 61, and all the spaces there are dropped. If there's none, it's broken after 60. Its lines arrive together.
- A player misses others' talk, a whole chat at a time, if it would leave over 32 KB waiting to reach them. Nobody is told. They still get all other news, and their own talk.
- A connection is closed after a line over 256 bytes, a minute of not reading, or 64 KB of output that's waiting to be sent. But a line over 256 bytes whose first word is `chat` is only refused, as bad text is, however much padding comes first. Padding counts toward the 256 bytes.
- It's also closed after 30 minutes of silence, or a minute's pause within a line, but not until its player's season is over.
