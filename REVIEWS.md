# Reviews

## 2027-01-07, at a3d17c1
One minor bug. I saw no wrong score, leaked say, stolen seat, stuck season or panic.

### Bug
**A `chat` line with 253 or more spaces before it closes the connection.** It's minor, since few would type that.
- Input: `join creek ann`, and then one line of 253 spaces followed by `chat hello`.
- Right answer: `! Type chat and up to 200 plain characters, as in: chat Nice swim!`, with the connection still open, as happens with 252 spaces. NOTES.md says that a `chat` line over 256 bytes is only refused, and so is "a short text among hundreds of spaces".
- What it did: it sent `That line is too long. Goodbye.` and closed the connection. Between seasons ann lost her seat and her code, and during one she was cut off.

### For the owner to decide
I saw each of these. The ticket, README.md or NOTES.md allows them, but they could hurt a player.
1. **Talk can pass for another's on a screen that wraps.** ann types `chat ok`, 72 spaces and `<cy> I will say +1`. That's sent as one line, but at 80 columns its second row is just `<cy> I will say +1`. The ticket keeps inner spaces, yet wants talk never to pass for the server's words or another player's.
2. **One stranger can take away the two minutes to come back.** Joining, adding a computer, starting and hanging up 1,000 times took 0.3 s, and filled the limit on rooms with nobody connected. A lone player who was then cut off lost her season at once, and her code was refused.
3. **A stranger can keep friends out of a room.** After 19 joins and leaves, a friend's `join` is refused for up to a minute. After `join`, `start` and `leave`, it's refused until the season ends, or the host gives up the room.
4. **A player who is cut off as the season ends never learns the result.** ann dropped just before bob's last say, and shared the win. Rejoining a moment later got only `! No seat in that room has that code.`
5. **A code is no use to someone cut off between seasons,** though joining says `If you're cut off, reconnect and type: rejoin ...`. They get the same refusal, which doesn't suggest `join`.
6. **A flood of talk buries a prompt, and lines go missing with no warning.** A player who was reading got all of 1,000 long lines, but 19,519 of 20,000.
7. **Trailing spaces can get good talk refused.** `chat hi` is passed on with 249 spaces after it, and refused with 250, though the ticket drops them.

### What I tried
All of it was on the built server, over real sockets and with the real clock.
- 1,000 random seasons of two to four dolphins, with computers, leaves, drops and seats taken by code. A separate model checked each round's map, pools, shares and scores, and each swimmer's reach and outlook.
- The edges of `chat` and of the line limit, control characters and other non-ASCII bytes, the largest numbers and seeds, commands sent in a batch, and a half-closed connection.
- Turns and waits running out, and rejoining after 119 s and 122 s.
- Floods of talk at players who read nothing for five minutes, some with tiny socket buffers or half a line typed. All kept their seats. A 400 MB chat line and 100,000 `look`s delayed another room by 2 ms at most.
- A full server, which turned a newcomer away and kept its player.
- 9,000 seasons at once, each with three computers, in 234 MB. When all their turns ran out together, the last was enforced 4 s late.

I didn't wait out the 30 minutes of silence, or restart the server, which keeps nothing.

## 2027-01-07, at c1ad392
No new bug. The code hasn't changed since the review above, so its bug and its seven questions stand.

### For the owner to decide
I saw each of these. The tickets, README.md or NOTES.md allow them, but they could hurt a player.
1. **A flood of talk can cost a slow reader their turns.** NOTES.md says only that a flood can bury a prompt. My client read 960 bytes a second, as a slow terminal would, and answered each prompt at once. With no talk it finished a season in 20 s. While its opponent sent about 200 long `chat` lines a second, prompts reached it over two minutes late, and it ran out of time on five turns running. At 3,000 bytes a second it began to lose turns after ten minutes. It kept its seat, but the 32 KB limit doesn't count what's waiting unread on the player's own machine. This bears on the open question about limiting talk's pace.
2. **A late or repeated `take` can draft in the next round.** ann was stranded, and playing flip. She typed `take 2` a second after her time ran out. By then she had been given card 1, a swim, which left her no other turn in that round. So her line took card 2 of the next round's cards, which were dealt after she chose. Sending `take 1` twice also drafted in two rounds.
3. **`rules` promises a lone player too much.** It says "If you leave, the computer plays your dolphin until you rejoin." But with only flip for company, ann's `leave` ended the season with no warning, and her code was refused. README.md has the exception, and `rules` doesn't.
4. **A full server holds a cut-off player's seat, but no connection for her.** ann was cut off, and a newcomer took the last connection. Each `rejoin` got `The server is full. Try again later.`, and after two minutes the computer played for her. I lowered the server's limit on open files to fill it.
5. **A stranger can talk under the name of someone who has just dropped.** ann's connection ended between seasons, and a stranger typed `join creek ann`. bob read `ann leaves.`, `ann joins.` and `<ann> It is me again.` The real ann's code and name were both refused.

### What I tried
All of it was on the built server, over real sockets and with the real clock.
- The 30 minutes of silence: without a seat, while listening to talk, through a whole season, after losing a seat to its code, and with a season starting 10 s before the limit. Also a minute's pause within a line, in and out of a season. Each went as NOTES.md says.
- The computer's moves, against a separate model that was written from its ticket and saw only what a player is sent. All 142,430 that I compared, in 6,837 seasons, agreed.
- 12,000 seasons in random forests, 4,000 to a connection. Each seat drafted first about equally often, the maps kept their columns, and the server stayed at 3 MB.
- 60 clients at once sending 467,000 random commands, taking each other's seats by code and resetting their connections. No talk reached another room, nothing panicked, and no seat or room was left behind.
- 25 minutes of talk, `add` and `remove` at players who read nothing. All kept their seats.
- `rooms` with nearly 15,000 open rooms, which took about 5 ms. A hundred clients repeating it delayed another by 0.6 s at most.
- Input a byte at a time, long `chat` lines that end around multiples of 256 bytes, `quit` just before a reset, telnet's opening bytes, HTTP requests, odd numbers and bad options.
- Stopping the server in mid-season, and starting it again on the same port. Players were told, and an old code was refused.

I didn't try a network that goes dead without closing the connection, or go over what README.md calls proved.
