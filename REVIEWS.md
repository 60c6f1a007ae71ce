# Reviews

## 2027-01-07, at a3d17c1
One minor bug. I saw no wrong score, leaked say, stolen seat, stuck season or panic.

### Bug
**A `chat` line with 253 or more spaces before it closes the connection.** It's minor, since few would type that.
- Input: `join creek ann`, and then one line of 253 spaces followed by `chat hello`.
- Right answer: `! Type chat and up to 200 plain characters, as in: chat Nice swim!`, with the connection still open, as happens with 252 spaces. NOTES.md says that a `chat` line over 256 bytes is only refused, and so is "a short text among hundreds of spaces".
- What it did: it sent `That line is too long. Goodbye.` and closed the connection. Between seasons ann lost her seat and her code, and during one she was cut off.

### For the owner to decide
I saw each of these. The ticket, README.md or NOTES.md allows them, but they could hurt a player.
1. **Talk can pass for another's on a screen that wraps.** ann types `chat ok`, 72 spaces and `<cy> I will say +1`. That's sent as one line, but at 80 columns its second row is just `<cy> I will say +1`. The ticket keeps inner spaces, yet wants talk never to pass for the server's words or another player's.
2. **One stranger can take away the two minutes to come back.** Joining, adding a computer, starting and hanging up 1,000 times took 0.3 s, and filled the limit on rooms with nobody connected. A lone player who was then cut off lost her season at once, and her code was refused.
3. **A stranger can keep friends out of a room.** After 19 joins and leaves, a friend's `join` is refused for up to a minute. After `join`, `start` and `leave`, it's refused until the season ends, or the host gives up the room.
4. **A player who is cut off as the season ends never learns the result.** ann dropped just before bob's last say, and shared the win. Rejoining a moment later got only `! No seat in that room has that code.`
5. **A code is no use to someone cut off between seasons,** though joining says `If you're cut off, reconnect and type: rejoin ...`. They get the same refusal, which doesn't suggest `join`.
6. **A flood of talk buries a prompt, and lines go missing with no warning.** A player who was reading got all of 1,000 long lines, but 19,519 of 20,000.
7. **Trailing spaces can get good talk refused.** `chat hi` is passed on with 249 spaces after it, and refused with 250, though the ticket drops them.

### What I tried
All of it was on the built server, over real sockets and with the real clock.
- 1,000 random seasons of two to four dolphins, with computers, leaves, drops and seats taken by code. A separate model checked each round's map, pools, shares and scores, and each swimmer's reach and outlook.
- The edges of `chat` and of the line limit, control characters and other non-ASCII bytes, the largest numbers and seeds, commands sent in a batch, and a half-closed connection.
- Turns and waits running out, and rejoining after 119 s and 122 s.
- Floods of talk at players who read nothing for five minutes, some with tiny socket buffers or half a line typed. All kept their seats. A 400 MB chat line and 100,000 `look`s delayed another room by 2 ms at most.
- A full server, which turned a newcomer away and kept its player.
- 9,000 seasons at once, each with three computers, in 234 MB. When all their turns ran out together, the last was enforced 4 s late.

I didn't wait out the 30 minutes of silence, or restart the server, which keeps nothing.
