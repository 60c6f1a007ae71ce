// What the scenes share: acting as a player, and bringing a season to the point that they test. A
// connection has a name, which is usually its player's.
import server/scenarios { checkpoint, close, wait, write_bytes }

// Sends text on the named connection, which stays open, and returns what arrives within a second.
pub fn send(connection: Str, text: Str) -> Text {
  write_bytes(connection, text, 1s).bytes().utf8_lossy()
}

pub fn receive(connection: Str) -> Text { send(connection, "") }

// The reply to a line that's sent on a new connection.
pub fn ask_as_stranger(line: Str) -> Text {
  _ = receive("stranger")
  reply = send("stranger", "{line}\n")
  close("stranger")
  reply
}

// The command that the reply to a join offers for getting that seat back.
pub fn rejoin_line(reply: Str) -> Text {
  rest = reply.cut_text("reconnect and type: ").1 else panic("no code was given")
  rest.cut('\n').0
}

// Seats a player from the connection of that name, and returns their line for rejoining.
pub fn join(room: Str, player: Str) -> Text {
  reply = send(player, "join {room} {player}\n")
  expect reply.contains("{player} joins")
  rejoin_line(reply)
}

// Connects each player and seats them in the room, and reads all that they've been sent.
pub fn seat(room: Str, players: [Str]) {
  for player in players { _ = join(room, player) }
  for player in players { _ = receive(player) }
}

// Waits until it's this long since `start_ms`.
pub fn wait_since(start_ms: Int, time: Duration) {
  elapsed = Duration.from_ms(checkpoint().at - start_ms)
  expect elapsed <= time
  wait(time - elapsed)
}

// A season that ann and bob play in creek. Luck decides which of them is `first` to draft.
pub data Season { first: Text, second: Text, rejoin_lines: Map<Text, Text>, start_ms: Int }

// Seats ann and bob and starts a season in forest 7, and reads all that they've been sent.
pub fn start_season() -> Season {
  names: List<Text> = ["ann", "bob"]
  rejoin_lines = Map.of(names, name => (name, join("creek", name)))
  start_ms = checkpoint().at
  is_ann_first = send("ann", "start 7\n").contains("> Draft a card")
  expect receive("bob").contains("== Round 1 of 7, forest 7 ==")
  (first, second) = if is_ann_first { ("ann", "bob") } else { ("bob", "ann") }
  Season { first, second, rejoin_lines, start_ms }
}

// Waits until it's this long since the season started.
pub fn Season.wait_until(self, time: Duration) { wait_since(@start_ms, time) }

pub fn Season.rejoin(self, player: Str) -> Text { send(player, "{@rejoin_lines[player]}\n") }

// A reply to the last prompt in `text`, if there is one. It takes the first card on offer.
pub fn answer(text: Str) -> Text? {
  lines = text.lines()
  prompt = try lines.last_where(line => line.starts_with("> "))
  if prompt.contains("swim SQUARE") { return "stay\n" }
  if prompt.contains("river N") { return "river +1\n" }
  offer = try lines.last_where(line => line.starts_with("Cards:"))
  "take {Char(offer[(try offer.find('[')) + 1])}\n"
}

// Answers each prompt until the season is over, and returns all that the first player was sent.
pub fn play_out(players: [Str]) -> Text {
  var unanswered = players.map(player => send(player, "look\n")), log = ""
  for _ in 0..100 {
    for i, player in players {
      reply = send(player, answer(unanswered[i]) else "")
      if i == 0 { log.add(reply) }
      unanswered[i] = reply
    }

    if log.contains("The season is over") { return log }
  }

  panic("the season didn't end")
}

// How a player may go during a season.
pub type Absence = stays | leaves | quits | is_cut_off | comes_back
