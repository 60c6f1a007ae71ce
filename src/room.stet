// One room and its seats. A room does no input or output: it adds what it has to say to a list of
// messages, which the lobby delivers.
import ./command { Name }

const max_players = 4

// Identifies one connection, and is never used again.
pub type ClientId = Int

pub data Message { to: ClientId, text: Text }

pub table Refusal | advice: Str {
  already_seated  | "You already have a seat."
  room_full       | "That room is full."
  name_taken      | "Someone in that room has that name."
}

data Player { name: Name, client: ClientId }

pub type Room { players: List<Player> = [] }

pub fn Room.new() -> Room { Room {} }

pub fn Room.is_deserted(self) -> Bool { @players.is_empty() }

pub fn Room.join(edit self, client: ClientId, name: Name, edit mail: List<Message>) {
  if @players.size >= max_players { fail Refusal.room_full }
  if @players.any(player => player.name == name) { fail Refusal.name_taken }
  @players.push(Player { name, client })
  @announce("{name} joins. Seated: {@names().join(", ")}.\n", edit mail)
}

pub fn Room.leave(edit self, client: ClientId, edit mail: List<Message>) {
  player = @players.remove(@seat_of(client))
  @announce("{player.name} leaves.\n", edit mail)
}

fn Room.names(self) -> List<Text> { @players.map(player => player.name) }

fn Room.seat_of(self, client: ClientId) -> Int {
  @players.find_where(player => player.client == client)
    else panic("the lobby only sends a room its own players")
}

fn Room.announce(self, text: Str, edit mail: List<Message>) {
  for player in @players { mail.push(Message { to: player.client, text }) }
}
