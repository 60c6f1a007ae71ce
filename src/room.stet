// One room: its seats, and the season that's being played there. A room does no input or output.
// It adds what it has to say to a list of messages, which the lobby delivers. This file has what
// the parts share, and what a room shows.
part room_seats, room_turns, room_ending, room_chat, room_terms, room_proofs

import random
import rate_limit { Window, WindowLimit }
import sha256
import ./chart
import ./command { Name, Remark }
import ./computer { is_best_move }
import ./forest { Seed }
import ./game { Game, Move, Phase, PlayerCount, Seat, is_default, is_legal, max_players }
import ./season { Round }
import ./speech { has_label_on_every_row, is_plain_lines }
import ./story
import ./water { Level }

// Identifies one connection, and is never used again.
pub type ClientId = Int

pub data Message { to: ClientId, text: Text }

pub table Refusal  | advice: Str {
  already_seated   | "You already have a seat."
  not_seated       | "Take a seat first: join ROOM NAME"
  room_full        | "That room is full."
  name_taken       | "Someone in that room has that name."
  no_such_seat     | "No seat in that room has that code. Between seasons, type: join ROOM NAME"
  no_such_computer | "No computer dolphin in this room has that name."
  too_many_joins   | "Too many have come and gone in that room. Try again in a minute."
  too_many_rejoins | "You've rejoined too often. Try again in a minute."
  too_many_chats   | "You're talking too fast. Wait a few seconds."
  too_few_players  | "A season needs at least two players."
  under_way        | "A season is already under way in that room."
  not_started      | "No season is under way. Type start to begin one."
}

pub type Room {
  players: List<Player> = [],  // by seat
  season: TimedGame? = none,   // the one that's under way
  joins: Window = Window(),
  newcomers_chats: Window = Window(),
  last_ending: Ending? = none,
}

pub fn Room.new() -> Room { Room {} }

pub fn Room.is_under_way(self) -> Bool { @season is not none }

pub fn Room.look(self, client: ClientId) -> Text {
  game = @season?.game else return @seating()
  story.board(game, @names()) + story.prompt(game, @seat_of(client), @names())
}

pub fn Room.preview(self, level: Level) -> Text {
  game = @season?.game else fail Refusal.not_started
  "With the river at level {level}:\n{chart.at_level(game, level)}"
}

fn Room.names(self) -> List<Text> { @players.map(player => player.name) }

pub fn Room.roster(self) -> Text { @players.map(player => player.label()).join(", ") }

fn Room.seating(self) -> Text {
  next = if @players.size >= game.min_players {
    "Type start to begin."
  } else {
    "Wait for a friend, or play the computer: add NAME"
  }

  "Seated: {@roster()}. {next}\n"
}

fn Room.announce(self, text: Str, edit mail: List<Message>) {
  for player in @players {
    if player.client() is some(to) { mail.push(Message { to, text }) }
  }
}
