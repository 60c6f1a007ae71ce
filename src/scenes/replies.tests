// What the scenes expect a player to read. It's spelled out here, and not taken from the server's
// code, so that a change of wording fails a test.

pub const not_a_command = "! That isn't a command. Type help for the list.\n"
pub const not_seated = "! Take a seat first: join ROOM NAME\n"
pub const already_seated = "! You already have a seat.\n"
pub const name_taken = "! Someone in that room has that name.\n"
pub const room_full = "! That room is full.\n"

pub const no_such_seat =
  "! No seat in that room has that code. Between seasons, type: join ROOM NAME\n"

pub const too_few_players = "! A season needs at least two players.\n"
pub const under_way = "! A season is already under way in that room.\n"
pub const not_started = "! No season is under way. Type start to begin one.\n"
pub const bad_chat = "! Type chat and up to 200 plain characters, as in: chat Nice swim!\n"
pub const too_fast = "! You're talking too fast. Wait a few seconds.\n"

pub const too_long = "That line is too long. Goodbye.\n"
pub const silent_too_long = "You were silent for too long. Goodbye.\n"

pub const lone_advice = "Wait for a friend, or play the computer: add NAME"
pub const ann_and_bob_seated = "Seated: ann, bob. Type start to begin.\n"
pub const no_free_seat = "No room has a free seat. Open one: join ROOM NAME\n"
pub const seat_taken = "Another connection has taken your seat, using your code.\n"
pub const draft_prompt = "> Draft a card: take NUMBER\n"

pub fn left_news(player: Str) -> Text { "{player} leaves.\nThe computer plays for {player}.\n" }

pub fn cut_off_news(player: Str) -> Text {
  "{player} is cut off, and has two minutes to come back.\n"
}

// What a room reads when `speaker` says these lines.
pub fn said_by(speaker: Str, lines: [Text]) -> Text {
  lines.map(line => "<{speaker}> {line}\n").join("")
}

// The same, for text with no space to break at.
pub fn word_said_by(speaker: Str, word: Str) -> Text {
  said_by(speaker, word.bytes.chunks(60).map(line => line.utf8_lossy()))
}

// The end of a season as a player read it, from its heading to who won.
pub fn ending_in(news: Str) -> Text {
  heading = "== The season is over ==\n"
  scores = (news.cut_text(heading).1 else panic("no season ended")).cut_text("Seated: ").0
  expect scores.ends_with(" wins!\n") or scores.ends_with(" share the win!\n")
  "{heading}{scores}"
}
