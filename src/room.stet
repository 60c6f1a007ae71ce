// One room: its seats, and the season that's being played there. A room does no input or output.
// It adds what it has to say to a list of messages, which the lobby delivers.
part room_ending, room_chat, room_terms, room_proofs

import random
import rate_limit { Window, WindowLimit }
import sha256
import ./chart
import ./command { Name, Remark }
import ./computer { is_best_move }
import ./forest { Seed }
import ./game { Game, Move, Phase, PlayerCount, Seat, is_default, is_legal, max_players }
import ./season { Round }
import ./speech { has_label_on_every_row, is_plain_lines }
import ./story
import ./water { Level }

const turn_time = 2m
const time_to_come_back = 2m

// Everyone in a room hears of each arrival, so an endless stream of them would overflow an outbox.
// A room counts its joins, but each seat counts its own rejoins, so nobody can use up another's.
const arrival_limit = WindowLimit { n: 20, per: 1m }

// Identifies one connection, and is never used again.
pub type ClientId = Int

pub data Message { to: ClientId, text: Text }

pub table Refusal  | advice: Str {
  already_seated   | "You already have a seat."
  not_seated       | "Take a seat first: join ROOM NAME"
  room_full        | "That room is full."
  name_taken       | "Someone in that room has that name."
  no_such_seat     | "No seat in that room has that code. Between seasons, type: join ROOM NAME"
  no_such_computer | "No computer dolphin in this room has that name."
  too_many_joins   | "Too many have come and gone in that room. Try again in a minute."
  too_many_rejoins | "You've rejoined too often. Try again in a minute."
  too_many_chats   | "You're talking too fast. Wait a few seconds."
  too_few_players  | "A season needs at least two players."
  under_way        | "A season is already under way in that room."
  not_started      | "No season is under way. Type start to begin one."
}

// The dolphin of a player who has left stays until the season is over.
type Presence = connected(ClientId) | cut_off(until: MonotonicTime) | left | computer

// Whoever knows the secret `code` can take the seat. A computer dolphin has none.
data Player {
  name: Name,
  presence: Presence,
  code: Text?,
  joined_at: MonotonicTime,
  rejoins: Window = Window(),
  chats: Window = Window(),
}

fn Player.client(self) -> ClientId? {
  if @presence is :connected(client) { client } else { none }
}

fn Player.is_played_by_computer(self) -> Bool { @presence is :left | :computer }

fn Player.has_code(self, code: Str) -> Bool {
  @code is some(own) and sha256.constant_time_eq(own, code)
}

fn Player.label(self) -> Text {
  if @presence is :computer { "{@name} (computer)" } else { @name }
}

fn Player.is_wait_over(self, now: MonotonicTime) -> Bool {
  @presence is :cut_off(until) and now >= until
}

// The present turn runs out at `deadline`.
data TimedGame { game: Game, deadline: MonotonicTime }

// Tells one turn from the next. All of a round's says are one turn, which is no single seat's.
data Turn { round: Round, phase: Phase, seat: Seat? }

fn turn_in(game: Game) -> Turn {
  seat = if game.phase is :say { none } else { game.waiting.first() }
  Turn { round: game.round, phase: game.phase, seat }
}

pub type Room {
  players: List<Player> = [],  // by seat
  season: TimedGame? = none,   // the one that's under way
  joins: Window = Window(),
  newcomers_chats: Window = Window(),
  last_ending: Ending? = none,
}

pub fn Room.new() -> Room { Room {} }

pub fn Room.is_deserted(self) -> Bool {
  claim result == every seat in 0..@players.size { computer_plays(@players, seat) }

  @players.all(player => player.is_played_by_computer())
}

pub fn Room.is_attended(self) -> Bool {
  claim result == any seat in 0..@players.size { is_connected(@players, seat) }

  @players.any(player => player.presence is :connected(_))
}

pub fn Room.is_under_way(self) -> Bool { @season is not none }

pub fn Room.has_free_seat(self) -> Bool { @season is none and @players.size < max_players }

pub fn Room.join(
  edit self,
  client: ClientId,
  name: Name,
  code: Str,
  now: MonotonicTime,
  edit mail: List<Message>,
) {
  claim keeps_seats(old @players, self, leaver: none)

  @admit(Player { name, presence: :connected(client), code, joined_at: now }, now, edit mail)
}

pub fn Room.add_computer(edit self, name: Name, now: MonotonicTime, edit mail: List<Message>) {
  claim keeps_seats(old @players, self, leaver: none)

  @admit(Player { name, presence: :computer, code: none, joined_at: now }, now, edit mail)
}

pub fn Room.remove_computer(edit self, name: Name, edit mail: List<Message>) {
  // Nobody loses a seat but the computer dolphin that's named, and that only between seasons.
  claim every seat, before in old @players {
    keeps_seat(before, seat, self)
      or (@season is none and before.presence is :computer and before.name == name)
  }

  if @season is not none { fail Refusal.under_way }
  seat = @players.find_where(player => player.presence is :computer and player.name == name)
    else fail Refusal.no_such_computer
  _ = @players.remove(seat)
  @announce("{name} leaves.\n", edit mail)
}

// Returns the client that had the seat until now, since a dead connection can go unnoticed a while.
pub fn Room.rejoin(
  edit self,
  client: ClientId,
  code: Str,
  now: MonotonicTime,
  edit mail: List<Message>,
) -> ClientId? {
  // Coming back makes no move, and doesn't wind the clock.
  claim identical(self, Room { ..old self, players: @players })

  // A seat changes hands only for its own code, and then goes to the client who gave it.
  claim @players.size == (old @players).size
  claim every seat, before in old @players {
    @players[seat].code == before.code
      and (@players[seat].presence == before.presence or (before.code == code and succeeds))
  }

  claim if succeeds {
    @players.any(player => player.code == code and player.presence == :connected(client))
  }

  seat = @players.find_where(player => player.has_code(code)) else fail Refusal.no_such_seat
  if @players[seat].rejoins.try_take(arrival_limit, now) is :wait(_) {
    fail Refusal.too_many_rejoins
  }

  displaced = @players[seat].client()
  @players[seat].presence = :connected(client)
  @announce("{@players[seat].name} is back.\n", edit mail)
  mail.push(Message { to: client, text: @look(client) })
  displaced
}

pub fn Room.leave(edit self, client: ClientId, now: MonotonicTime, edit mail: List<Message>) {
  claim before Game.play(position, seat, made) {
    is_best_move(position, seat, made)
      and (computer_plays(old @players, seat) or is_seat_of(old @players, seat, client))
  }

  claim old @season is none or @is_deserted() or is_carried_on(old self, self, now)
  claim keeps_seats(old @players, self, leaver: client)

  seat = @seat_of(client)
  @mark_as_left(seat, edit mail)
  if @season is none {
    _ = @players.remove(seat)
  } else if not @is_deserted() {
    @carry_on(@turn(), now, edit mail)
  }
}

// The client's connection has ended. During a season, the room waits for them to come back.
pub fn Room.disconnect(edit self, client: ClientId, now: MonotonicTime, edit mail: List<Message>) {
  // Being cut off makes no move, and doesn't wind the clock.
  claim identical(self, Room { ..old self, players: @players })
  claim keeps_seats(old @players, self, leaver: client)

  // The client's seat is held for two minutes from now, with the same code.
  claim if @season is not none {
    any seat, before in old @players {
      before.presence == :connected(client)
        and @players
          == (old @players).with_item_at(seat, Player { ..before, presence: :cut_off(now + 2m) })
    }
  }

  if @season is none { return @leave(client, now, edit mail) }
  seat = @seat_of(client)
  @players[seat].presence = :cut_off(now + time_to_come_back)
  @announce("{@players[seat].name} is cut off, and has two minutes to come back.\n", edit mail)
}

pub fn Room.is_any_wait_over(self, now: MonotonicTime) -> Bool {
  claim result == any seat in 0..@players.size {
    is_gone(@players, seat, now) and not has_left(@players, seat)
  }

  @players.any(player => player.is_wait_over(now))
}

// Gives up on the players who were cut off, and haven't come back in time.
pub fn Room.end_waits(edit self, now: MonotonicTime, edit mail: List<Message>) {
  claim before Game.play(position, seat, made) {
    is_best_move(position, seat, made)
      and (is_computer(old @players, seat) or is_gone(old @players, seat, now))
  }

  // Exactly those whose time is up leave.
  claim every seat, before in old @players {
    if is_gone(old @players, seat, now) {
      @season is none or has_left(@players, seat)
    } else {
      keeps_seat(before, seat, self)
    }
  }

  claim if (old self).is_any_wait_over(now) {
    @is_deserted() or is_carried_on(old self, self, now)
  } else {
    identical(self, old self)
  }

  // A room that nobody has come back to is deserted.
  claim if (every seat in 0..(old @players).size {
    is_computer(old @players, seat) or is_gone(old @players, seat, now)
  }) {
    @is_deserted()
  }

  if not @is_any_wait_over(now) { return }
  for seat in 0..@players.size {
    if @players[seat].is_wait_over(now) { @mark_as_left(seat, edit mail) }
  }

  if not @is_deserted() { @carry_on(@turn(), now, edit mail) }
}

pub fn Room.start(
  edit self,
  seed: Seed,
  take luck: random.Rng,
  now: MonotonicTime,
  edit mail: List<Message>,
) {
  claim before Game.play(position, seat, made) {
    is_best_move(position, seat, made) and computer_plays(old @players, seat)
  }

  claim if succeeds { is_carried_on(old self, self, now) }
  claim keeps_seats(old @players, self, leaver: none)

  if @season is not none { fail Refusal.under_way }
  count = PlayerCount.of(@players.size) else fail Refusal.too_few_players
  game = Game(forest.grow(seed), count, luck)
  @announce(story.board(game, @names()), edit mail)
  @season = TimedGame { game, deadline: now + turn_time }
  @carry_on(none, now, edit mail)
}

pub fn Room.play(
  edit self,
  client: ClientId,
  move: Move,
  now: MonotonicTime,
  edit mail: List<Message>,
) {
  // A client's move is made as it was given, for their own seat and no other player who is there.
  claim before Game.play(position, seat, made) {
    (computer_plays(old @players, seat) and is_best_move(position, seat, made))
      or (is_seat_of(old @players, seat, client) and made == move)
  }

  claim if succeeds { is_carried_on(old self, self, now) }
  claim keeps_seats(old @players, self, leaver: none)

  // Whoever is next gets two minutes of their own, but a say buys the other speakers no time.
  claim if succeeds and old @season is some(before) and @season is some(after) {
    is_same_says = move is :say(_) and after.game.round == before.game.round
    after.deadline == if is_same_says { before.deadline } else { now + 2m }
  }

  // A move that isn't refused is made, and the room refuses only what the game's rules do.
  claim if succeeds {
    Game.play(move: move) returned _ and moves_left(self) < moves_left(old self)
  }

  claim if fails and old @season?.game is some(game) {
    any seat in 0..(old @players).size {
      is_seat_of(old @players, seat, client) and not is_legal(game, seat, move)
    }
  }

  if @season is none { fail Refusal.not_started }
  prompted = @turn()
  @make_move(@seat_of(client), move, edit mail)
  @carry_on(prompted, now, edit mail)
}

pub fn Room.is_overdue(self, now: MonotonicTime) -> Bool {
  @season is some(timed) and now >= timed.deadline
}

// Moves for whoever has let their turn run out.
pub fn Room.enforce_clock(edit self, now: MonotonicTime, edit mail: List<Message>) {
  claim before Game.play(position, seat, made) {
    is_past_deadline(old self, now)
      and old @season?.game is some(game)
      and ((game.is_turn_of(seat) and is_default(position, made))
        or (computer_plays(old @players, seat) and is_best_move(position, seat, made)))
  }

  claim if is_past_deadline(old self, now) { is_carried_on(old self, self, now) }
  claim keeps_seats(old @players, self, leaver: none)

  // Stalling can't hold up the season.
  claim if is_past_deadline(old self, now)
      and old @season?.game is some(game)
      and not game.waiting.is_empty() {
    moves_left(self) < moves_left(old self)
  }

  if not @is_overdue(now) { return }
  prompted = @turn()
  for i, seat in @movers() {
    invariant moves_left(self) <= moves_left(old self) - i

    @announce("{@players[seat].name} is out of time.\n", edit mail)
    @make_default_move(seat, edit mail)
  }

  @carry_on(prompted, now, edit mail)
}

pub fn Room.look(self, client: ClientId) -> Text {
  game = @season?.game else return @seating()
  story.board(game, @names()) + story.prompt(game, @seat_of(client), @names())
}

pub fn Room.preview(self, level: Level) -> Text {
  game = @season?.game else fail Refusal.not_started
  "With the river at level {level}:\n{chart.at_level(game, level)}"
}

fn Room.timed(self) -> edit TimedGame { @season else panic("a season is under way") }

fn Room.running(self) -> edit Game { @timed().game }

fn Room.turn(self) -> Turn { turn_in(@running()) }

fn Room.admit(edit self, take newcomer: Player, now: MonotonicTime, edit mail: List<Message>) {
  name = newcomer.name
  if @season is not none { fail Refusal.under_way }
  if @players.size >= max_players { fail Refusal.room_full }
  if @players.any(player => player.name == name) { fail Refusal.name_taken }
  if @joins.try_take(arrival_limit, now) is :wait(_) { fail Refusal.too_many_joins }
  @players.push(newcomer)
  @announce("{name} joins. {@seating()}", edit mail)
}

fn Room.mark_as_left(edit self, seat: Seat, edit mail: List<Message>) {
  @players[seat].presence = :left
  @announce("{@players[seat].name} leaves.\n", edit mail)
  if @season is not none {
    @announce("The computer plays for {@players[seat].name}.\n", edit mail)
  }
}

fn Room.make_move(edit self, seat: Seat, move: Move, edit mail: List<Message>) {
  for event in @running().play(seat, move) {
    news = story.event(event, @running(), @names())
    @announce(news, edit mail)
    if event is :season_ended { @keep_ending(news) }
  }
}

fn Room.make_default_move(edit self, seat: Seat, edit mail: List<Message>) {
  claim 0 <= moves_left(self) < moves_left(old self)
  claim is_no_earlier(old self, self)
  claim @season?.deadline == old @season?.deadline

  @make_move(seat, @running().default_move(), edit mail) catch _ {
    panic("the default move is legal for whoever has the turn")
  }
}

fn Room.make_computer_move(edit self, seat: Seat, edit mail: List<Message>) {
  claim 0 <= moves_left(self) < moves_left(old self)
  claim is_no_earlier(old self, self)
  claim @season?.deadline == old @season?.deadline

  @make_move(seat, computer.choose_move(@running(), seat), edit mail) catch _ {
    panic("the computer's move is legal")
  }
}

// The seats whose turn it is.
fn Room.movers(self) -> List<Seat> {
  claim if @season?.game is some(game) and not game.waiting.is_empty() { not result.is_empty() }

  game = @running()
  prove if game.waiting.first() is some(seat) {
    game.seats()[seat] == seat and game.is_turn_of(seat)
  }

  game.seats().filter(seat => game.is_turn_of(seat))
}

// Makes the computer's moves, and then prompts for the next turn or ends the season. If it's still
// the turn that the players were last `prompted` for, its clock runs on.
fn Room.carry_on(edit self, prompted: Turn?, now: MonotonicTime, edit mail: List<Message>) {
  claim before Game.play(position, seat, made) {
    is_best_move(position, seat, made) and computer_plays(old @players, seat)
  }

  claim waits_only_for_people(self)
  claim if @season is some(after) {
    after.deadline == if turn_in(after.game) == prompted { old @season?.deadline } else { now + 2m }
  }

  claim keeps_seats(old @players, self, leaver: none)
  claim moves_left(self) <= moves_left(old self)
  claim is_no_earlier(old self, self)
  claim terminates

  loop {
    decreases moves_left(self)

    seat = @movers().first_where(mover => @players[mover].is_played_by_computer()) else break
    @make_computer_move(seat, edit mail)
  }

  if @running().phase is :over { return @end_season(edit mail) }
  if @turn() == prompted { return }
  @timed().deadline = now + turn_time
  for seat, player in @players {
    to = player.client() else continue
    mail.push(Message { to, text: story.prompt(@running(), seat, @names()) })
  }
}

fn Room.names(self) -> List<Text> { @players.map(player => player.name) }

pub fn Room.roster(self) -> Text { @players.map(player => player.label()).join(", ") }

fn Room.seating(self) -> Text {
  next = if @players.size >= game.min_players {
    "Type start to begin."
  } else {
    "Wait for a friend, or play the computer: add NAME"
  }

  "Seated: {@roster()}. {next}\n"
}

fn Room.seat_of(self, client: ClientId) -> Seat {
  @players.find_where(player => player.client() == client)
    else panic("the lobby only sends a room its own players")
}

fn Room.announce(self, text: Str, edit mail: List<Message>) {
  for player in @players {
    if player.client() is some(to) { mail.push(Message { to, text }) }
  }
}
