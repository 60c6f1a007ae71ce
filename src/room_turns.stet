// The season under way in a room: whose turn it is, their two minutes, and the moves made for them.
part of room

const turn_time = 2m

// The present turn runs out at `deadline`.
data TimedGame { game: Game, deadline: MonotonicTime }

// Tells one turn from the next. All of a round's says are one turn, which is no single seat's.
data Turn { round: Round, phase: Phase, seat: Seat? }

fn turn_in(game: Game) -> Turn {
  seat = if game.phase is :say { none } else { game.waiting.first() }
  Turn { round: game.round, phase: game.phase, seat }
}

fn Room.timed(self) -> edit TimedGame { @season else panic("a season is under way") }

fn Room.running(self) -> edit Game { @timed().game }

fn Room.turn(self) -> Turn { turn_in(@running()) }

// The seats whose turn it is.
fn Room.movers(self) -> List<Seat> {
  claim if @season?.game is some(game) and not game.waiting.is_empty() { not result.is_empty() }

  game = @running()
  prove if game.waiting.first() is some(seat) {
    game.seats()[seat] == seat and game.is_turn_of(seat)
  }

  game.seats().filter(seat => game.is_turn_of(seat))
}

pub fn Room.start(
  edit self,
  seed: Seed,
  take luck: random.Rng,
  now: MonotonicTime,
  edit mail: List<Message>,
) {
  claim before Game.play(position, seat, made) {
    is_best_move(position, seat, made) and computer_plays(old @players, seat)
  }

  claim if succeeds { is_carried_on(old self, self, now) }
  claim keeps_seats(old @players, self, leaver: none)

  if @season is not none { fail Refusal.under_way }
  count = PlayerCount.of(@players.size) else fail Refusal.too_few_players
  game = Game(forest.grow(seed), count, luck)
  @announce(story.board(game, @names()), edit mail)
  @season = TimedGame { game, deadline: now + turn_time }
  @carry_on(none, now, edit mail)
}

pub fn Room.play(
  edit self,
  client: ClientId,
  move: Move,
  now: MonotonicTime,
  edit mail: List<Message>,
) {
  // A client's move is made as it was given, for their own seat and no other player who is there.
  claim before Game.play(position, seat, made) {
    (computer_plays(old @players, seat) and is_best_move(position, seat, made))
      or (is_seat_of(old @players, seat, client) and made == move)
  }

  claim if succeeds { is_carried_on(old self, self, now) }
  claim keeps_seats(old @players, self, leaver: none)

  // Whoever is next gets two minutes of their own, but a say buys the other speakers no time.
  claim if succeeds and old @season is some(before) and @season is some(after) {
    is_same_says = move is :say(_) and after.game.round == before.game.round
    after.deadline == if is_same_says { before.deadline } else { now + 2m }
  }

  // A move that isn't refused is made, and the room refuses only what the game's rules do.
  claim if succeeds {
    Game.play(move: move) returned _ and moves_left(self) < moves_left(old self)
  }

  claim if fails and old @season?.game is some(game) {
    any seat in 0..(old @players).size {
      is_seat_of(old @players, seat, client) and not is_legal(game, seat, move)
    }
  }

  if @season is none { fail Refusal.not_started }
  prompted = @turn()
  @make_move(@seat_of(client), move, edit mail)
  @carry_on(prompted, now, edit mail)
}

pub fn Room.is_overdue(self, now: MonotonicTime) -> Bool {
  @season is some(timed) and now >= timed.deadline
}

// Moves for whoever has let their turn run out.
pub fn Room.enforce_clock(edit self, now: MonotonicTime, edit mail: List<Message>) {
  claim before Game.play(position, seat, made) {
    is_past_deadline(old self, now)
      and old @season?.game is some(game)
      and ((game.is_turn_of(seat) and is_default(position, made))
        or (computer_plays(old @players, seat) and is_best_move(position, seat, made)))
  }

  claim if is_past_deadline(old self, now) { is_carried_on(old self, self, now) }
  claim keeps_seats(old @players, self, leaver: none)

  // Stalling can't hold up the season.
  claim if is_past_deadline(old self, now)
      and old @season?.game is some(game)
      and not game.waiting.is_empty() {
    moves_left(self) < moves_left(old self)
  }

  if not @is_overdue(now) { return }
  prompted = @turn()
  for i, seat in @movers() {
    invariant moves_left(self) <= moves_left(old self) - i

    @announce("{@players[seat].name} is out of time.\n", edit mail)
    @make_default_move(seat, edit mail)
  }

  @carry_on(prompted, now, edit mail)
}

// Makes the computer's moves, and then prompts for the next turn or ends the season. If it's still
// the turn that the players were last `prompted` for, its clock runs on.
fn Room.carry_on(edit self, prompted: Turn?, now: MonotonicTime, edit mail: List<Message>) {
  claim before Game.play(position, seat, made) {
    is_best_move(position, seat, made) and computer_plays(old @players, seat)
  }

  claim waits_only_for_people(self)
  claim if @season is some(after) {
    after.deadline == if turn_in(after.game) == prompted { old @season?.deadline } else { now + 2m }
  }

  claim keeps_seats(old @players, self, leaver: none)
  claim moves_left(self) <= moves_left(old self)
  claim is_no_earlier(old self, self)
  claim terminates

  loop {
    decreases moves_left(self)

    seat = @movers().first_where(mover => @players[mover].is_played_by_computer()) else break
    @make_computer_move(seat, edit mail)
  }

  if @running().phase is :over { return @end_season(edit mail) }
  if @turn() == prompted { return }
  @timed().deadline = now + turn_time
  for seat, player in @players {
    to = player.client() else continue
    mail.push(Message { to, text: story.prompt(@running(), seat, @names()) })
  }
}

fn Room.make_move(edit self, seat: Seat, move: Move, edit mail: List<Message>) {
  for event in @running().play(seat, move) {
    news = story.event(event, @running(), @names())
    @announce(news, edit mail)
    if event is :season_ended { @keep_ending(news) }
  }
}

fn Room.make_default_move(edit self, seat: Seat, edit mail: List<Message>) {
  claim 0 <= moves_left(self) < moves_left(old self)
  claim is_no_earlier(old self, self)
  claim @season?.deadline == old @season?.deadline

  @make_move(seat, @running().default_move(), edit mail) catch _ {
    panic("the default move is legal for whoever has the turn")
  }
}

fn Room.make_computer_move(edit self, seat: Seat, edit mail: List<Message>) {
  claim 0 <= moves_left(self) < moves_left(old self)
  claim is_no_earlier(old self, self)
  claim @season?.deadline == old @season?.deadline

  @make_move(seat, computer.choose_move(@running(), seat), edit mail) catch _ {
    panic("the computer's move is legal")
  }
}
