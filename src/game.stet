// One season of the game. In each round the players draft cards, swim and have their say, and then
// the river moves and the dolphins hunt. These rules know nothing of names, clocks or connections.
part game_terms, game_proofs

import random
import ./cards { Card }
import ./forest { Forest }
import ./grid { Square, square_count }
import ./hunt { Fish, Haul, fair_share, is_hunted }
import ./season { Round, Shoal }
import ./water { Area, Level, can_swim }

pub const min_players = 2
pub const max_players = 4
pub type PlayerCount = Int where min_players <= it <= max_players

// A position in `Game.dolphins`.
pub type Seat = Size

pub type Phase = draft | swim | say | over

pub type Move =
  | draft(number: Int)  // Cards are numbered from 1.
  | swim(to: Square)
  | stay
  | say(amount: Int)

pub table Illegal | advice: Str {
  not_your_turn   | "It isn't your turn."
  wrong_phase     | "That isn't what this turn is for. Type look to see what is."
  no_such_card    | "No card with that number is on offer."
  dry_square      | "That square isn't under water."
  no_waterway     | "No water leads from your dolphin to that square."
  too_far         | "That's further than your card lets you swim."
  say_too_large   | "That's more than your card lets you move the river."
}

pub data Say { seat: Seat, amount: Int }

// What everyone in the room may be told.
pub type Event =
  | round_began
  | drafted(seat: Seat, card: Card)
  | carried(seat: Seat, to: Square)
  | swam(seat: Seat, start: Square, end: Square)
  | had_say(seat: Seat)
  | river_moved(before: Level, natural: Level, says: List<Say>, after: Level)
  | hunted(hauls: List<Haul>)
  | season_ended

pub data Dolphin { square: Square, caught: Size = 0, card: Card? = none }

pub type Game {
  pub readonly floor: Forest,
  pub readonly dolphins: List<Dolphin>,
  pub readonly fish: Fish = [0; square_count],
  pub readonly fish_arrived: Size = 0,
  pub readonly level: Level = season.opening_level,
  pub readonly round: Round = 1,
  pub readonly phase: Phase = :draft,
  // A drafted card leaves a gap, so the rest keep their numbers.
  pub readonly offer: List<Card?> = [],
  pub readonly order: List<Seat>,         // this round's order of play
  pub readonly waiting: List<Seat> = [],  // who has yet to move in this phase
  says: List<Say> = [],                   // These are private, so that nothing can show them early.
  luck: random.Rng,
  // The shoals that arrived as this round began.
  shoals: ProofOnly<List<Shoal>> = proof_only([]),
}
  // Every fish that has arrived is either on the board or in one dolphin's catch.
  claim @fish.sum() + @dolphins.sum(dolphin => dolphin.caught) == @fish_arrived
  claim every shoal in @shoals { season.can_arrive(shoal, @floor) }
  claim @waiting.size <= @order.size == @dolphins.size
  // Every seat has one place in the order of play, and at most one turn in a phase.
  claim every seat in @order + @waiting { seat < @dolphins.size }
  claim every seat in 0..@dolphins.size {
    @order.count_of(seat) == 1 and @waiting.count_of(seat) <= 1
  }
  // The draft never runs out of cards, and leaves nobody without one.
  claim if @phase is :draft { @offer.count(card => card is not none) >= @waiting.size }
  claim every seat, dolphin in @dolphins {
    dolphin.card is not none or @phase is :over or (@phase is :draft and @waiting.has(seat))
  }
  claim if @phase is :over { @waiting.is_empty() }
  // No say carries over to another round.
  claim @phase is :say or @says.is_empty()
  // Each say is within its player's card, and nobody has two.
  claim every say in @says {
    is_within(say.amount, @dolphins.get(say.seat)?.card) and not @waiting.has(say.seat)
  }
  claim every seat in 0..@dolphins.size { @says.count(say => say.seat == seat) <= 1 }

// Players see the forest's seed, so cards and shoals come from `luck`, which they don't.
pub fn Game.new(take floor: Forest, players: PlayerCount, take luck: random.Rng) -> Game {
  claim result.dolphins.size == players and result.round == 1 and is_round_start(result)

  square = floor.nearest_river(grid.at(grid.columns / 2, grid.rows / 2))
  var game = Game {
    floor,
    dolphins: List.filled(players, Dolphin { square }),
    phase: :over,  // Nobody has a turn until the first round begins.
    order: List.filled_by(players, seat => seat),
    luck,
  }

  game.begin_round()
  game
}

pub fn Game.seats(self) -> List<Seat> { List.filled_by(@dolphins.size, seat => seat) }

fn Game.squares(self) -> List<Square> {
  claim result.size == @dolphins.size
  claim every seat, dolphin in @dolphins { result[seat] == dolphin.square }

  @dolphins.map(dolphin => dolphin.square)
}

pub fn Game.wet(self) -> Area {
  claim every square in 0..square_count { result[square] == (@floor.heights[square] < @level) }

  water.flood(@floor.heights, @level)
}

pub fn Game.is_stranded(self, seat: Seat) -> Bool {
  claim result == not @wet()[@dolphins[seat].square]

  @floor.heights[@dolphins[seat].square] >= @level
}

// Says are secret, so they're all given at once. Other moves are made one at a time.
pub fn Game.is_turn_of(self, seat: Seat) -> Bool {
  if @phase is :say { @waiting.has(seat) } else { @waiting.first() == seat }
}

pub fn Game.card_of(self, seat: Seat) -> Card {
  claim @dolphins[seat].card == result

  @dolphins[seat].card else panic("every player has a card once the draft is over")
}

// Where a dolphin's card lets it swim.
pub fn Game.reach(self, seat: Seat) -> Area {
  water.reach(@wet(), @dolphins[seat].square, @card_of(seat).steps())
}

// The lowest and highest levels that the cards in hand could bring the river to.
pub fn Game.outlook(self) -> (Level, Level) {
  claim result.0 == due_level(@round, -most_said(@dolphins))
    and result.1 == due_level(@round, most_said(@dolphins))

  most = @dolphins.sum(dolphin => dolphin.card?.say() else 0)
  (season.level_after(@round, -most), season.level_after(@round, most))
}

// The move that's made for a player who has run out of time.
pub fn Game.default_move(self) -> Move {
  require @phase is not :over and not @waiting.is_empty()
  claim never panics
  claim is_default(self, result)
  claim every seat in 0..@dolphins.size {
    if @is_turn_of(seat) { is_legal(self, seat, result) }
  }

  match @phase {
    :draft =>
      :draft(1 + (@offer.find_where(card => card is not none) else panic("a card is spare")))
    :swim => :stay
    :say => :say(0)
    :over => panic("nobody has a turn once the season is over")
  }
}

pub fn Game.play(edit self, seat: Seat, move: Move) -> List<Event> fails Illegal {
  claim if fails { identical(self, old self) }
  claim succeeds == is_legal(old self, seat, move)

  // A phase goes on until all who are waiting have moved. After the draft, those in the water swim,
  // and then the holders of river cards have their say. Only then does the round end.
  claim if succeeds {
    rest = (old @waiting).filter(other => other != seat)
    holders = speakers_after(old self, seat, move)
    if not rest.is_empty() {
      goes_on(old self, self, old @phase, rest)
    } else if old @phase is :draft and not swimmers(old self).is_empty() {
      goes_on(old self, self, :swim, swimmers(old self))
    } else if old @phase is not :say and not holders.is_empty() {
      goes_on(old self, self, :say, holders)
    } else {
      is_next_round(old self, self)
    }
  }

  // A season can't get stuck or go on forever: until it's over, somebody is always to move, and
  // each move brings its end nearer.
  claim if succeeds { (@phase is :over) == @waiting.is_empty() }
  claim if succeeds { 0 <= most_moves_left(self) < most_moves_left(old self) }

  // A player gets the card that they drafted, which nobody else can then, and keeps it all round.
  claim if succeeds and not ends_round(old self, self) {
    (every other, dolphin in @dolphins { dolphin.card == card_after(old self, seat, move, other) })
      and @offer == offer_after(old self, move)
  }

  // A dolphin moves only by its own player's swim, and to where that says. But the move that ends
  // the draft has every stranded dolphin carried to the nearest square of the river.
  claim @floor == old @floor and @dolphins.size == (old @dolphins).size
  claim if succeeds {
    is_draft_over = old @phase is :draft and (old @waiting).all(other => other == seat)
    every other, before in old @dolphins {
      @dolphins[other].square
        == if other == seat and move is :swim(end) {
          end
        } else if is_draft_over and not (old self).wet()[before.square] {
          @floor.nearest_river(before.square)
        } else {
          before.square
        }
    }
  }

  // The river moves only as a round ends, to the season's level plus that round's says.
  claim if succeeds {
    said = says_after(old self, seat, move)
    if ends_round(old self, self) {
      @level == due_level(old @round, said.sum(say => say.amount)) and @says.is_empty()
    } else {
      @level == old @level and @says == said
    }
  }

  // Until all the says are in, a say's only news is that it has been made.
  claim if succeeds and move is :say(_) and not ends_round(old self, self) {
    result == [:had_say(seat)]
      and identical(@luck, old @luck)
      and @fish_arrived == old @fish_arrived
  }

  // A catch grows only as a round ends, by a fair share of the dolphin's pool at the new level.
  claim if succeeds {
    is_round_over = ends_round(old self, self)
    every other, dolphin in @dolphins {
      dolphin.caught - (old @dolphins)[other].caught
        == if is_round_over { fair_share(@wet(), dolphin.square, @squares(), old @fish) } else { 0 }
    }
  }

  // Fish stay where they are until a round ends. Then each pool keeps its remainder and each puddle
  // its fish, and the next round's shoals are added to those.
  claim if succeeds {
    if ends_round(old self, self) {
      any left: Fish {
        is_hunted(@wet(), @squares(), old @fish, left) and is_restocked(left, self)
      }
    } else {
      @fish == old @fish
    }
  }

  if @refusal(seat, move) is some(reason) { fail reason }
  var events: List<Event> = [@apply(seat, move)]
  if @waiting.is_empty() and @phase is :draft { @begin_swims(edit events) }
  if @waiting.is_empty() and @phase is :swim { @begin_says() }

  // Nothing so far has touched a fish. Saying so keeps the proof about catches quick.
  prove @fish == old @fish and @round == old @round
  if @waiting.is_empty() { @end_round(edit events) }
  events
}

fn Game.refusal(self, seat: Seat, move: Move) -> Illegal? {
  claim (result is none) == is_legal(self, seat, move)

  if not @is_turn_of(seat) { return :not_your_turn }
  match (@phase, move) {
    (:draft, :draft(number)) => {
      if 1 <= number <= @offer.size and @offer[number - 1] is not none {
        none
      } else {
        :no_such_card
      }
    }
    (:swim, :swim(end)) => @swim_refusal(seat, end)
    (:swim, :stay) => none
    (:say, :say(amount)) => {
      most = @card_of(seat).say()
      if -most <= amount <= most { none } else { :say_too_large }
    }
    else => :wrong_phase
  }
}

fn Game.swim_refusal(self, seat: Seat, end: Square) -> Illegal? {
  if @reach(seat)[end] { return none }
  wet = @wet()
  if not wet[end] { return :dry_square }
  if water.pool_at(wet, @dolphins[seat].square)[end] { :too_far } else { :no_waterway }
}

fn Game.apply(edit self, seat: Seat, move: Move) -> Event {
  proved require is_legal(self, seat, move)
  claim @waiting == (old @waiting).filter(other => other != seat)
  claim move is :swim(_) or in_water(self) == in_water(old self)
  claim speakers(self) == speakers_after(old self, seat, move)
  claim @says == says_after(old self, seat, move) and @offer == offer_after(old self, move)
  claim @dolphins.size == (old @dolphins).size
  claim every other, before in old @dolphins {
    square = if other == seat and move is :swim(end) { end } else { before.square }
    @dolphins[other] == Dolphin { ..before, square, card: card_after(old self, seat, move, other) }
  }

  @waiting.retain(other => other != seat)
  start = @dolphins[seat].square
  match move {
    :draft(number) => {
      @dolphins[seat].card = @offer[number - 1].take()
      :drafted(seat, @card_of(seat))
    }
    :swim(end) => {
      @dolphins[seat].square = end
      :swam(seat, start, end)
    }
    :stay => :swam(seat, start, start)
    :say(amount) => {
      @says.push(Say { seat, amount })
      :had_say(seat)
    }
  }
}

fn Game.begin_round(edit self) {
  proved require @says.is_empty()
  claim is_round_start(self) and is_restocked(old @fish, self)

  shoals = season.shoals(@round, @floor, @dolphins.size, edit @luck)
  @shoals = proof_only(shoals)
  for i, shoal in shoals {
    invariant every square in 0..square_count {
      @fish[square] == (old @fish)[square] + arrivals(shoals[..i], square)
    }

    invariant @fish.sum() + @dolphins.sum(dolphin => dolphin.caught) == @fish_arrived

    @fish[shoal.square] += shoal.fish
    @fish_arrived += shoal.fish
  }

  var order = @seats()
  for edit dolphin in @dolphins { dolphin.card = none }
  @offer = cards.deal(@dolphins.size, edit @luck).map(card => some(card))

  // The smallest catch goes first, and luck breaks ties.
  @luck.shuffle(edit order)
  order.sort_by(seat => @dolphins[seat].caught)
  @order = order
  @waiting = order
  @phase = :draft
}

// A stranded dolphin loses its swim, and is carried to the river instead.
fn Game.begin_swims(edit self, edit events: List<Event>) {
  proved require @phase is :draft and @waiting.is_empty()
  claim @phase is :swim and @waiting == swimmers(old self)
  claim speakers(self) == speakers(old self)
  claim @dolphins.size == (old @dolphins).size
  claim every seat, before in old @dolphins {
    square = if (old self).wet()[before.square] {
      before.square
    } else {
      @floor.nearest_river(before.square)
    }

    @dolphins[seat] == Dolphin { ..before, square }
  }

  @phase = :swim
  @waiting = @order.filter(seat => not @is_stranded(seat))
  for seat in 0..@dolphins.size {
    if not @is_stranded(seat) { continue }
    square = @floor.nearest_river(@dolphins[seat].square)
    @dolphins[seat].square = square
    events.push(:carried(seat, square))
  }
}

fn Game.begin_says(edit self) {
  proved require @phase is :swim
  claim @phase is :say and @waiting == speakers(self)

  @phase = :say
  @waiting = @order.filter(seat => @card_of(seat).say() > 0)
}

fn Game.end_round(edit self, edit events: List<Event>) {
  proved require @phase is :say and @waiting.is_empty()
  claim is_next_round(old self, self)
  claim @level == due_level(old @round, (old @says).sum(say => say.amount)) and @says.is_empty()
  claim @dolphins.size == (old @dolphins).size
  claim every seat, dolphin in @dolphins { dolphin.square == (old @dolphins)[seat].square }
  claim @squares() == (old self).squares()
  claim every seat, dolphin in @dolphins {
    dolphin.caught - (old @dolphins)[seat].caught
      == fair_share(@wet(), dolphin.square, @squares(), old @fish)
  }

  claim any left: Fish {
    is_hunted(@wet(), @squares(), old @fish, left) and is_restocked(left, self)
  }

  events.push(@move_river())
  events.push(:hunted(@hunt()))
  if @round == season.rounds {
    @phase = :over
    events.push(:season_ended)
  } else {
    @round += 1
    @begin_round()
    events.push(:round_began)
  }
}

fn Game.move_river(edit self) -> Event {
  before = @level
  says = replace(edit @says, [])
  @level = season.level_after(@round, says.sum(say => say.amount))
  :river_moved(before, season.natural_level(@round), says, @level)
}

fn Game.hunt(edit self) -> List<Haul> {
  hauls = hunt.hunt(@wet(), @squares(), edit @fish)
  for seat, haul in hauls { @dolphins[seat].caught += haul.caught }
  hauls
}

// The seats with the largest catch.
pub fn Game.leaders(self) -> List<Seat> {
  claim every seat, dolphin in @dolphins {
    result.has(seat) == @dolphins.all(other => other.caught <= dolphin.caught)
  }

  best = @dolphins.map(dolphin => dolphin.caught).max() else panic("a game has players")
  @seats().filter(seat => @dolphins[seat].caught == best)
}
