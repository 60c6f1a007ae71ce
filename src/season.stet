// What the river does in each round if nobody has a say, and the fish that it brings.
import random
import ./forest { Forest }
import ./grid { Square }
import ./water { Level }

pub const rounds = 7
pub type Round = Int where 1 <= it <= rounds

// The river swings between levels that open the hollows and levels that cut them off. Says are
// counted from these, and don't carry over, or players could hold the river high and make the whole
// forest one pool, in which everyone catches the same.
const natural_levels: [Level; rounds + 1] = [6, 3, 6, 4, 7, 3, 6, 2]

pub const opening_level: Level = natural_levels[0]

pub fn natural_level(round: Round) -> Level {
  claim result == [3, 6, 4, 7, 3, 6, 2][round - 1]  // as rules.txt promises

  natural_levels[round]
}

// The level that a round ends on, when its says add up to `total`.
pub fn level_after(round: Round, total: Int) -> Level {
  (natural_level(round) + total).clamp(water.lowest_level, water.highest_level)
}

pub data Shoal { square: Square, fish: Size }

pub spec fn can_arrive(shoal: Shoal, floor: Forest) -> Bool {
  (floor.hollows.has(shoal.square) and 5 <= shoal.fish <= 15)
    or (floor.river.has(shoal.square) and 1 <= shoal.fish <= 3)
}

// Most fish come as the river is about to fall, when it's worth racing for a hollow of one's own.
pub fn shoals(round: Round, floor: Forest, players: Size, edit rng: random.Rng) -> List<Shoal> {
  claim every shoal in result { can_arrive(shoal, floor) }

  is_falling = natural_levels[round] < natural_levels[round - 1]
  var arriving = List<Shoal>()
  for square in rng.sample(floor.hollows, if is_falling { players + 1 } else { 1 }) {
    arriving.push(Shoal { square, fish: rng.between(5, 15) })
  }

  square = rng.choice(floor.river) else panic("a forest has a river")
  arriving.push(Shoal { square, fish: rng.between(1, 3) })
  arriving
}

expect level_after(1, -1) == 2 and level_after(1, 2) == 5
expect level_after(7, -6) == 1 and level_after(4, 1) == 7

test "a falling river stocks a hollow for each player and one more, and a rising one just one" {
  var rng = random.new(1)
  floor = forest.grow(1)
  for (round, stocked) in [(1, 4), (2, 1)] {
    arriving = shoals(round, floor, 3, edit rng)
    expect arriving.count(shoal => floor.hollows.has(shoal.square)) == stocked
    expect arriving.count(shoal => floor.river.has(shoal.square)) == 1
  }
}
