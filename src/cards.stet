// The cards that players draft.
import random

// A river card still lets its holder get off a shallow square.
const short_swim = 3

pub type Card =
  | swim(steps: Size)
  | river(say: Size)  // Its holder may move the river up or down by as much as this.

pub fn Card.steps(self) -> Size {
  claim result == if self is :swim(steps) { steps } else { 3 }

  match self {
    :swim(steps) => steps
    :river(_) => short_swim
  }
}

pub fn Card.say(self) -> Size {
  claim result == if self is :river(say) { say } else { 0 }

  match self {
    :swim(_) => 0
    :river(say) => say
  }
}

// There's a card to spare, so that even the last player has a choice. There are never enough long
// swims for everyone, so somebody always has a say in the river.
pub fn deal(players: Size, edit rng: random.Rng) -> List<Card> {
  claim result.size == players + 1
  claim every i, card in result {
    if i < (players + 1) / 2 { card is :swim(8..=14) } else { card is :river(1..=2) }
  }

  var dealt = List<Card>()
  for _ in 0..(players + 1) / 2 { dealt.push(:swim(rng.between(8, 14))) }
  while dealt.size <= players {
    dealt.push(:river(if rng.below(3) == 0 { 2 } else { 1 }))
  }

  dealt
}

test "a deal has a card to spare, and fewer long swims than players" (seed: Int) {
  var rng = random.new(seed)
  for players in 2..=4 {
    dealt = deal(players, edit rng)
    expect dealt.size == players + 1
    expect 1 <= dealt.count(card => card is :swim(_)) < players
  }
}
