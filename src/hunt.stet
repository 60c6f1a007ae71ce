// Shares the fish in each pool among the dolphins there.
import ./grid { Square, square_count }
import ./water { Area, is_connected }

// How many fish are on each square. Those on a dry square wait in a puddle, and are in no pool.
pub type Fish = [Size; square_count]

// What one dolphin caught, in a pool that held `found` fish and `hunters` dolphins.
pub data Haul { found: Size, hunters: Size, caught: Size }

// The fish in the pool that `start` is in.
pub spec fn pool_fish(wet: Area, start: Int, fish: Fish) -> Int {
  range_list(0, square_count)
    .sum(square => if is_connected(wet, start, square) { fish.get(square) else 0 } else { 0 })
}

// The dolphins in the pool that `start` is in.
pub spec fn pool_hunters(wet: Area, start: Int, dolphins: [Square]) -> Int {
  dolphins.count(square => is_connected(wet, start, square))
}

// What each dolphin in that pool is due. A dry square is in no pool, and so has no hunters.
pub spec fn fair_share(wet: Area, start: Int, dolphins: [Square], fish: Fish) -> Int {
  hunters = pool_hunters(wet, start, dolphins)
  if hunters == 0 { 0 } else { pool_fish(wet, start, fish) / hunters }
}

// What a hunt leaves in that pool: the remainder, or all of its fish if nobody hunts there.
spec fn leftover(wet: Area, start: Int, dolphins: [Square], fish: Fish) -> Int {
  hunters = pool_hunters(wet, start, dolphins)
  if hunters == 0 { pool_fish(wet, start, fish) } else { pool_fish(wet, start, fish) % hunters }
}

// Whether a hunt of `fish` leaves `left`. Each pool keeps its remainder and each puddle all of its
// fish, and no fish goes to another square.
pub spec fn is_hunted(wet: Area, dolphins: [Square], fish: Fish, left: Fish) -> Bool {
  every square in 0..square_count {
    pool_fish(wet, square, left) == leftover(wet, square, dolphins, fish)
      and if wet[square] { left[square] <= fish[square] } else { left[square] == fish[square] }
  }
}

// Returns the haul of each dolphin, and takes what they caught out of `fish`.
pub fn hunt(wet: Area, dolphins: [Square], edit fish: Fish) -> List<Haul> {
  claim result.size == dolphins.size
  claim every seat, square in dolphins {
    result[seat].caught == fair_share(wet, square, dolphins, old fish)
  }

  claim every seat, square in dolphins { wet[square] or result[seat].caught == 0 }
  claim is_hunted(wet, dolphins, old fish, fish)

  // No fish is lost or counted twice.
  claim fish.sum() + result.sum(haul => haul.caught) == (old fish).sum()

  hauls = dolphins.map(square => haul_at(wet, square, dolphins, fish))
  for seat, haul in hauls {
    invariant fish.sum() + hauls[..seat].sum(each => each.caught) == (old fish).sum()
    invariant every start in 0..square_count {
      pool_fish(wet, start, old fish) - pool_fish(wet, start, fish)
        == fair_share(wet, start, dolphins, old fish) * pool_hunters(wet, start, dolphins[..seat])
    }

    prove every start in 0..square_count {
      if is_connected(wet, start, dolphins[seat]) {
        fair_share(wet, start, dolphins, old fish) == haul.caught
      }
    } by {
      shares_agree(wet, start, dolphins[seat], dolphins, old fish)
    }

    spec before = fish
    pool = water.pool_at(wet, dolphins[seat])
    eat(pool, haul.caught, edit fish)
    prove every start in 0..square_count {
      pool_fish(wet, start, before) - pool_fish(wet, start, fish)
        == if is_connected(wet, start, dolphins[seat]) { haul.caught } else { 0 }
    } by {
      one_pool_changes(wet, dolphins[seat], pool, start, before, fish)
    }
  }

  hauls
}

pub fn count_fish(pool: Area, fish: Fish) -> Size {
  claim result == fish_before(pool, fish, square_count)

  var total = 0
  for square in 0..square_count {
    if pool[square] { total += fish[square] }
  }

  total
}

// The fish in the part of a pool that comes before the square `end`.
pub spec fn fish_before(pool: Area, fish: Fish, end: Int) -> Int {
  range_list(0, end)
    .sum(square => if pool.get(square) == true { fish.get(square) else 0 } else { 0 })
}

// What the dolphin on `start` catches, which is one of `dolphins`.
pub fn haul_at(wet: Area, start: Square, dolphins: [Square], fish: Fish) -> Haul {
  require dolphins.has(start)
  claim result.found == pool_fish(wet, start, fish)
  claim result.hunters == pool_hunters(wet, start, dolphins)
  claim result.caught == fair_share(wet, start, dolphins, fish)
  claim wet[start] or result.caught == 0

  pool = water.pool_at(wet, start)
  found = count_fish(pool, fish)
  hunters = dolphins.count(square => pool[square])
  proof water.dry_squares_have_no_pool(wet, start)
  Haul { found, hunters, caught: if wet[start] { found / hunters } else { 0 } }
}

// Takes `count` fish from a pool. The rest stay on the squares where they were.
fn eat(pool: Area, count: Size, edit fish: Fish) {
  require count <= count_fish(pool, fish)
  claim fish_before(pool, fish, square_count) == fish_before(pool, old fish, square_count) - count
  claim fish.sum() == (old fish).sum() - count
  claim every square in 0..square_count { pool[square] or fish[square] == (old fish)[square] }
  claim every square in 0..square_count { fish[square] <= (old fish)[square] }

  var wanted = count
  for square in 0..square_count {
    invariant wanted == max(count - fish_before(pool, old fish, square), 0)
    invariant fish.sum() == (old fish).sum() - (count - wanted)
    invariant fish_before(pool, fish, square)
      == fish_before(pool, old fish, square) - (count - wanted)

    if pool[square] {
      bite = min(wanted, fish[square])
      fish[square] -= bite
      wanted -= bite
    }
  }
}

// Dolphins in the same pool are due the same.
pub proof fn shares_agree(wet: Area, a: Square, b: Square, dolphins: [Square], fish: Fish) {
  require is_connected(wet, a, b)
  claim fair_share(wet, a, dolphins, fish) == fair_share(wet, b, dolphins, fish)

  prove every end in 0..square_count { is_connected(wet, a, end) == is_connected(wet, b, end) } by {
    water.pools_agree(wet, a, b, end)
  }
}

// What's taken from the hunter's pool comes out of no other.
proof fn one_pool_changes(
  wet: Area,
  hunter: Square,
  pool: Area,
  start: Square,
  before: Fish,
  after: Fish,
) {
  require every square in 0..square_count { pool[square] == is_connected(wet, hunter, square) }
  require every square in 0..square_count { pool[square] or after[square] == before[square] }
  claim pool_fish(wet, start, before) - pool_fish(wet, start, after)
    == if is_connected(wet, start, hunter) {
      fish_before(pool, before, square_count) - fish_before(pool, after, square_count)
    } else {
      0
    }

  if is_connected(wet, start, hunter) {
    prove every end in 0..square_count { is_connected(wet, start, end) == pool[end] } by {
      water.pools_agree(wet, start, hunter, end)
    }
  } else {
    prove every end in 0..square_count {
      if is_connected(wet, start, end) and pool[end] { false }
    } by {
      // A square in both pools would connect `start` to the hunter.
      water.pools_agree(wet, start, end, hunter)
    }
  }
}
