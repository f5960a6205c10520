// One picker's palms. Only the owner knows how soon each stripped palm will ripen.
import random

pub const palm_count = 12
pub const baskets_per_palm = 2
pub const shortest_wait = 3
pub const longest_wait = 5

// The nights until a palm is ripe. A ripe palm has none to wait.
pub type Wait = Int where 0 <= it <= longest_wait

pub type Grove { pub readonly waits: [Wait; palm_count] }

pub fn Grove.new() -> Grove { Grove { waits: [0; palm_count] } }

pub fn Grove.ripening_in(self, nights: Int) -> Int { @waits.count(wait => wait == nights) }

pub fn Grove.ripe(self) -> Int { @waits.count(wait => wait == 0) }

// Strips `climbs` ripe palms, and returns the baskets that they yield.
pub fn Grove.strip(edit self, climbs: Size, edit rng: random.Rng) -> Int {
  require climbs <= @ripe()
  proved require climbs <= @ripe()

  // Each basket comes from a palm that was ripe, and is now bare for at least three nights.
  claim result == baskets_per_palm * ((old self).ripe() - @ripe())
  claim @ripe() == (old self).ripe() - climbs
  claim every at in 0..palm_count {
    @waits[at] == (old @waits)[at] or ((old @waits)[at] == 0 and @waits[at] >= 3)
  }

  for _ in 0..climbs {
    at = @waits.find(0) else panic("there are at least as many ripe palms as climbs")
    @waits[at] = rng.between(shortest_wait, longest_wait)
  }

  climbs * baskets_per_palm
}

pub fn Grove.pass_night(edit self) {
  // A palm comes one night nearer to ripe, and no more.
  claim every at in 0..palm_count { @waits[at] == max((old @waits)[at] - 1, 0) }

  for edit wait in @waits {
    if wait > 0 { wait -= 1 }
  }
}

// How a grove changes from one dawn to the next, with `climbs` palms stripped in between.
pub spec fn is_one_night_later(before: Grove, after: Grove, climbs: Int) -> Bool {
  // A bare palm comes just one night nearer to ripe. A ripe one stays so, or else is stripped and
  // has passed the first of its three to five nights.
  has_ripened = every at, wait in before.waits {
    if wait > 0 { after.waits[at] == wait - 1 } else { after.waits[at] is 0 | 2..=4 }
  }

  has_ripened
    and after.waits.count(wait => wait == 0)
      == before.waits.count(wait => wait == 0) - climbs + before.waits.count(wait => wait == 1)
}
