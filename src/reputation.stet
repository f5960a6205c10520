// What the whole river knows about a picker: how they have kept their word, and how much they have
// climbed lately. It's built only from the morning reports, so it holds nobody's secrets.
import ./grove { longest_wait, palm_count, shortest_wait }
import ./market { Landing }
import ./picker { Climbs, Order, Split }

// What a picker announces, truly or not.
pub data Word { climbs: Climbs, landing: Landing }

pub type Percent = Int where 0 <= it <= 100

pub data Reputation {
  // How much weight the others give to this picker's word.
  trust: Percent = 70,
  words_kept: Size = 0,
  broke_last_word: Bool = false,
  // Yesterday's climbs come first. Any palm that was stripped before these is ripe again.
  recent_climbs: [Climbs; longest_wait - 1] = [0; longest_wait - 1],
  stored: Size = 0,
}

// A picker with nothing to deliver goes nowhere, so the landing that they named doesn't matter.
pub fn Word.is_kept(self, order: Order, split: Split) -> Bool {
  order.climbs == @climbs and (order.landing == @landing or split.load.size() == 0)
}

// Trust is won back more slowly than it's lost.
fn next_trust(trust: Percent, kept_word: Bool) -> Percent {
  claim if kept_word { result > trust or result == 100 } else { result < trust or result == 0 }

  if kept_word { trust + (100 - trust).ceil_div(3) } else { trust / 2 }
}

// How a reputation changes with one morning's climbs, stored baskets and word.
pub spec fn is_recorded(
  before: Reputation,
  after: Reputation,
  climbs: Int,
  stored: Int,
  kept_word: Bool,
) -> Bool {
  trust = if kept_word { 100 - (100 - before.trust) * 2 / 3 } else { before.trust / 2 }
  after.trust == trust
    and after.words_kept == before.words_kept + (if kept_word { 1 } else { 0 })
    and after.broke_last_word != kept_word
    and after.stored == stored
    and after.recent_climbs[0] == climbs
    and every at in 1..4 { after.recent_climbs[at] == before.recent_climbs[at - 1] }
}

pub fn Reputation.record(edit self, climbs: Climbs, stored: Size, kept_word: Bool) {
  claim is_recorded(old self, self, climbs, stored, kept_word)

  @trust = next_trust(@trust, kept_word)
  if kept_word { @words_kept += 1 }
  @broke_last_word = not kept_word
  for at in reverse 1..@recent_climbs.size { @recent_climbs[at] = @recent_climbs[at - 1] }
  @recent_climbs[0] = climbs
  @stored = stored
}

// Counts each recently stripped palm by the chance that it's still bare.
pub fn Reputation.estimated_ripe(self) -> Size {
  possible_waits = longest_wait - shortest_wait + 1
  var weighted_bare = 0
  for at, climbs in @recent_climbs {
    nights_ago = at + 1
    weighted_bare += climbs * min(longest_wait - nights_ago, possible_waits)
  }

  bare = (weighted_bare + possible_waits / 2) / possible_waits

  // A picker whose palms ripened early can have climbed more than the odds allow.
  max(palm_count - bare, 0)
}
