// One picker's morning of work, and the account of every basket that they have picked.
import random
import ./grove { Grove, baskets_per_palm, is_one_night_later }
import ./market { Landing, Load, Prices, Weather }

// The wage of the helper who strips the bunches.
pub const climb_cost = 15

pub type Climbs = Int where 0 <= it <= 6

// What a picker really does. `hold` baskets stay at home, and the rest go to the landing.
pub data Order { climbs: Climbs, landing: Landing, hold: Size = 0 }

// What a picker has to work with this morning.
pub data Means { weather: Weather, ripe: Size, stored: Size }

// Where a morning's baskets end up.
pub data Split { load: Load, stored: Size, spoiled: Size }

// Each case holds the most that would have been allowed.
pub type Refusal = over_climb_limit(Int) | too_few_ripe(Int) | too_few_baskets(Int)

pub fn Means.most_climbs(self) -> Climbs { min(@ripe, @weather.climb_limit) }

pub fn Means.baskets(self, climbs: Climbs) -> Int { @stored + climbs * baskets_per_palm }

// The limits on an order, in the numbers that the game's rules give.
pub spec fn Means.allows(self, order: Order) -> Bool {
  order.climbs <= (if @weather is :rain { 2 } else { 6 })
    and order.climbs <= @ripe
    and order.hold <= @stored + 2 * order.climbs
}

pub fn Means.refusal(self, order: Order) -> Refusal? {
  claim (result is none) == @allows(order)

  // The reason is true, and the number that it names would have been allowed.
  claim match result {
    some(:over_climb_limit(most)) =>
      @weather is :rain and most == 2 and most < order.climbs and most <= @ripe
    some(:too_few_ripe(most)) =>
      most == @ripe and most < order.climbs and @allows(Order { ..order, climbs: most, hold: 0 })
    some(:too_few_baskets(most)) => most == @stored + 2 * order.climbs
      and most < order.hold
      and @allows(Order { ..order, hold: most })
    none => true
  }

  if order.climbs > @most_climbs() {
    limit = @weather.climb_limit
    return if @ripe < limit { :too_few_ripe(@ripe) } else { :over_climb_limit(limit) }
  }

  if order.hold > @baskets(order.climbs) { return :too_few_baskets(@baskets(order.climbs)) }
  none
}

// The freshest baskets are held first, since a day-old one can't survive another night.
pub fn Means.split(self, order: Order) -> Split {
  require order.hold <= @baskets(order.climbs)
  proved require order.hold <= @stored + 2 * order.climbs

  // Just the baskets that are held stay at home, and the fresh ones among them are the first.
  claim result.stored + result.spoiled == order.hold
  claim result.load.fresh == max(2 * order.climbs - order.hold, 0)

  // A hot night spoils half of the fresh baskets that are held, and any other night spoils none.
  claim {
    held_fresh = min(order.hold, 2 * order.climbs)
    result.stored == held_fresh - if @weather is :hot { held_fresh / 2 } else { 0 }
  }

  picked = order.climbs * baskets_per_palm
  held_fresh = min(order.hold, picked)
  held_old = order.hold - held_fresh
  lost_to_heat = held_fresh * @weather.spoil_percent / 100
  Split {
    load: Load { landing: order.landing, fresh: picked - held_fresh, day_old: @stored - held_old },
    stored: held_fresh - lost_to_heat,
    spoiled: held_old + lost_to_heat,
  }
}

pub fn earnings(climbs: Climbs, load: Load, prices: Prices) -> Int {
  prices.pay_for(load) - climbs * climb_cost
}

pub type Picker {
  pub readonly grove: Grove,
  pub readonly picked: Size = 0,
  pub readonly sold: Size = 0,
  pub readonly stored: Size = 0,
  pub readonly spoiled: Size = 0,
}
  // Every basket picked is sold, stored or spoiled.
  claim @picked == @sold + @stored + @spoiled

pub fn Picker.new() -> Picker { Picker { grove: Grove.new() } }

pub fn Picker.means(self, weather: Weather) -> Means {
  Means { weather, ripe: @grove.ripe(), stored: @stored }
}

// Climbs, loads the canoe, and lets the night pass.
pub fn Picker.work(edit self, order: Order, weather: Weather, edit rng: random.Rng) -> Split {
  require @means(weather).refusal(order) is none
  proved require @means(weather).allows(order)

  // The account agrees with the palms that were climbed and the load that left.
  claim @picked == old @picked + 2 * order.climbs
  claim @sold == old @sold + result.load.fresh + result.load.day_old
  claim @stored == result.stored and @spoiled == old @spoiled + result.spoiled
  claim result.load.landing == order.landing
  claim result == (old self).means(weather).split(order)

  // Only today's fruit is sold as fresh or stored, so nothing is kept for a second night.
  claim result.load.fresh + @stored <= 2 * order.climbs
  claim result.load.day_old <= old @stored

  // Each climb uses up a ripe palm, and just one night passes.
  claim is_one_night_later(old @grove, @grove, order.climbs)

  split = @means(weather).split(order)
  @picked += @grove.strip(order.climbs, edit rng)
  @sold += split.load.size()
  @stored = split.stored
  @spoiled += split.spoiled
  @grove.pass_night()
  split
}
