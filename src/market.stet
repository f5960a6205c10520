// The river landings, the weather, and what the buyers pay. All money is in whole reais.
import random

// `drop` is how far the price falls for each basket that is delivered to this landing.
pub table Landing | title: Str | usual_price: Int | drop: Int {
  acara           | "Acará"    | 88               | 4
  belem           | "Belém"    | 90               | 3
  combu           | "Combu"    | 88               | 5
}

// News travels along the river, so a basket lowers the price at the other landings too.
pub const drop_elsewhere = 1
pub const floor_price = 4
pub const day_old_percent = 75

const daily_swing = 20
const feast_bonus = 45
const mornings_per_feast = 4

// Rain makes the trunks slippery, and a hot night spoils some of the fruit that is stored.
pub table Weather | climb_limit: Int | spoil_percent: Int {
  fair            | 6                | 0
  hot             | 6                | 50
  rain            | 2                | 0
}

// The usual prices, the daily swing and a feast keep an opening price well inside this range.
pub type Opening = Int where 0 <= it <= 200

// One morning's conditions. `openings` has each landing's price before any fruit arrives.
pub data Day { weather: Weather, openings: [Opening; 3], feast: Landing? = none }

// The baskets that one picker brings to a landing.
pub data Load { landing: Landing, fresh: Size, day_old: Size }

// The baskets that arrive at each landing.
pub data Supply { baskets: [Size; 3] = [0; 3] }

// What one landing pays for a basket.
pub data Prices { fresh: Int, day_old: Int }

pub fn Day.draw(edit rng: random.Rng) -> Day {
  weather: Weather = match rng.below(5) {
    0 => :rain
    1 => :hot
    else => :fair
  }

  feast = if rng.below(mornings_per_feast) == 0 { rng.choice(Landing.all) } else { none }
  var openings: [Opening; 3] = [0; 3]
  for landing in Landing.all {
    bonus = if feast == landing { feast_bonus } else { 0 }
    openings[Int(landing)] = landing.usual_price + bonus + rng.between(-daily_swing, daily_swing)
  }

  Day { weather, openings, feast }
}

pub fn Day.opening(self, landing: Landing) -> Int { @openings[Int(landing)] }

pub fn Load.size(self) -> Int { @fresh + @day_old }

pub fn Supply.at(self, landing: Landing) -> Size { @baskets[Int(landing)] }

pub fn Supply.plus(self, load: Load) -> Supply {
  claim every landing: Landing {
    result.at(landing) == @at(landing) + if landing == load.landing { load.size() } else { 0 }
  }

  var baskets = @baskets
  baskets[Int(load.landing)] += load.size()
  Supply { baskets }
}

// Adds half of the load at each landing but its own. An odd basket goes to the first of them.
pub fn Supply.plus_elsewhere(self, load: Load) -> Supply {
  [first, second] =
    Landing.all.filter(landing => landing != load.landing) else panic("there are three landings")

  var baskets = @baskets
  baskets[Int(first)] += load.size().ceil_div(2)
  baskets[Int(second)] += load.size() / 2
  Supply { baskets }
}

pub fn Day.prices(self, landing: Landing, supply: Supply) -> Prices {
  // Nobody pays to give fruit away, and fruit never gains by being old.
  claim 0 < result.day_old < result.fresh

  // Day-old fruit fetches three quarters of the fresh price, rounded down.
  claim 0 <= 3 * result.fresh - 4 * result.day_old < 4

  here = supply.at(landing)
  elsewhere = supply.at(:acara) + supply.at(:belem) + supply.at(:combu) - here
  fresh = max(@opening(landing) - landing.drop * here - drop_elsewhere * elsewhere, floor_price)
  Prices { fresh, day_old: fresh * day_old_percent / 100 }
}

pub fn Prices.pay_for(self, load: Load) -> Int { load.fresh * @fresh + load.day_old * @day_old }

// Wherever extra baskets go, they raise no price, and they lower every fresh price above R$4.
pub proof fn baskets_lower_prices(day: Day, landing: Landing, fewer: Supply, more: Supply) {
  require every other: Landing { fewer.at(other) <= more.at(other) }

  claim day.prices(landing, more).fresh <= day.prices(landing, fewer).fresh
  claim day.prices(landing, more).day_old <= day.prices(landing, fewer).day_old
  claim if more != fewer and day.prices(landing, fewer).fresh > 4 {
    day.prices(landing, more).fresh < day.prices(landing, fewer).fresh
  }
}

// Down to the floor, one more basket takes R$3 to R$5 off its own landing, and R$1 off the others.
pub proof fn one_more_basket(day: Day, at: Landing, landing: Landing, fewer: Supply, more: Supply) {
  require every other: Landing {
    more.at(other) == fewer.at(other) + if other == at { 1 } else { 0 }
  }

  claim {
    was = day.prices(landing, fewer).fresh
    now = day.prices(landing, more).fresh
    if landing == at { max(was - 5, 4) <= now <= max(was - 3, 4) } else { now == max(was - 1, 4) }
  }
}
