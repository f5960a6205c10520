// How a computer picker weighs their orders, given what they expect the others to deliver.
import ./grove { baskets_per_palm, palm_count }
import ./market { Day, Landing, Load, Supply }
import ./picker { Climbs, Means, Order, earnings }

// What a grove can keep up, morning after morning.
const steady_climbs = 3

// The day-old baskets that each rival is assumed to bring tomorrow.
const rival_stores = 2

// A palm left standing is worth this much more for each palm of the grove that is already bare.
const scarcity_step = 5

// A lead is over the average of this many other pickers, so it grows by a third of what they lose.
const other_pickers = 3

// What a picker plays for: their own purse alone, or a lead over the others.
pub type Aim = purse | lead

pub data Outlook {
  today: Day,
  // This is none on the last morning.
  tomorrow: Day?,
  mornings_after: Int,
  means: Means,
  others: Supply,
  aim: Aim = :purse,
}

fn earnings_among(day: Day, others: Supply, order: Order, load: Load) -> Int {
  earnings(order.climbs, load, day.prices(load.landing, others.plus(load)))
}

pub fn Outlook.earnings(self, order: Order) -> Int {
  proved require order.hold <= @means.baskets(order.climbs)

  earnings_among(@today, @others, order, @means.split(order).load)
}

// The best that a steady morning would earn, with one steady rival at each landing.
fn steady_earnings(day: Day, stored: Size) -> Int {
  climbs = min(steady_climbs, day.weather.climb_limit)
  fresh = climbs * baskets_per_palm
  others = Supply { baskets: [fresh + rival_stores; 3] }
  Landing.all
      .map(landing => {
        earnings_among(
          day,
          others,
          Order { climbs, landing },
          Load { landing, fresh, day_old: stored },
        )
      })
      .max()
    else panic("there are landings")
}

fn Outlook.worth_of_storing(self, baskets: Size) -> Int {
  tomorrow = @tomorrow else return 0
  steady_earnings(tomorrow, baskets) - steady_earnings(tomorrow, 0)
}

// What these palms could have earned on a later morning. Those that the season leaves no time to
// climb are worth nothing.
fn Outlook.worth_of_palms(self, climbs: Int) -> Int {
  var worth = 0
  for climbed in 0..climbs {
    ripe = @means.ripe - climbed
    if ripe.ceil_div(steady_climbs) <= @mornings_after {
      worth += scarcity_step * (palm_count - ripe)
    }
  }

  worth
}

// The lead that a load gains by cutting the price for the other sellers at its landing. A forecast
// doesn't say how fresh their baskets are, so all count as fresh.
fn Outlook.worth_of_crowding(self, load: Load) -> Int {
  // There's nothing to gain unless the load really meets another seller's baskets.
  claim if @aim is :purse or load.size() == 0 or @others.at(load.landing) == 0 { result == 0 }

  // The others can't lose more than they stood to take.
  claim 0 <= 3 * result <= @others.at(load.landing) * @today.prices(load.landing, @others).fresh

  if @aim is :purse { return 0 }

  without_load = @today.prices(load.landing, @others).fresh
  with_load = @today.prices(load.landing, @others.plus(load)).fresh
  @others.at(load.landing) * (without_load - with_load) / other_pickers
}

// What the order does for the picker's aim this morning, and gains or gives up on later ones.
pub fn Outlook.value(self, order: Order) -> Int {
  proved require order.hold <= @means.baskets(order.climbs)

  // Nothing that's left after the last boat is worth anything.
  claim if @tomorrow is none and @mornings_after == 0 and @means.allows(order) {
    crowding = if @aim is :lead { @worth_of_crowding(@means.split(order).load) } else { 0 }
    result == @earnings(order) + crowding
  }

  split = @means.split(order)
  this_morning = @earnings(order) + @worth_of_crowding(split.load)
  this_morning + @worth_of_storing(split.stored) - @worth_of_palms(order.climbs)
}

fn Outlook.best_of(self, orders: [Order]) -> Order {
  proved require orders.size > 0,
    every order in orders { order.hold <= @means.baskets(order.climbs) }

  claim orders.has(result)
  claim every order in orders { @value(order) <= @value(result) }

  orders.max_by(order => @value(order)) else panic("holding nothing is always allowed")
}

// The best order that climbs this many palms and goes to this landing.
pub fn Outlook.best_hold(self, climbs: Climbs, landing: Landing) -> Order {
  claim result.climbs == climbs and result.landing == landing
  claim result.hold <= @means.baskets(climbs)
  claim every hold in 0..=@means.baskets(climbs) {
    @value(Order { climbs, landing, hold }) <= @value(result)
  }

  @best_of(List.filled_by(@means.baskets(climbs) + 1, hold => Order { climbs, landing, hold }))
}

// An order that sells nothing is worth the same, whichever landing it names.
pub proof fn staying_home_is_alike(outlook: Outlook, order: Order, landing: Landing) {
  require outlook.means.allows(order), outlook.means.split(order).load.size() == 0

  claim outlook.value(order) == outlook.value(Order { ..order, landing })
}

// The best order that goes to this landing.
pub fn Outlook.best_at(self, landing: Landing) -> Order {
  claim @means.allows(result) and result.landing == landing
  claim every order: Order {
    if @means.allows(order) and order.landing == landing { @value(order) <= @value(result) }
  }

  @best_of(List.filled_by(@means.most_climbs() + 1, climbs => @best_hold(climbs, landing)))
}

pub fn Outlook.best_reply(self) -> Order {
  claim @means.allows(result)
  claim every order: Order {
    if @means.allows(order) { @value(order) <= @value(result) }
  }

  @best_of(Landing.all.map(landing => @best_at(landing)))
}

// The best order that goes to any landing but this one.
pub fn Outlook.best_away_from(self, barred: Landing) -> Order {
  claim @means.allows(result) and result.landing != barred
  claim every order: Order {
    if @means.allows(order) and order.landing != barred { @value(order) <= @value(result) }
  }

  @best_of(Landing.all.filter(landing => landing != barred).map(landing => @best_at(landing)))
}
