// Everything that is public on one morning, and what can be forecast from it.
import ./market { Day, Landing, Load, Supply }
import ./outlook { Outlook }
import ./picker { Means, Order }
import ./reputation { Percent, Reputation, Word }

pub table Seat | title: Str {
  you          | "You"
  zefa         | "Dona Zefa"
  tiao         | "Tião"
  jaci         | "Jaci"
}

pub data Board {
  today: Day,
  // This is none on the last morning.
  tomorrow: Day?,
  mornings_after: Int,
  reputations: [Reputation; 4] = [Reputation {}; 4],
  // A picker who hasn't spoken yet has no word.
  words: [Word?; 4] = [none; 4],
}

// Best replies can chase each other forever, so a forecast stops after this many rounds.
const forecast_rounds = 3

// One picker's expected baskets at each landing, in hundredths. `reply` is the order that would
// suit them best, once it has been worked out.
type Guess { hundredths: [Size; 3] = [0; 3], reply: Order? = none }

fn Guess.add(edit self, load: Load, chance: Percent) {
  @hundredths[Int(load.landing)] += load.size() * chance
}

// What everyone but `seat` is expected to deliver, to the nearest basket.
fn supply_without(guesses: [Guess; 4], seat: Seat) -> Supply {
  var supply = Supply {}
  for landing in Landing.all {
    others = Seat.all.filter(other => other != seat)
    hundredths = others.sum(other => guesses[Int(other)].hundredths[Int(landing)])
    supply.baskets[Int(landing)] = (hundredths + 50) / 100
  }

  supply
}

pub fn Board.reputation(self, seat: Seat) -> Reputation { @reputations[Int(seat)] }

pub fn Board.word(self, seat: Seat) -> Word? { @words[Int(seat)] }

pub fn Board.has_named(self, seat: Seat, landing: Landing) -> Bool {
  @word(seat)?.landing == landing
}

pub fn Board.with_word(self, seat: Seat, word: Word) -> Board {
  var words = @words
  words[Int(seat)] = word
  Board { ..self, words }
}

pub fn Board.estimated_means(self, seat: Seat) -> Means {
  known = @reputation(seat)
  Means { weather: @today.weather, ripe: known.estimated_ripe(), stored: known.stored }
}

pub fn Board.outlook(self, means: Means, others: Supply) -> Outlook {
  Outlook { today: @today, tomorrow: @tomorrow, mornings_after: @mornings_after, means, others }
}

// A picker is expected to keep their word as far as they're trusted, and otherwise to do what suits
// their own purse best. Nobody believes in more climbs than the grove seems to allow.
fn Board.guess(self, seat: Seat, others: Supply) -> Guess {
  means = @estimated_means(seat)
  var guess = Guess {}, doubt = 100
  if @word(seat) is some(word) {
    trust = @reputation(seat).trust
    promised = Order { climbs: min(word.climbs, means.most_climbs()), landing: word.landing }
    guess.add(means.split(promised).load, trust)
    doubt -= trust
  }

  reply = @outlook(means, others).best_reply()
  guess.add(means.split(reply).load, doubt)
  guess.reply = reply
  guess
}

// What `seat` expects of each picker, when each of them replies to the rest.
fn Board.guesses(self, seat: Seat) -> [Guess; 4] {
  // Whoever is guessed first gets the pick of the landings, so each picker starts with themselves.
  order = Seat.all.sorted_by(other => other != seat)
  var guesses = [Guess {}; 4]
  for _ in 0..forecast_rounds {
    for other in order {
      guesses[Int(other)] = @guess(other, supply_without(guesses, other))
    }
  }

  guesses
}

// What `seat` expects the others to deliver.
pub fn Board.forecast(self, seat: Seat) -> Supply { supply_without(@guesses(seat), seat) }

// What that forecast has you doing, if you haven't spoken yet. It's none if you'd deliver nothing.
pub fn Board.your_expected_trip(self, seat: Seat) -> Word? {
  yours = @guesses(seat)[Int(Seat.you)]
  reply = yours.reply else panic("a forecast has at least one round")
  if yours.hundredths[Int(reply.landing)] == 0 { return none }
  Word { climbs: reply.climbs, landing: reply.landing }
}

// A picker's announced load counts at the landing that they named. A leaver's counts at the other
// two, and the larger half is at Acará, or at Belém if they are leaving Acará.
spec fn Board.counted_at(self, landing: Landing, seat: Seat, is_leaving: Bool) -> Int {
  word = @word(seat) else return 0
  baskets = 2 * Int(word.climbs) + @reputation(seat).stored
  if landing == word.landing {
    return if is_leaving { 0 } else { baskets }
  }

  if not is_leaving { return 0 }
  is_first = landing is :acara or (landing is :belem and word.landing is :acara)
  if is_first { baskets - baskets / 2 } else { baskets / 2 }
}

// What the others would deliver if each did just as they said, and held nothing back.
// `leaver` is paid to leave the landing that they named, and could go to either of the other two.
pub fn Board.promised_supply(self, seat: Seat, leaver: Seat? = none) -> Supply {
  claim every landing: Landing {
    result.at(landing) == Seat.all.sum(other => {
      if other == seat { 0 } else { @counted_at(landing, other, other == leaver) }
    })
  }

  var supply = Supply {}
  for other in Seat.all {
    if other != seat and @word(other) is some(word) {
      order = Order { climbs: word.climbs, landing: word.landing }
      load = @estimated_means(other).split(order).load
      supply = if other == leaver { supply.plus_elsewhere(load) } else { supply.plus(load) }
    }
  }

  supply
}
