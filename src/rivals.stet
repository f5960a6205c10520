// The three computer pickers. Each decides from the public board and their own means, and is given
// nothing else.
import ./board { Board, Seat }
import ./market { Landing }
import ./outlook { Outlook, staying_home_is_alike }
import ./picker { Means, Order }
import ./reputation { Percent, Word }

pub table Rival | seat: Seat {
  zefa          | :zefa
  tiao          | :tiao
  jaci          | :jaci
}

// The gain that Jaci will pass up to keep her word, as long as you keep yours.
const jaci_loyalty = 25

// What a rival offers you to stay away.
pub const offered_fee = 30

// What a rival knows that the others don't. `whim` is drawn anew each morning, from 0 to 99.
pub data Secrets { means: Means, whim: Percent }

// An order, and what it's worth by the rival's own forecast and measure.
data ValuedOrder { order: Order, value: Int }

pub fn Rival.at(seat: Seat) -> Rival? { Rival.all.first_where(rival => rival.seat == seat) }

// Only the fullest purse wins, so a rival plays for the lead. One who played for their purse alone
// would hand the best landing to whoever claimed it, and there would be no need to listen.
fn Rival.outlook(self, board: Board, secrets: Secrets) -> Outlook {
  Outlook { ..board.outlook(secrets.means, board.forecast(@seat)), aim: :lead }
}

// A bluff only works if it's believed, so Tião tries one more often when he's trusted.
fn Rival.is_bluffing(self, board: Board, secrets: Secrets) -> Bool {
  self is :tiao and secrets.whim < board.reputation(@seat).trust
}

// Tries naming each landing but `barred`, to see how far the others would make way there.
fn Rival.best_to_announce(self, board: Board, secrets: Secrets, barred: Landing?) -> ValuedOrder {
  claim secrets.means.allows(result.order) and result.order.landing != barred

  usual_climbs = @outlook(board, secrets).best_reply().climbs
  choices = Landing.all.filter(landing => landing != barred).map(landing => {
    outlook = @outlook(board.with_word(@seat, Word { climbs: usual_climbs, landing }), secrets)
    order = outlook.best_at(landing)
    ValuedOrder { order, value: outlook.value(order) }
  })

  choices.max_by(choice => choice.value) else panic("there are landings")
}

// What a rival who has yet to speak gives up by naming any landing but this one. The others would
// make way for them there instead.
pub fn Rival.cost_of_naming_another(self, board: Board, secrets: Secrets, landing: Landing) -> Int {
  @best_to_announce(board, secrets, none).value - @best_to_announce(board, secrets, landing).value
}

// What a rival gives up by leaving the landing that they named. Only their order can change now.
fn Rival.cost_of_leaving(self, board: Board, secrets: Secrets, landing: Landing) -> Int {
  outlook = @outlook(board, secrets)
  outlook.value(outlook.best_reply()) - outlook.value(outlook.best_away_from(landing))
}

// Dona Zefa never breaks her word, so no fee moves her from the landing that she named, unless her
// best order elsewhere would still keep it. That's so if she'd climb as she said, and sell nothing.
pub fn Rival.is_bound_to(self, board: Board, secrets: Secrets, landing: Landing) -> Bool {
  if self is not :zefa or not board.has_named(@seat, landing) { return false }
  word = board.word(@seat) else panic("she has named a landing")
  elsewhere = @outlook(board, secrets).best_away_from(landing)
  not word.is_kept(elsewhere, secrets.means.split(elsewhere))
}

// Whether the rival would take this fee to stay away from this landing.
pub fn Rival.would_take(self, board: Board, secrets: Secrets, landing: Landing, fee: Int) -> Bool {
  // An offer to a rival who has named another landing is refused before they hear it.
  proved require board.word(@seat) is none or board.has_named(@seat, landing)

  if board.has_named(@seat, landing) {
    not @is_bound_to(board, secrets, landing) and fee > @cost_of_leaving(board, secrets, landing)
  } else {
    fee > @cost_of_naming_another(board, secrets, landing)
  }
}

// The rival has spoken, and can climb what they said unless it's a bluff.
pub spec fn Rival.has_sound_word(self, board: Board, secrets: Secrets) -> Bool {
  board.word(@seat) is some(word)
    and (@is_bluffing(board, secrets) or word.climbs <= secrets.means.most_climbs())
}

// A bluff names the landing that the rival wants, and enough palms to scare the others away.
// `barred` is a landing that the rival has taken a fee to stay away from.
pub fn Rival.announce(self, board: Board, secrets: Secrets, barred: Landing? = none) -> Word {
  claim result.landing != barred
  claim @is_bluffing(board, secrets) or result.climbs <= secrets.means.most_climbs()

  best = @best_to_announce(board, secrets, barred).order
  threat = board.estimated_means(@seat).most_climbs()
  climbs = if @is_bluffing(board, secrets) { max(threat, best.climbs) } else { best.climbs }
  Word { climbs, landing: best.landing }
}

// Chooses the rival's real order, once everyone has spoken. `barred` is a landing that the rival
// has taken a fee to stay away from.
pub fn Rival.commit(self, board: Board, secrets: Secrets, barred: Landing? = none) -> Order {
  proved require @has_sound_word(board, secrets)
  proved require if barred is some(landing) { not @is_bound_to(board, secrets, landing) }

  claim secrets.means.allows(result)

  // A rival who is paid to leave the landing that they named chooses their best order at another.
  claim if barred is some(left) and board.word(@seat)?.landing == left {
    view = Outlook { ..board.outlook(secrets.means, board.forecast(@seat)), aim: :lead }
    result.landing != barred and every other: Order {
      if secrets.means.allows(other) and other.landing != barred {
        view.value(other) <= view.value(result)
      }
    }
  } else {
    result == @free_choice(board, secrets)
  }

  // Paid or not, Dona Zefa climbs what she said, and sells nowhere else.
  claim if self is :zefa {
    board.word(:zefa) is some(word) and word.is_kept(result, secrets.means.split(result))
  }

  if barred is some(landing) and board.has_named(@seat, landing) {
    @outlook(board, secrets).best_away_from(landing)
  } else {
    @free_choice(board, secrets)
  }
}

// The order of a rival who hasn't been paid to leave the landing that they named.
fn Rival.free_choice(self, board: Board, secrets: Secrets) -> Order {
  proved require @has_sound_word(board, secrets)

  claim secrets.means.allows(result)

  // A rival passes up a better order only to keep their word, and then still holds what's best.
  claim every other: Order {
    view = Outlook { ..board.outlook(secrets.means, board.forecast(@seat)), aim: :lead }
    if secrets.means.allows(other) and view.value(other) > view.value(result) {
      board.word(@seat) == Word { climbs: result.climbs, landing: result.landing }
        and (other.climbs != result.climbs or other.landing != result.landing)
    }
  }

  // Dona Zefa never tells a lie.
  claim if self is :zefa {
    board.word(:zefa) == Word { climbs: result.climbs, landing: result.landing }
  }

  // Jaci departs from her word only for her own purse: for over R$25 more, or anything more after
  // you broke yours. A lie has to beat every order that keeps her word by that much. An order that
  // keeps it is the announced one with the best hold for the lead, or beats that one by that much.
  claim if self is :jaci and board.word(:jaci) is some(said) {
    own = board.outlook(secrets.means, board.forecast(:jaci))
    margin = if board.reputation(:you).broke_last_word { 0 } else { 25 }
    if said.is_kept(result, secrets.means.split(result)) {
      as_said = Outlook { ..own, aim: :lead }.best_hold(said.climbs, said.landing)
      result == as_said or own.value(result) > own.value(as_said) + margin
    } else {
      every honest: Order {
        if secrets.means.allows(honest) and said.is_kept(honest, secrets.means.split(honest)) {
          own.value(result) > own.value(honest) + margin
        }
      }
    }
  }

  word = board.word(@seat) else panic("a rival speaks before committing")
  outlook = @outlook(board, secrets)
  match self {
    :zefa => as_announced(outlook, word)
    :tiao if @is_bluffing(board, secrets) => outlook.best_reply()
    :tiao => as_announced(outlook, word)
    :jaci => jacis_order(board, outlook, word)
  }
}

// The palms and the landing of the word, with the best number of baskets held back.
fn as_announced(outlook: Outlook, word: Word) -> Order {
  outlook.best_hold(word.climbs, word.landing)
}

// Jaci takes her best order for the lead only if it gains enough for her own purse. What it would
// cost the others is no reason to go back on what she said.
fn jacis_order(board: Board, outlook: Outlook, word: Word) -> Order {
  (best, faithful) = (outlook.best_reply(), as_announced(outlook, word))
  own = Outlook { ..outlook, aim: :purse }

  // Her best order can keep her word and yet differ from `faithful`, by selling nothing. The two
  // then tie for the lead, and the search took `best` only because it names an earlier landing.
  // That's no reason to change her plan, so she asks the same gain of it as of a lie.
  if word.is_kept(best, outlook.means.split(best)) {
    return if tempts_jaci(board, own.value(best) - own.value(faithful)) { best } else { faithful }
  }

  gain = own.value(best) - best_honest_value(own, word)
  if tempts_jaci(board, gain) { best } else { faithful }
}

fn tempts_jaci(board: Board, gain: Int) -> Bool {
  gain > if board.reputation(:you).broke_last_word { 0 } else { jaci_loyalty }
}

// The most that an order can be worth without breaking the word.
fn best_honest_value(outlook: Outlook, word: Word) -> Int {
  // An honest order that names another landing sells nothing, so `best_hold` has weighed its like.
  claim every honest: Order {
    if outlook.means.allows(honest) and word.is_kept(honest, outlook.means.split(honest)) {
      outlook.value(honest) <= result
    }
  } by {
    if honest.landing != word.landing { staying_home_is_alike(outlook, honest, word.landing) }
  }

  outlook.value(as_announced(outlook, word))
}

// Whether the rival, who has just spoken, would pay you to stay away from their landing.
pub fn Rival.would_offer(self, board: Board, secrets: Secrets) -> Bool {
  proved require @has_sound_word(board, secrets)

  word = board.word(@seat) else panic("a rival speaks before offering")
  yours = board.your_expected_trip(@seat) else return false
  if yours.landing != word.landing { return false }

  order = @commit(board, secrets)
  with_you = @outlook(board, secrets).earnings(order)
  Landing.all.filter(landing => landing != word.landing).any(landing => {
    without_you =
      @outlook(board.with_word(:you, Word { ..yours, landing }), secrets).earnings(order)
    without_you - with_you > offered_fee
  })
}
