// Reads the lines that the player types, such as "3 belem hold 2".
import unicode
import ./deals { Bargain, Fee }
import ./market { Landing }
import ./picker { Climbs, Order }
import ./reputation { Word }
import ./rivals { Rival }

// `same` stands for the climbs and the landing that you announced.
pub type Plan = order(Order) | same(hold: Size) | bargain(Word, Bargain)

pub type Command = plan(Plan) | look | help | quit

pub table Mistake | message: Str {
  unknown         | "Type a number of palms and a landing, as in \"3 belem\", or \"help\"."
  bad_climbs      | "You can climb from 0 to 6 palms in a morning."
  bad_landing     | "The landings are Acará, Belém and Combu, or just a, b and c."
  bad_hold        | "To keep baskets at home, end the line with \"hold\" and a number, as in \"hold 2\"."
  bad_rival       | "The rivals are zefa, tiao and jaci, or just z, t and j."
  bad_fee         | "After \"pay\" come a name and a whole fee from 1 to 200, as in \"pay jaci 30\"."
  misplaced_deal  | "You can only deal as you announce, as in \"3 b deal\" or \"4 b pay jaci 30\"."
  two_deals       | "A morning has one deal at most, so use either \"deal\" or \"pay\"."
}

// Accepts the start of a name, with or without its accent.
fn is_short_for(word: Str, name: Str, title: Str) -> Bool {
  name.starts_with(word) or unicode.name_key(title).starts_with(word)
}

fn parse_landing(word: Str) -> Landing {
  Landing.all.first_where(landing => is_short_for(word, landing.name, landing.title))
    else fail Mistake.bad_landing
}

fn parse_word(digits: Str, place: Str) -> Word {
  number = digits.to_int() else fail Mistake.unknown
  climbs = Climbs.of(number) else fail Mistake.bad_climbs
  Word { climbs, landing: parse_landing(place) }
}

// Reads the words that follow "pay", which are in lower case, as in "z 30" or "dona zefa r$30".
fn parse_pay(words: [Str]) -> Bargain {
  (name, price) = match words {
    [first, last] => (first, last)
    ["dona", second, last] if Rival.zefa.name.starts_with(second) => (second, last)
    else => fail Mistake.bad_fee
  }

  rival = Rival.all.first_where(rival => is_short_for(name, rival.name, rival.seat.title))
    else fail Mistake.bad_rival
  amount = price.trim_prefix("r$").to_int() else fail Mistake.bad_fee
  :pay(rival, Fee.of(amount) else fail Mistake.bad_fee)
}

fn parse_hold(words: [Str]) -> Size {
  if words.is_empty() { return 0 }
  ["hold", digits] = words else fail Mistake.bad_hold
  count = digits.to_int() else fail Mistake.bad_hold
  Size.of(count) else fail Mistake.bad_hold
}

pub fn parse(line: Str) -> Command {
  claim never panics

  normalized = unicode.name_key(line)
  words = unicode.words(normalized)
  match words {
    ["look"] => :look
    ["help"] | ["?"] => :help
    ["quit"] | ["q"] => :quit
    _ if words.has("deal") and words.has("pay") => fail Mistake.two_deals
    [digits, place, "deal"] => :plan(:bargain(parse_word(digits, place), :accept))
    [digits, place, "pay", ..] => :plan(:bargain(parse_word(digits, place), parse_pay(words[3..])))
    _ if words.has("deal") or words.has("pay") => fail Mistake.misplaced_deal
    ["same", ..] | ["s", ..] => :plan(:same(parse_hold(words[1..])))
    [digits, place, ..] => {
      Word { climbs, landing } = parse_word(digits, place)
      :plan(:order(Order { climbs, landing, hold: parse_hold(words[2..]) }))
    }
    else => fail Mistake.unknown
  }
}
