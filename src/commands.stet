// Reads the lines that the player types, such as "3 belem hold 2".
import unicode
import ./market { Landing }
import ./picker { Climbs, Order }

// `same` stands for the climbs and the landing that you announced.
pub type Plan = order(Order) | same(hold: Size)

pub type Command = plan(Plan) | look | help | quit

pub table Mistake | message: Str {
  unknown         | "Type a number of palms and a landing, as in \"3 belem\", or \"help\"."
  bad_climbs      | "You can climb from 0 to 6 palms in a morning."
  bad_landing     | "The landings are Acará, Belém and Combu, or just a, b and c."
  bad_hold        | "To keep baskets at home, end the line with \"hold\" and a number, as in \"hold 2\"."
}

// Accepts the start of a landing's name, with or without its accent.
fn parse_landing(word: Str) -> Landing {
  Landing.all.first_where(landing => {
    landing.name.starts_with(word) or unicode.name_key(landing.title).starts_with(word)
  }) else fail Mistake.bad_landing
}

fn parse_hold(words: [Str]) -> Size {
  if words.is_empty() { return 0 }
  ["hold", digits] = words else fail Mistake.bad_hold
  count = digits.to_int() else fail Mistake.bad_hold
  Size.of(count) else fail Mistake.bad_hold
}

pub fn parse(line: Str) -> Command {
  claim never panics

  normalized = unicode.name_key(line)
  words = unicode.words(normalized)
  match words {
    ["look"] => :look
    ["help"] | ["?"] => :help
    ["quit"] | ["q"] => :quit
    ["same", ..] | ["s", ..] => :plan(:same(parse_hold(words[1..])))
    [digits, place, ..] => {
      number = digits.to_int() else fail Mistake.unknown
      climbs = Climbs.of(number) else fail Mistake.bad_climbs
      :plan(:order(Order { climbs, landing: parse_landing(place), hold: parse_hold(words[2..]) }))
    }
    else => fail Mistake.unknown
  }
}
