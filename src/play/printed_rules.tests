// Holds the rules that the game prints against what it does. Only the tests that say
// `with scenarios` run main, and the others read its text directly.
import server/scenarios
import /src/board { Seat }
import /src/commands
import /src/deals { Fee }
import /src/grove
import /src/main { printed_rules, transcript, with_game }
import /src/market { Landing, Weather }
import /src/picker { Order }
import /src/reputation { Word }
import /src/rivals { Rival }
import /src/season { Season }
import ./scenes { all_name_belem }
import ./screen { earned, prices, sales, unwrapped }

fn rules_say(phrase: Str) -> Bool { unwrapped(printed_rules).contains(phrase) }

test "the rules give the numbers that the game is played by" {
  drops = Landing.all.map(landing => landing.drop).sorted()
  expect rules_say("You have {grove.palm_count} palms")
  expect rules_say("can climb {each(Weather.fair, Weather.hot).climb_limit} a morning")
  expect rules_say("or {Weather.rain.climb_limit} in the rain")
  expect rules_say("costs R${picker.climb_cost} and fills {grove.baskets_per_palm} baskets")
  expect rules_say("needs {grove.shortest_wait} to {grove.longest_wait} nights")
  expect rules_say("at its landing by R${drops[0]} to R${drops[2]},")
  expect rules_say("other two by R${market.drop_elsewhere}, down to R${market.floor_price}.")
  expect rules_say("at {market.day_old_percent}% of the fresh price")
  expect rules_say("may offer you R${rivals.offered_fee},")

  fees = List.filled_by(1000, fee => fee).filter(fee => Fee.of(fee) is not none)
  expect rules_say("R${fees[0]} to R${fees[fees.size - 1]},")
}

test "the rules show each command, in a form that the game accepts" {
  command = each("3 belem deal", "4 b pay jaci 30", "look")
  expect printed_rules.contains("\n  {command}  ")
  _ = commands.parse(command)
}

test "the rules say that you can pay an earlier speaker, but can't buy Dona Zefa's word" {
  expect rules_say("You can also pay a rival who has spoken, if they named your landing.")
  expect rules_say("Dona Zefa turns down any fee that would have her break her word.")
}

test "the rules say that Jaci needs a gain to lie, and not that a gain is enough" {
  expect rules_say("Jaci lies only when it pays,")
}

test "the rules warn of just those rivals who lie to an honest player" with scenarios {
  with_game(() => {
    lines = transcript("1 b\nsame\n".repeat(100), "--seed 1 --mornings 100").lines()
    for rival in Rival.all {
      name = rival.seat.title
      has_lied = lines.any(line => line.starts_with("  {name}") and line.contains("BROKEN"))
      expect has_lied == rules_say("{name} lies")
    }
  })
}

// What rivals did about the crowd that you made at a landing.
data Crowding { put_off: Int = 0, stayed_at_a_loss: Int = 0, left: Int = 0 }

// Each morning you say that you'll take six palms to the highest opening price. You take three.
fn count_answers_to_a_crowd(seed: Int, edit seen: Crowding) {
  var season = Season(seed, 12)
  while not season.is_over() {
    landing =
      Landing.all.max_by(at => season.board.today.opening(at)) else panic("there are landings")
    uncrowded = season.commit(Word { climbs: 0, landing }).board
    sealed = season.commit(Word { climbs: 6, landing })
    heard = copy sealed.board
    climbs = min(3, season.your_means().most_climbs())
    for line in season.settle(sealed, Order { climbs, landing }).lines[1..] {
      (seat, word) = (line.move.seat, line.move.word)
      if word.landing != landing {
        if uncrowded.word(seat)?.landing == landing { seen.put_off += 1 }
        continue
      }

      // If everyone kept their word, this rival would lose money.
      outlook = heard.outlook(heard.estimated_means(seat), heard.promised_supply(seat))
      if outlook.earnings(Order { climbs: word.climbs, landing }) >= 0 { continue }
      if line.move.order.landing == landing { seen.stayed_at_a_loss += 1 } else { seen.left += 1 }
    }
  }
}

test "the rules say what rivals really do about a crowd, before and after they speak" {
  var seen = Crowding {}
  for seed in 0..10 { count_answers_to_a_crowd(seed, edit seen) }
  expect seen.stayed_at_a_loss + seen.left >= 30
  expect rules_say("they usually stay, even at a loss") == (seen.stayed_at_a_loss > 2 * seen.left)
  expect rules_say("can put them off as they choose what to announce") == (seen.put_off > 0)
}

test "\"help\" warns that rivals stay at a crowded landing, as all three do here" with scenarios {
  with_game(() => {
    output = all_name_belem("4 b\nhelp\nsame\n")
    expect prices(output).cell("Baskets landed", "Acará") == "0"
    expect Seat.all.all(seat => sales(output).cell(seat.title, "Did").ends_with(" Belém"))
    expect Seat.all.map(seat => earned(output, seat.title)) == [-4, -5, -4, -3]

    warning = "once they've named a landing they usually stay, even at a loss"
    expect unwrapped(output).count(warning) == 2
  })
}
