import random
import ./market { even_day }

const midseason = Outlook {
  today: even_day,
  tomorrow: even_day,
  mornings_after: 9,
  means: Means { weather: :fair, ripe: 6, stored: 0 },
  others: Supply { baskets: [6, 6, 6] },
}

test "the best reply avoids a crowded landing" {
  expect midseason.best_reply().landing == :belem
  crowded = Outlook { ..midseason, others: Supply { baskets: [0, 18, 0] } }
  expect crowded.best_reply().landing == :acara
}

test "palms are spared in midseason, but not on the last morning" {
  last = Outlook { ..midseason, tomorrow: none, mornings_after: 0 }
  expect midseason.best_reply().climbs < last.best_reply().climbs
  expect last.best_reply().hold == 0
}

test "fruit is stored for a rainy feast, but not for an ordinary morning" {
  feast = Day { weather: :rain, openings: [88, 130, 88], feast: :belem }
  expect Outlook { ..midseason, tomorrow: feast }.best_reply().hold > 0
  expect midseason.best_reply().hold == 0
}

test "nobody climbs for a price that doesn't pay the helper" {
  expect Outlook { ..midseason, others: Supply { baskets: [24, 24, 24] } }.best_reply().climbs == 0
}

type Dozen = Int where 0 <= it <= 12

test "the best reply is allowed, and no allowed order is worth more" (
  seed: u32,
  ripe: Dozen,
  stored: Dozen,
  crowd: [Dozen; 3],
  mornings_after: Dozen,
  aim: Aim,
) {
  var rng = random.new(seed)
  today = Day.draw(edit rng)
  outlook = Outlook {
    today,
    tomorrow: if mornings_after > 0 { Day.draw(edit rng) } else { none },
    mornings_after,
    means: Means { weather: today.weather, ripe, stored },
    others: Supply { baskets: [crowd[0], crowd[1], crowd[2]] },
    aim,
  }

  best = outlook.best_reply()
  expect outlook.means.refusal(best) is none
  for climbs in 0..=6 {
    for landing in Landing.all {
      for hold in 0..=24 {
        order = Order { climbs, landing, hold }
        if outlook.means.refusal(order) is none {
          expect outlook.value(order) <= outlook.value(best)
        }
      }
    }
  }
}

test "held fruit is worth nothing tomorrow if it spoils tonight" {
  outlook = Outlook { ..midseason, means: Means { weather: :fair, ripe: 6, stored: 4 } }
  order = Order { climbs: 0, landing: :belem, hold: 4 }
  expect outlook.value(order) == 0
}

test "playing for the lead adds a third of what a load costs the others at its landing" {
  // Six baskets take R$18 off Belém's price, and each of the others' six baskets there loses that.
  order = Order { climbs: 4, landing: :belem, hold: 2 }
  expect Outlook { ..midseason, aim: :lead }.value(order) == midseason.value(order) + 36
}

test "there's no lead to gain at an empty landing, or where the price is at its floor" {
  order = Order { climbs: 3, landing: :belem }
  outlook = Outlook { ..midseason, others: Supply { baskets: [6, each(0, 30), 6] } }
  expect Outlook { ..outlook, aim: :lead }.value(order) == outlook.value(order)
}
