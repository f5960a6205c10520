test "a landing can be shortened, and typed with or without its accent" {
  line = each("3 belem", "3 Belém", "3 BELÉM", "  3\tb ", "3 bel hold 0")
  expect parse(line) == :plan(:order(Order { climbs: 3, landing: :belem }))
}

test "an accent can be typed as a character of its own" {
  expect parse(each("3 bele\u{301}m", "3 BELE\u{301}")) == parse("3 belem")
  expect parse("3 Acara\u{301}") == parse("3 acara")
}

test "any kind of space separates words" {
  space = each("\u{a0}", "\u{202f}", "\u{3000}")
  expect parse("3 b hold 1 ".replace(" ", space)) == parse("3 b hold 1")
}

test "every order can be typed" (order: Order) {
  expect parse("{order.climbs} {order.landing.title} hold {order.hold}") == :plan(:order(order))
}

test "the other commands" {
  expect parse(each("same", "s")) == :plan(:same(0))
  expect parse("same hold 2") == :plan(:same(2))
  expect parse(each("look", " LOOK ")) == :look
  expect parse(each("help", "?")) == :help
  expect parse(each("quit", "Q")) == :quit
}

test "each mistake is named" {
  expect parse(each("", "3", "belem", "three belem")) fails :unknown
  expect parse(each("7 belem", "-1 belem")) fails :bad_climbs
  expect parse(each("3 manaus", "3 belemx", "3 hold 2")) fails :bad_landing
  expect parse(each("3 b 2", "3 b hold", "3 b hold -1", "3 b hold 1 2", "same b")) fails :bad_hold
  expect parse("3 b hold 99999999999999999999") fails :bad_hold
}

test "every offer can be typed" (word: Word, rival: Rival, fee: Fee) {
  expect parse("{word.climbs} {word.landing.name} pay {rival.name} {fee}")
    == :plan(:bargain(word, :pay(rival, fee)))
}

test "a rival's name is typed as freely as a landing's" {
  expect parse("4 B PAY {each("T", "ti", "Tião", "TIÃO", "tia\u{303}o")} 1")
    == parse("4 b pay tiao 1")
  expect parse("4 b pay {each("z", "ZEFA", "dona", "Dona  Zefa", "dona z")} 200")
    == parse("4 b pay zefa 200")
}

test "each mistake in an offer is named" {
  expect parse("4 a pay {each("nobody", "you", "jacir", "5")} 5") fails :bad_rival
  expect parse("4 a pay zefa {each("0", "201", "-5", "1.5", "", "5 5", "5 hold 1")}") fails :bad_fee
  expect parse("4 a pay zefa {each("R$0", "-R$5", "R$R$5", "R$ 5", "$5", "5R$")}") fails :bad_fee
  expect parse(each("4 a pay", "4 a pay zefa 99999999999999999999")) fails :bad_fee
  expect parse(
    each("pay z 5", "4 pay z 5", "same pay z 5", "4 a hold 1 pay z 5")
  ) fails :misplaced_deal
}

test "a deal is accepted at the end of an announcement, and nowhere else" {
  expect parse(each("3 belem deal", "3 B DEAL"))
    == :plan(:bargain(Word { climbs: 3, landing: :belem }, :accept))
  expect parse(
    each("deal", "3 deal", "same deal", "3 b hold 1 deal", "3 b deal hold 1")
  ) fails :misplaced_deal
  expect parse(each("3 b deal pay z 5", "3 b pay z 5 deal")) fails :two_deals
}
