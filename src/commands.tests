test "a landing can be shortened, and typed with or without its accent" {
  line = each("3 belem", "3 Belém", "3 BELÉM", "  3\tb ", "3 bel hold 0")
  expect parse(line) == :plan(:order(Order { climbs: 3, landing: :belem }))
}

test "an accent can be typed as a character of its own" {
  expect parse(each("3 bele\u{301}m", "3 BELE\u{301}")) == parse("3 belem")
  expect parse("3 Acara\u{301}") == parse("3 acara")
}

test "any kind of space separates words" {
  space = each("\u{a0}", "\u{202f}", "\u{3000}")
  expect parse("3 b hold 1 ".replace(" ", space)) == parse("3 b hold 1")
}

test "every order can be typed" (order: Order) {
  expect parse("{order.climbs} {order.landing.title} hold {order.hold}") == :plan(:order(order))
}

test "the other commands" {
  expect parse(each("same", "s")) == :plan(:same(0))
  expect parse("same hold 2") == :plan(:same(2))
  expect parse(each("look", " LOOK ")) == :look
  expect parse(each("help", "?")) == :help
  expect parse(each("quit", "Q")) == :quit
}

test "each mistake is named" {
  expect parse(each("", "3", "belem", "three belem")) fails :unknown
  expect parse(each("7 belem", "-1 belem")) fails :bad_climbs
  expect parse(each("3 manaus", "3 belemx", "3 hold 2")) fails :bad_landing
  expect parse(each("3 b 2", "3 b hold", "3 b hold -1", "3 b hold 1 2", "same b")) fails :bad_hold
  expect parse("3 b hold 99999999999999999999") fails :bad_hold
}
