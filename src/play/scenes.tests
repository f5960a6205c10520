// Mornings that the tests of several subjects play. Each returns what the game printed.
import /src/main { transcript }
import ./screen { morning, standings }

// On this morning all three rivals announce Acará, as on seed 11's, and Dona Zefa makes an offer.
pub fn offered_morning(input: Str) -> Text { transcript(input, "--seed 94 --mornings 1") }

// All three rivals begin this season by announcing Belém.
pub fn all_name_belem(input: Str) -> Text { transcript(input, "--seed 5 --mornings 4") }

// Plays these lines from the second morning of seed 5, when only Dona Zefa speaks after you.
pub fn second_morning(input: Str) -> Text {
  output = transcript("4 b\nsame\n{input}", "--seed 5 --mornings 4")
  rest = morning(output, 2)
  expect standings(rest).cell("You", "Purse") == "-R$4"
  expect standings(rest).cell("Dona Zefa", "Purse") == "-R$5"
  rest
}
