# Baskets for the Morning Boat

A market duel for the terminal. You and three computer pickers climb açaí palms for twelve mornings,
and sell at one of three river landings. Everyone announces a plan, anyone may lie, and every basket
lowers the price. The rivals estimate each other's ripe palms, weigh each word by the speaker's
record, and work out their best replies. The fullest purse wins, so they play for the lead, and will
contest a rich landing.

## Playing

    stet build
    tmp/main                          # a new season
    tmp/main --seed 11 --mornings 5   # a short season that can be replayed

The game begins with its [rules](src/help.txt). Each morning it asks what you announce, and then
what you really do.

    3 belem          climb 3 palms, and sell at Belém ("3 b" will do)
    3 belem hold 2   the same, but keep 2 baskets for tomorrow
    same             do just what you announced
    3 belem deal     announce that, and take the fee that a rival has offered
    4 b pay jaci 30  announce 4 palms for Belém, and offer Jaci R$30 to stay away
    look             see what you would earn, from the words heard so far
    help, quit

Watch the forecast: fruit held for a feast or a rainy morning can pay, and so can rested palms.

In a deal, one picker pays another to stay away from the landing that the payer announced. The fee
moves even if the taker goes there anyway, but a rival whom you betray never deals again.

You can pay a rival who has yet to speak, or one who has named your landing. One who named it and
takes the fee really stays away, even if that breaks their word. Dona Zefa turns down any fee that
would have her break hers.

Once a rival is paid to leave, the table of what you'd earn splits their load between the other two
landings. That split is a guess: they'll really go to just one, and may bring more or less.

## How hard the rivals are

It pays to listen. Two simple players honestly climb N palms each morning. The habit player goes to
the highest opening price, and the listener goes where the load would earn most, given what the
rivals have said so far. [NOTES.md](NOTES.md) defines them exactly. Of 400 seasons, they win:

| Seeds | Player | N = 1 | 2 | 3 | 4 | 5 | 6 |
|-|-|-:|-:|-:|-:|-:|-:|
| 0 to 399 | habit | 0 | 0 | 76 | 95 | 75 | 32 |
| 0 to 399 | listener | 0 | 0 | 157 | 170 | 109 | 67 |
| 1000 to 1399 | habit | 0 | 0 | 69 | 83 | 52 | 36 |
| 1000 to 1399 | listener | 0 | 0 | 142 | 158 | 106 | 68 |

Against the best listener on seeds 0 to 399, Dona Zefa wins 62, Tião 73 and Jaci 95. To measure
again, which takes about 35 seconds on four cores:

    stet build slow/wins.stet -o tmp/wins
    tmp/wins                          # exits with 1 if a figure in NOTES.md is missed

## What deals are worth

Taking deals helps, and betraying at the right moment helps more, but betraying every time gives
the gain away. These players are like the listener with N = 4, and play seeds 0 to 399:

| Player | Deals | Wins |
|-|-:|-:|
| The listener declines every offer | 0 | 170 |
| The taker takes every offer, and keeps each deal | 976 | 185 |
| The chancer betrays a deal when the table shows more for that | 871 | 223 |
| The cheat betrays every deal | 666 | 169 |

To measure again, run `stet build test/deals.stet -o tmp/deals`, and then `tmp/deals`.

## What's proved

The proofs cover the game's workings, on the mornings that finish. Reading your commands and
printing the screens are only tested, and that includes the wording of speeches, offers and answers,
and naming the winner. No typed line can crash the parser, but the rest of the game has no such
proof.

Fruit and prices:
- Every basket picked is sold, stored or spoiled, and only that morning's fruit can be stored. Half
  of the fresh baskets that are held spoil after a hot morning, rounded down, and none after any
  other.
- Baskets come only from ripe palms, and a stripped palm has three to five nights to wait. Each
  morning passes just one night for every grove.
- All sellers at a landing are paid the same price for equal freshness. Each purse changes by just
  those takings, the cost of the climbs, and any fee.
- More baskets never raise a price. Each takes R$3 to R$5 off the fresh price at its landing, and
  R$1 off the others, down to R$4. Day-old fruit fetches 75% of the fresh price, rounded down.
- Tomorrow's weather and opening prices come true.

Words and orders (a word is what a picker announces, and an order is what they really do):
- The morning is settled with the word and the order that you gave, and `same` is just what you
  announced.
- A rival always chooses an order that the weather, their ripe palms and their baskets allow. Yours
  is only carried out if it's allowed too, and then you're never asked again. If one of those limits
  rules it out, the refusal names the most that's allowed.
- Everyone gives a word, and the report judges the same words that the speeches were made from.
- The report marks a word as broken exactly when the picker climbed a different number of palms, or
  sold at a different landing. Dona Zefa never breaks hers, whatever you offer her.
- Trust, and the record of recent climbs, follow from what each picker really did. Estimating ripe
  palms from that record is only tested.

How the rivals choose ("best" is by their own forecast of the market and their own rough measure of
their lead and of later mornings, which are both only tested):
- A rival chooses their best order, or else keeps their word and holds back the best number of
  baskets. One whom you pay to leave the landing that they named chooses their best order at another.
- Unless she's paid to leave, Jaci lies only if she expects more for her own purse than from every
  order that keeps her word: over R$25 more, or anything more on the morning after you broke yours.
  That she ever does lie is only tested.

Deals (when a rival offers, and which fees they take, are only tested):
- Deals neither make nor lose money. The taker gets just the fee that the payer loses, once, whether
  or not the deal is kept.
- There's a deal only if you took the morning's offer, or the rival took yours, and it's on the terms
  that were offered. It's always about the landing that the payer named.
- No fee of yours goes to a rival who had already named another landing.
- An offer of yours that's turned down changes no word, order or purse.
- A rival who had named your landing and takes your fee delivers nothing there. That paying a rival
  who has spoken changes no later speech is only tested.
- The count behind the table has each announced load, with its store, at the landing named, and a
  leaver's split between the other two. Telling it who is leaving is only tested, as is the table.
- A taker who had yet to speak names another landing. They then choose their order from the words
  spoken, as if unpaid, so Tião or Jaci may still come to yours.
- The report marks a deal as betrayed exactly when the taker delivered a basket to its landing, and
  their word is then broken too. Dona Zefa never betrays one. A rival whom you betray is in no later
  deal.

Secrets:
- The rivals offer, answer and commit before your real choice is asked for, and the morning is
  settled with the orders that they committed to.
- A rival decides from what's public, their own palms and baskets, and their own luck. They're never
  given your real palms. That your palms can't sway them in some roundabout way, such as through
  their luck, is only tested.
- The table of what you'd earn, at either question, is made from just what's public and your own
  palms and baskets. It's never given a rival's real choice.
- The screen that opens each morning depends only on what's public and what's yours, so it can't
  show a rival's real palms. The other screens have no such proof, but the rivals' groves are private
  to the module `season`, so a screen that reads one doesn't compile.

## What's only tested or checked

- Reading commands and printing the tables are tested. A [referee](src/referee.tests), who shares no
  code with the game, follows whole seasons from the screen. It works out again the speeches' order,
  the standings, the prospects, the prices, the earnings, the deals and the final table.
- That a speech spells its word correctly, and promises no more, is tested for every word there is.
- The rivals' estimates, forecasts and habits are tested, as is that a forecast follows replies to
  replies. An earlier speaker's answer to your offer is tested against a search of every order.
- That listening pays is measured, on the seeds above. `stet test --scripts` checks the figures for
  the habit players with 4 and 5 palms and the listener with 4, and slow/wins.stet for all twelve.
  What deals are worth is measured too, and test/deals.stet checks those figures.
- The figures in the printed rules, and their warnings of who lies and of staying in a crowd, are
  tested against the game.
- The odds of rain, heat and feasts are tested, as is that nobody's climbs change the weather or
  another's luck.
- The built program is tested on seasons of 1,000 mornings, with and without deals, on huge and
  garbled lines, on input that can't be read, and over a pipe.
- Overflow and indexes are checked at run time, and so is each order once more as it's carried out.

## The code

`main` talks with the player, through `commands` and `screens`. `season` runs each morning, on the
rules in `market`, `grove`, `picker`, `deals` and `report`. The `rivals` see the public `board`, with
each picker's `reputation`, and weigh their orders in `outlook`. `balance` plays the simple players'
seasons, and is no part of the game.
