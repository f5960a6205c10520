# Baskets for the Morning Boat

This is a market duel for the terminal, in which you try to read your rivals and to outsell them.
You and three computer pickers, Dona Zefa, Tião and Jaci, climb açaí palms for twelve mornings, and
sell the fruit at one of three river landings. Every basket lowers the price, so it matters where
the others go. Everyone announces a plan, but anyone may lie.

The rivals estimate each other's ripe palms, weigh each announcement by the speaker's record, and
work out their best replies. The fullest purse wins, so they play for the lead, and will contest a
rich landing.

## Building and playing

Build the game with the Stet toolchain, and then run it. A seed lets you play the same season again.

    stet build
    tmp/main                          # a new season
    tmp/main --seed 11 --mornings 5   # a short season that can be replayed

The game begins by printing its [rules](src/help.txt). Each morning it asks you two questions. The
first is what you announce, which is called your *word*. A word is a number of palms and a landing,
and says nothing of any fruit that you'll hold back. The second is what you really do, which is
called your *order*. You can type these lines:

    3 belem          climb 3 palms, and sell at Belém ("3 b" will do)
    3 belem hold 2   the same, but keep 2 baskets for tomorrow
    same             do just what you announced
    3 belem deal     announce that, and take the fee that a rival has offered
    4 b pay jaci 30  announce 4 palms for Belém, and offer Jaci R$30 to stay away
    look             see what you would earn, from the words heard so far
    help, quit

Watch the forecast, since it can pay to hold fruit for a feast or a rainy morning, or to rest your
palms.

### One morning

Run `tmp/main --seed 7 --mornings 1`, and this follows the rules. You type the two lines that are
marked with `>`, without that mark.

```text
=== Morning 1 of 1 ===

  Opening price      Acará  Belém  Combu
  Today              R$102  R$110  R$108  fair
  Each basket there   -R$4   -R$3   -R$5

  Picker     Purse  Trust  Stored  Ripe palms
  You          R$0    70%       0  12 (they guess 12)
  Dona Zefa    R$0    70%       0  about 12
  Tião         R$0    70%       0  about 12
  Jaci         R$0    70%       0  about 12

This is the last boat. Fruit held back now earns nothing.

Dona Zefa: "6 palms for Belém, as God is my witness."
Tião: "6 palms for Belém! I'd stay clear if I were you."
Jaci: "I'm thinking 4 palms for Acará."
What do you announce? (palms and landing, as in "3 belem")
> 3 a

The rivals have made their real choices, in secret.
If they keep their word, and nobody holds fruit back, you would earn:

  Palms climbed    0      1      2      3      4      5      6
  Acará          R$0   R$61   R$90   R$87   R$52  -R$15  -R$42
  Belém          R$0   R$33   R$42   R$27  -R$12  -R$35  -R$42
  Combu          R$0  R$117  R$194  R$231  R$228  R$185  R$102

What do you really do? ("same", or as in "2 combu hold 1")
> same

The morning boat comes in.

                  Acará  Belém  Combu
  Baskets landed      6     24      6
  Fresh price      R$48   R$26   R$48
  Day-old price    R$36   R$19   R$36

  Picker     Said     Did      Word    Fresh  Day-old  Stored  Spoiled  Earned
  You        3 Acará  3 Acará  kept        6        0       0        0   R$243
  Dona Zefa  6 Belém  6 Belém  kept       12        0       0        0   R$222
  Tião       6 Belém  6 Belém  kept       12        0       0        0   R$222
  Jaci       4 Acará  3 Combu  BROKEN      6        0       0        0   R$243

=== The season is over ===

  Picker     Purse  Fees  Word kept  Picked  Sold  Stored  Spoiled
  You        R$243   R$0     1 of 1       6     6       0        0
  Jaci       R$243   R$0     0 of 1       6     6       0        0
  Dona Zefa  R$222   R$0     1 of 1      12    12       0        0
  Tião       R$222   R$0     1 of 1      12    12       0        0

You share the win with Jaci.
```

The table showed that Combu would pay you best if everyone kept their word. You kept yours, but Jaci
broke hers and went there, which left Acará to you.

### Deals

In a deal, one picker pays another to stay away from the landing that the payer announced. The fee
moves even if the taker goes there anyway, but a rival whom you betray never deals with you again.

You can pay a rival who has yet to speak, or one who has named your landing. One who named it and
takes the fee really stays away, even if that breaks their word. Dona Zefa turns down any fee that
would have her break hers.

Once a rival is paid to leave, the table of what you'd earn splits their load between the other two
landings. That split is a guess: they'll really go to just one, and may bring more or less.

## How hard the rivals are

It pays to listen. Two simple players honestly climb N palms each morning. The habit player goes to
the highest opening price, and the listener goes where the load would earn most, given what the
rivals have said so far. [NOTES.md](NOTES.md) defines them exactly. Of 400 seasons, they win:

| Seeds | Player | N = 1 | 2 | 3 | 4 | 5 | 6 |
|-|-|-:|-:|-:|-:|-:|-:|
| 0 to 399 | habit | 0 | 0 | 76 | 95 | 75 | 32 |
| 0 to 399 | listener | 0 | 0 | 157 | 170 | 109 | 67 |
| 1000 to 1399 | habit | 0 | 0 | 69 | 83 | 52 | 36 |
| 1000 to 1399 | listener | 0 | 0 | 142 | 158 | 106 | 68 |

Against the best listener on seeds 0 to 399, Dona Zefa wins 62, Tião 73 and Jaci 95. You can measure
this again, which takes under a minute on four cores.

    stet build slow/wins.stet -o tmp/wins
    tmp/wins                          # exits with 1 if a figure in NOTES.md is missed

Taking deals helps, and betraying at the right moment helps more, but betraying every time gives
the gain away. These players are like the listener with N = 4, and play seeds 0 to 399:

| Player | Deals | Wins |
|-|-:|-:|
| The listener declines every offer | 0 | 170 |
| The taker takes every offer, and keeps each deal | 976 | 185 |
| The chancer betrays a deal when the table shows more for that | 871 | 223 |
| The cheat betrays every deal | 666 | 169 |

To measure these again, run `stet build test/deals.stet -o tmp/deals`, and then `tmp/deals`.

## What's proved

`stet prove` proves these rules of the game's workings, for every morning that finishes.

### Fruit and prices
- Every basket picked is sold, stored or spoiled, and only that morning's fruit can be stored. Half
  of the fresh baskets that are held spoil after a hot morning, rounded down, and none after any
  other.
- Baskets come only from ripe palms, and a stripped palm has three to five nights to wait. Each
  morning passes just one night for every grove.
- All sellers at a landing are paid the same price for equal freshness. Each purse changes by just
  those takings, the cost of the climbs, and any fee.
- More baskets never raise a price. Each takes R$3 to R$5 off the fresh price at its landing, and
  R$1 off the others, down to R$4. Day-old fruit fetches 75% of the fresh price, rounded down.
- Tomorrow's weather and opening prices come true.

### Words and orders
- No typed line can crash the code that reads commands.
- The morning is settled with the word and the order that were read from your lines, and `same` is
  just what you announced.
- A rival always chooses an order that the weather, their ripe palms and their baskets allow. Yours
  is only carried out if it's allowed too, and then you're never asked again. If one of those limits
  rules it out, the refusal names the most that's allowed.
- Everyone gives a word, and the report judges the same words that the speeches were made from.
- The report marks a word as broken exactly when the picker climbed a different number of palms, or
  sold at a different landing. Dona Zefa never breaks hers, whatever you offer her.
- Trust, and the record of recent climbs, follow from what each picker really did.

### How the rivals choose
Here "best" and "expects" go by a rival's own forecast of the market, and their own rough measure of
an order's worth.
- A rival chooses their best order, or else keeps their word and holds back the best number of
  baskets. One whom you pay to leave the landing that they named chooses their best order at another.
- Unless she's paid to leave, Jaci lies only if she expects more for her own purse than from every
  order that keeps her word. It has to be over R$25 more, or anything more on the morning after you
  broke yours.

### Fees and betrayals
- Deals neither make nor lose money. The taker gets just the fee that the payer loses, once, whether
  or not the deal is kept.
- There's a deal only if you took the morning's offer, or the rival took yours, and it's on the terms
  that were offered. It's always about the landing that the payer named.
- No fee of yours goes to a rival who had already named another landing.
- An offer of yours that's turned down changes no word, order or purse.
- A rival who had named your landing and takes your fee delivers nothing there.
- A taker who had yet to speak names another landing. They then choose their order from the words
  spoken, as if unpaid, so Tião or Jaci may still come to yours.
- The count behind the table of what you'd earn has each rival's announced load, with their store,
  at the landing that they named. If it's told that one is leaving, it splits that load between the
  other two.
- The report marks a deal as betrayed exactly when the taker delivered a basket to its landing, and
  their word is then broken too. Dona Zefa never betrays one. A rival whom you betray is in no later
  deal.

### Secrets
- The rivals offer, answer and commit before your real choice is asked for, and the morning is
  settled with the orders that they committed to.
- A rival decides from what's public, their own palms and baskets, and their own luck. They're never
  given your real palms.
- The table of what you'd earn, at either question, is made from just what's public and your own
  palms and baskets. It's never given a rival's real choice.
- The screen that opens each morning depends only on what's public and what's yours, so it can't
  show a rival's real palms.

## What's only tested

`stet test --scripts` runs the tests. None of what follows is proved.

- What your commands mean, and how the screens are printed, are tested. That includes the wording of
  speeches, offers and answers, and naming the winner. That a speech spells its word correctly, and
  promises no more, is tested for every word there is.
- A [referee](src/referee.tests), who shares no code with the game, follows whole seasons from the
  screen. It works out again the speeches' order, the standings, the prices, the earnings, the deals
  and the final table. It also checks the table of what you'd earn, and whose load that splits.
- The rivals' estimates of ripe palms are tested, as are their forecasts, and their measure of the
  lead and of later mornings. So are their habits, including that Tião and Jaci ever do lie.
- When a rival offers a fee, and which fees they take, are tested. An earlier speaker's answer is
  tested against a search of every order, and so is that paying them changes no later speech.
- That your palms can't sway the rivals in some roundabout way, such as through their luck, is
  tested.
- The odds of rain, heat and feasts are tested, as is that nobody's climbs change the weather or how
  soon another picker's palms ripen.
- The figures in the printed rules, and their warnings of who lies and of staying in a crowd, are
  tested against the game. So is the morning that's shown above.
- The win counts are measured, on the seeds above. The tests hold the habit players with 4 and 5
  palms, the listener with 4 and the players who take deals to the figures in NOTES.md, and
  slow/wins.stet tries all twelve simple players.
- Only the reading of commands is proved never to crash. The built program is tested on seasons of
  1,000 mornings, with and without deals, on huge and garbled lines, on input that can't be read,
  and over a pipe.

Two more things are checked in other ways. Overflow and indexes are checked as the game runs, and so
is each order once more as it's carried out. The rivals' groves are private to the module `season`,
so a screen that reads one doesn't compile.

## The code

`main` talks with the player, through `commands` and `screens`. `season` runs each morning, on the
rules in `market`, `grove`, `picker`, `deals` and `report`. The `rivals` see the public `board`, with
each picker's `reputation`, and weigh their orders in `outlook`. `balance` plays the simple players'
seasons, and is no part of the game.

Each module's tests are beside it. Those in src/play/ try the whole game, with a file for each
subject: deals, the table of prospects, the rivals, the printed rules and the refereed seasons. They
read what's printed with the helpers in src/play/screen.tests.
