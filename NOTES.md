# Notes

## Open questions
None.

## Rules that must always hold
1. Every basket that I pick is sold, stored or spoiled. None vanishes, none is sold twice, and none
   is stored for more than one night.
2. A palm that I strip gives nothing until it has ripened again.
3. Everyone at my landing gets the same price as I do for fruit that is just as fresh.
4. More baskets never raise a price, and each one lowers every fresh price that is above the floor.
5. Each picker sees only what's public and what's their own. Climbs are public once the boat is in,
   but ripe palms, and how soon the others ripen, never are. So the rivals offer, answer and commit
   without seeing my real palms or my real choice. No screen shows me their real palms, and the
   table of what I'd earn never uses their real choices.
6. The rivals get no help: they pick and sell by the same rules as I do, and never choose an order
   that isn't allowed.
7. The morning's report tells the truth about who kept their word, going by the words that I heard.
8. The report says BETRAYED exactly when the picker who took the fee delivered to that landing.
9. Dona Zefa never breaks her word or betrays a deal. If she has named my landing, and her best
   order at another would break her word, she turns down every fee.
10. Unless she's paid to leave, Jaci lies only when she expects more for her purse than from every
    order that keeps her word: over R$25 more, or anything more on the morning after I broke mine.
    What the others would lose doesn't count.
11. Over many seasons, listening to the rivals wins me more often than ignoring them.
12. Deals neither make nor lose money: what one picker pays, the other gets, once, and only if both
    agreed.
13. An offer that's turned down changes no word, order or purse. My own announcement stands too.
14. A rival who named my landing and took my fee delivers nothing there.
15. No fee of mine goes to a rival who had already named another landing. That offer is refused,
    even if they won't deal with me, and any offer to me still stands.

## Other rules
These are the ones that SPEC.md, README.md and the game's printed rules (src/help.txt) don't give.

### A morning
- The turn to speak goes round. You speak last on the first morning, and one place earlier on each
  morning after. A speaker hears those who spoke before, and the rivals commit after hearing all.
- You may announce up to 6 palms whatever the weather or your grove allows, but the rivals believe
  no more than the weather and their estimate allow.
- A picker who delivers nothing keeps their word by climbing the number that they announced.
- Trust starts at 70%. A kept word wins back a third of what's missing.
- Fresh baskets are held before day-old ones.
- One morning in five is rainy, and one in five is hot. One in four has a feast, which adds R$45 to
  one landing's opening price.
- A purse can go below zero, and you can offer more than yours holds. Baskets still stored at the
  end are worth nothing. A tie is shared.

### The rivals
- A rival's forecast has the others replying to each other's replies, each for their own purse. It
  takes no account of deals.
- To play for the lead, a rival adds to their own gain a third of what their load would cost the
  other sellers at its landing, whoever those are.
- Tião bluffs about as often as he is trusted.
- A gain isn't enough to make Jaci lie, since her only possible lie is her best order for the lead.
  If that order keeps her word by selling nothing, she asks the same gain of it, but only over what
  she would otherwise do.

### Deals
- You're always one of the two pickers in a deal. Only a rival who speaks before you can offer.
- A rival offers R$30 if their forecast has you delivering to the landing that they announced, and
  your naming one of the other two, with the same palms, would earn them over R$30 more. They judge
  that as they finish speaking, by this morning's earnings from the order that they then have in
  mind. Only the first such rival offers.
- Any announcement without `deal` declines an offer, even one that pays another rival.
- A later speaker answers your offer in their turn to speak. They weigh it against what naming
  another landing costs them, by their own forecast and measure. That's nothing if they meant to go
  elsewhere.
- A rival who has named your landing answers straight after your announcement, and makes no second
  speech. Leaving costs the worth of their best order anywhere, less that of their best at another
  landing, from the words so far, including yours. Lost trust isn't counted. If they accept, they
  choose their order once everyone has spoken.
- When the table of what you'd earn splits a load, half goes to each landing, and an odd basket to
  the first of them, in the order Acará, Belém, Combu. A line under the table says that the load is
  split, even if it's empty.
- A betrayal halves trust just once, like any broken word. The payer promises nothing beyond their
  word.
- Earned, and the table that `look` prints, leave fees out. The final table's Fees are those
  received less those paid.

### Typing
- A command can have any case and any kind of space, and an accent can be typed either way.
- A rival's name can be typed as it's printed, or shortened like a landing's, and `dona` will do for
  `zefa`. A fee can be typed with or without its `R$`.
- Refused: `deal` with no offer, or with the landing that you're to stay away from; `pay` with a bad
  name or fee; both in one line; either at the second question. These come before rule 15's refusal.
- A line that is refused is asked for again, and costs nothing. `quit`, or the end of the input,
  ends the game with exit code 0 and no winner.

### How hard the rivals are
Two kinds of player measure rule 11, each with a number N from 1 to 6. Every morning they announce N
palms, or as many as the weather and their ripe palms allow, decline any offer, and do as they said.
- The habit player names the landing with today's highest opening price.
- The listener names the landing where their load would earn most this morning, if each rival who
  has spoken brings two baskets for each palm announced, and their whole store, to the landing that
  they named. Rivals yet to speak count for nothing.
- Of equal landings, both take the first of Acará, Belém and Combu. A win is a final purse larger
  than each of the other three. The best of a kind has the most wins, and the smallest N on a tie.
- Over the twelve-morning seasons with seeds 0 to 399, no habit player wins more than 120. The best
  listener wins from 100 to 200, and at least 30 more than the best habit player. Against that
  listener, each rival wins at least 40.
- Over seeds 1000 to 1399, the best listener still wins more than the best habit player.
- The rivals don't look out for these two players, or for particular seeds.

### What deals are worth
Three more players are like the listener with N = 4, but take every offer, and then name the better
of the other two landings by the listener's rule. They never pay.
- The taker always does as announced. The cheat, after each deal, takes the same palms to the
  landing that they were paid to stay away from. The chancer does that only when the table at the
  second question shows more for it than for their word.
- Over the twelve-morning seasons with seeds 0 to 399, the taker gets from 600 to 2,000 offers, and
  wins more than the listener. The chancer wins more than the taker, and at most 260. The cheat wins
  fewer than the taker.
