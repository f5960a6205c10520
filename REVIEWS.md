# Reviews

## 2027-01-08, at 6eba480
No bug found. A `/` below separates typed lines.

### What was tried
- 4,000 random seasons (36,107 mornings) through the built program, with lies, held fruit, refused
  lines, offers, betrayals and ties. A separate checker worked out again the prices, earnings,
  baskets, trust, fees, the table of what you'd earn and the winner, and all agreed. On a sample,
  an offer that was turned down, or made to an earlier speaker, changed no speech.
- Cases 1 to 5 of the ticket by hand, and case 6's rule in the random seasons. All hold.
- Fees at and past their limits, odd spellings and spaces, a 4 MB line of accents, extreme seeds and
  season lengths, and the game piped into itself. 20,000 mornings with an offer in each took 32 s
  and 14 MB.
- slow/wins.stet and test/deals.stet still give every figure in README.md.

### For the owner to decide
1. **Dona Zefa almost never leaves your landing once she has named it.** With `--seed 5`,
   `4 b pay zefa 200` is turned down. She turned down 855 of 858 such offers. The ticket says that a
   rival accepts any fee above the cost, and rule 11 that she never breaks her word. This is the open
   question in NOTES.md.
2. **Tião and Jaci can take your fee and still come.** Only a rival who had already named your
   landing is sure to stay away. With `--seed 2738`, after `3 a deal / 5 c / 0 a pay tiao 200 / 1 c`,
   Tião, who had named Combu, keeps the R$200 and sells at Acará: BETRAYED. That happened in 27 of
   their 7,064 deals after naming another landing, and in 242 of 5,564 made before they spoke. It's
   as the tickets ask, but paying someone who named another landing buys nothing, and is never refused.
3. **The table of what you'd earn ignores a rival whom you've paid to leave.** With
   `--seed 5 --mornings 4`, after `4 b pay jaci 15`, it shows -R$28 for 4 palms at Belém and R$196 at
   Acará. They really earn R$92 and R$100, so it tempts you to break your word for R$8. The ticket
   asks for this.
4. **Jaci can lie when an honest order would pay her more.** With `--seed 614`, after `6 a / same`,
   she says 5 Combu, and does 4 Combu, holding 2. By her own forecast that's worth R$82 to her purse,
   and 5 Combu holding 6 is worth R$97. Her gain is counted from the honest order that's best for her
   lead (holding 3, R$52). In 1,500 seasons, 12 of her 1,391 lies paid no more than her best-paying
   honest order, and 104 more beat it by R$25 or less though you had kept your word. NOTES.md says
   "Only her own gain counts", and doesn't say which honest order it's counted from.
5. **`4 b pay Dona Zefa 30` and `4 b pay jaci R$30` are refused,** though the screens write the name
   and the fee that way. The first is told to give "a name and a whole fee", which it did. Nothing is
   lost, since the line is asked for again.

## 2027-01-08, at ac6a937
No bug found. This review looked where the one above didn't, and its five points still stand.

### What was tried
- The rivals' choices, in 1,500 seasons (15,589 mornings). A separate model, written after reading
  the code, predicted every speech, offer, answer and order. 2,194 fees were at a cost above zero or
  R$1 over it. The model read the rivals' palms and whims from a scratch copy that prints them, and
  the committed program printed the same seasons otherwise.
- Estimates of ripe palms in those seasons. Each was possible given the climbs reported, and on
  average they were within 0.01 of a palm of the truth.
- Eleven more players, on seeds 0 to 399 and 5000 to 5399, in search of a cheap way to win: empty
  threats, announcing nothing, one landing all season, and changing landing after hearing everyone.
  None that ignores the rivals won more than 113 of 400, and the best won 172, against the
  listener's 169.
- A real terminal, with Ctrl-D, Ctrl-C, erasing and typing ahead. Also CRLF, a byte-order mark, no
  final newline, invisible characters, other kinds of digits, bad options, closed input and a full
  disk. On 100 seeds, seasons of 1, 5 and 12 mornings had the same weather and opening prices.

### For the owner to decide
1. **Jaci often keeps her word when a lie would pay her well.** With `--seed 158 --mornings 1`,
   after `4 b / same`, she says and does 3 Acará. By her own forecast that earns R$99, and 3 Combu
   earns R$171. She stays because crowding Acará is better for her lead. She passed up a gain above
   her threshold on 2,490 of the 14,052 mornings when she kept her word. NOTES.md says that she
   "breaks her word to gain more than R$25", and that "what the others would lose" doesn't count,
   which read alone rules this out. It isn't listed as a bug, since NOTES.md also has her play for
   the lead, and README.md allows her only her best order or her word. So the gain is needed for a
   lie, but isn't enough. Settle this with point 4 above: either the sentence or Jaci should change.
