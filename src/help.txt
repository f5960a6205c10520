Earn more than three rival açaí pickers before the season ends.

Each morning, everyone announces how many palms they'll climb and which landing
they'll supply. Anyone may lie. The rivals then commit, and you choose for real.

  3 belem          Climb 3 palms, and sell at Belém. "3 b" will do.
  3 belem hold 2   The same, but keep 2 baskets at home for tomorrow.
  same             Do just what you announced. "same hold 2" works too.
  3 belem deal     Announce that, and take the fee that a rival has offered.
  4 b pay jaci 30  Announce 4 palms for Belém, and offer Jaci R$30 to stay away.
  look             See what you would earn, from the words heard so far.
  help, quit

- You have 12 palms, and can climb 6 a morning, or 2 in the rain. A climb costs
  R$15 and fills 2 baskets. The palm then needs 3 to 5 nights to ripen again.
- Every basket lowers the price at its landing by R$3 to R$5, and at the other
  two by R$1, down to R$4. All the sellers at a landing get the same price.
- Held baskets go out with your next load, at 75% of the fresh price. Half of
  them spoil on a hot night, and none survives a second night.
- Rivals play for the lead, and will share a rich landing to cut the others'
  price. A crowd can put them off as they choose what to announce, as far as
  they believe you. But once they've named a landing they usually stay, even at
  a loss.
- Breaking your word halves their trust. Holding baskets back doesn't break it.
- Dona Zefa has never told a lie. Tião lies often. Jaci lies only when it pays,
  and for a smaller gain if you broke your word the morning before.
- In a deal, one picker pays another to deliver nothing to the landing that the
  payer announced. A taker who has yet to speak must announce another landing.
  A rival may offer you R$30, or you can offer zefa, tiao or jaci R$1 to R$200,
  which they take if it's more than staying away costs them. One deal a morning.
- You can also pay a rival who has spoken, if they named your landing. One who
  takes the fee really stays away, though the report still judges their word.
  Dona Zefa turns down any fee that would have her break her word.
- The fee moves when the boat arrives, even if the taker delivers there after
  all. That's betrayal, and a rival whom you betray never deals with you again.
