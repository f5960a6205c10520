# Notes

## Open questions
SPEC.md is a short brief, and these are the readings that the game takes.
- Does a basket lower the price at the other landings too? Here it does, by less, since the brief
  says that every extra climb lowers *everyone's* price. A price stops falling at a small floor.
- What is a picker's "word"? Here it is a number of palms and a landing. It says nothing of how many
  baskets will be held back.
- What stays secret after a morning? Here the climbs are revealed, but not how soon each palm
  ripens again, so the pickers can only estimate each other's ripe palms.

## Rules that must always hold
1. Every basket that I pick is sold, stored or spoiled. None vanishes, and none is sold twice.
2. A palm that I strip gives nothing until it has ripened again.
3. Everyone at my landing gets the same price as I do for fruit that is just as fresh.
4. More baskets never raise a price, and each one lowers every price that is above the floor.
5. The rivals commit before they see my real choice.
6. No basket can be stored for more than one night.
7. The morning's report tells the truth about who kept their word.
