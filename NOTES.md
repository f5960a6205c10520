# Notes

## Open questions
SPEC.md is a short brief, and these are the readings that the game takes.
- Does a basket lower the price at the other landings too? Here it does, by less, since the brief
  says that every extra climb lowers *everyone's* price. A price stops falling at a small floor.
- What is a picker's "word"? Here it is a number of palms and a landing. It says nothing of how many
  baskets will be held back, so a picker can deliver less than expected and still keep their word.
  The alternative is to announce baskets.
- What stays secret after a morning? Here the climbs are revealed, but not how soon each palm
  ripens again, so the pickers can only estimate each other's ripe palms.
- How hard should the rivals be to beat? Here a player who ignores what they say, and honestly takes
  four palms to the highest opening price, wins about two seasons in five. If listening and bluffing
  should be needed to win, the rivals have to contest a landing that you claim.

## Rules that must always hold
1. Every basket that I pick is sold, stored or spoiled. None vanishes, and none is sold twice.
2. A palm that I strip gives nothing until it has ripened again.
3. Everyone at my landing gets the same price as I do for fruit that is just as fresh.
4. More baskets never raise a price, and each one lowers every fresh price that is above the floor.
5. The rivals commit before they see my real choice.
6. No basket can be stored for more than one night.
7. The morning's report tells the truth about who kept their word, going by the words that I heard.
8. A rival never chooses an order that isn't allowed.
9. No screen shows me a rival's real ripe palms, and the rivals never see mine.

## Other rules
src/help.txt has the rules that the game prints. These are the rest.
- The turn to speak goes round. You speak last on the first morning, and one place earlier on each
  morning after. A speaker hears those who spoke before, and the rivals commit after hearing all.
- You may announce up to 6 palms whatever the weather or your grove allows, but the rivals believe
  no more than the weather and their estimate allow.
- A picker who delivers nothing keeps their word by climbing the number that they announced.
- Trust starts at 70%. A kept word wins back a third of what's missing.
- Fresh baskets are held before day-old ones, and a day-old basket that is held spoils.
- A hot day's losses fall on the night after it. They are rounded down, and so is the day-old price.
- One morning in five is rainy, and one in five is hot. One in four has a feast, which adds R$45 to
  one landing's opening price. Tomorrow's forecast is always right.
- Nobody's climbs change the weather, or how soon another picker's palms ripen.
- Tião bluffs about as often as he is trusted. Jaci breaks her word to gain more than R$25, or to
  gain anything on the morning after you broke yours.
- A purse can go below zero. Baskets still stored at the end are worth nothing. A tie is shared.
- A command can have any case and any kind of space, and an accent can be typed either way.
- A line that is refused is asked for again, and costs nothing. `quit`, or the end of the input,
  ends the game with exit code 0 and no winner.
