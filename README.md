# Baskets for the Morning Boat

A market duel for the terminal. You and three computer pickers climb açaí palms for twelve mornings,
and sell at one of three river landings. Everyone announces a plan, anyone may lie, and every basket
lowers the price. The rivals estimate each other's ripe palms, weigh each word by the speaker's
record, and work out their best replies. The fullest purse wins.

## Playing

    stet build
    tmp/main                          # a new season
    tmp/main --seed 11 --mornings 5   # a short season that can be replayed

The game begins with its [rules](src/help.txt). Each morning it asks what you announce, and then
what you really do.

    3 belem          climb 3 palms, and sell at Belém ("3 b" will do)
    3 belem hold 2   the same, but keep 2 baskets for tomorrow
    same             do just what you announced
    help, quit

Watch the forecast: fruit held for a feast or a rainy morning can pay, and so can rested palms.

## What's proved

- Every basket picked is sold, stored or spoiled, and only that morning's fruit can be stored.
- Baskets come only from ripe palms. A stripped palm has at least three nights to wait, and each
  night takes just one off. That a morning passes just one night for each grove is only tested.
- All sellers at a landing are paid the same price for equal freshness, and each purse changes by
  just those takings, less the cost of the climbs.
- More baskets never raise a price, and they lower every fresh price that is above the floor.
- The rivals commit before your real choice is asked for, and the morning is settled with the orders
  that they committed to.
- The report marks a word as broken exactly when the picker climbed a different number of palms, or
  sold at a different landing.

## What's only tested or checked

- Every order, yours or a rival's, is checked against the weather, the ripe palms and the baskets
  each time that it's carried out. That the rivals always choose an allowed order is only tested.
- The rivals' estimates, forecasts, best replies and habits are tested. A best reply is the best by
  the rival's own rough measure of later mornings, so they can be beaten.
- Reading commands and printing the tables are tested, as is a season of 1,000 mornings.

## The code

`main` talks with the player, through `commands` and `screens`. `season` runs each morning, on the
rules in `market`, `grove`, `picker` and `report`. The `rivals` see the public `board`, with each
picker's `reputation`, and weigh their orders in `outlook`.
