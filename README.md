# The Fish You Didn't Want

A season-planning game for the terminal. Five Norwegian boats share their catch allowances for eight weeks, and you choose each boat's ground and net for each week. Every fish counts against its species' allowance, and a ground closes when any species found there has none left. Redfish is scarce, and it's on every ground.

The table projects the season as you edit it. Then you play one week, and the real haul narrows your estimates. You win if every crew earns 750,000 kroner, and your score is what the poorest boat earns. The season's ranges and odds are likely, and not promised: odds of 100% can still lose.

```
Week       1    [2]    3     4     5     6     7     8   Earned  Projected  Odds
Terna    Mal g Røs g Ves g Ves g Ves g?Ves g?Ves g!Ves g!  187k  627…1521k   85%
Lunde    Røs g Røs g Røs g Røs g Røs g?Røs g?Røs g!Røs g!  176k  828…1427k  100%
Krykkja  Mal s Fug s Fug s Fug s Fug s?Fug s?Fug s!Fug s!  166k  469…1156k   53%
Skarven  Egg s Røs s Egg t port  Ves g?Ves g?Ves g!Ves g!  156k  723…1542k   91%
Havørn   Nor s Mal s Fug s Fug s Nor s?Nor s?Nor s!Nor s!  112k  626…1341k   78%
Redfish   5752  4804  2494  1906  1036   160  gone  gone kg left after the week
```

## Playing
It needs a terminal of 80 by 24 or more.

    stet build
    tmp/main            # a random season
    tmp/main 7          # season 7, whose sea is the same every time
    tmp/main --gales    # a random season with gales
    tmp/main --gales 7  # season 7's sea, with gales that are the same every time

| Key | What it does |
|-|-|
| Arrows, or h j k l | Select a boat and a week. A week that has been played shows its hauls |
| 1 to 6, p | Choose a ground, or stay in port |
| g, s, t | Choose a gillnet, a seine or a trawl |
| f, u | Fill the boat's later weeks with this order, or undo a change |
| Enter, then y | Sail: Enter asks "Sail week N?", and y plays that week. n or Esc goes back to the table |
| r | Once the season is over, on the table or the result: play the same season again from week 1, with your plan |
| ?, q | Explain the screen, or quit |

### Gales
With `--gales`, each week has a gale. It's centered on one of the six grounds, covers the grounds numbered one lower and one higher too, and blows for 3 to 6 days from Monday. A boat that's ordered to a covered ground is held in port for those days, at no cost, and then fishes each day that its ground is open. Skarven and Havørn are bigger, and are held for half of the days, rounded down.

A gale is announced when its week comes into brackets, and later ones are secret. The table names it and marks the orders that it will hold with ~, unless they have a closure's ? or !. For that week, the list of grounds shows the days that the selected boat could fish on each, and forecasts just those.

The projection uses the announced gale, and imagines the later ones at their true odds. It supposes that you keep to the plan, so dodging gales can beat it.

## What's proved
These hold for every season, calm or with gales, and every plan.
- **The hauls.** In each week played, a boat that was to sail has one haul, from the ground and with the net that the plan ordered, and a boat in port has none. A boat that was shut out or stormbound has a haul with no fish in it.
- **The allowances** are charged for every fish in the hauls, and for nothing else.
- **Closures.** A boat that was to sail fishes on a day just when no gale holds it, and every species on its ground had allowance left that morning. The day that uses up an allowance can go over it, by less than the fleet's catch of one day, and that species is never caught again. Sailing plays one week, and plays the rest too just when that leaves every ground closed.
- **Gales.** The gale announced is the gale that blows, and no plan changes which gale was drawn for a week. It holds just the boats that are ordered to its center or a ground beside it, for its days, or half of them for Skarven and Havørn. A week has no gale just when the season is calm, or every ground was closed as it began. That the screens show the announced gale is only tested.
- **Earnings.** Each boat has earned what its own fish sold for, less its costs for the days that it fished. The score is the poorest boat's earnings, and a season is won just when it's over and every boat has made a living.
- **The target for Worth** is what the crews still lack of a living, divided by the redfish left, and rounded up. No crew's surplus counts, and it's 0 just when every crew has its living. That the screen shows it is only tested.
- **The estimates** are just the stocks that could have given every haul fished so far, with luck anywhere between its worst and its best. They never widen, and never rule out the real stocks.
- **Projections.** Two fleets with the same plan, the same hauls and the same gale for the next week, if any, have the same estimates and get the same projection, however their real seas and their later gales differ. The projection that the screens are given is never out of date.
- **No peeking.** A sea's stocks and luck are looked up only to project the season, or to play a week. A gale is looked up only to project the season, or as the next week's. Every week that's played is kept, so no key or page tries one out on a copy of the season.
- **One trip's forecast** covers what it catches and earns, if it fishes all six days, or all that the gale leaves it. No haul widens it.
- **Sailing.** No week is played unless the question about sailing was up, and y is pressed. That question is always about the next week to be played.
- **Played weeks.** A new plan is accepted just when it leaves them alone. Until the season is over, no key changes their orders or their reports, or starts another season.
- **Another go** is the season that its number starts, with the same stocks, luck and gales, and with all 40 orders as you left them. No haul, earnings or estimate carries over, Terna's week 1 is selected, and there's nothing to undo. That r starts one, and when, is only tested.

### Where the proofs stop
- They take the tables in src/fishery.stet, the 750,000 kroner of a living, and the sums for a day's catch and a day's costs, as given.
- They say what a projection depends on, and not that it's any good.
- They don't say which figures a screen shows, or which action a key takes, except that only y sails.
- They rule out peeking through `Sea.stock`, `Sea.luck` and `Weather.gale`, which are all that read a sea or a season's gales today. They wouldn't notice a new way to read those, or code that worked them out from the season's number.
- They're about calls that return, and don't rule out a panic. Indexes, overflow, and that undo never meets a plan from before the last week played, are checked as the program runs.

## What's only tested
- That a season's number and plan always give the same result. src/records.tests has six calm seasons and three with gales on record, to the krone and the kilogram, and each number in the tables of src/fishery.stet has a part in them.
- That with the plan unchanged, another go has the hauls and earnings of the first, even if that was planned a week at a time.
- That a season with gales has the sea of the calm one, that the 24 gales come equally often, and that a gale tells nothing about another week's, or about the stocks. Of the sea, that last test looks at the stocks of cod, which are drawn first.
- The sums for a trip's catch and costs, a trip's worth, and that its forecast is no wider than it has to be.
- That a projection is the plan played out in 500 seas drawn from the estimates, each with later gales of its own if the season has gales. If you keep to the plan, each of its ranges holds in about nine seasons in ten, for the score, each boat and each species, and leans neither high nor low.
- That in calm seasons careless plans lose, and that a careful planner who sees only what you do wins most seasons.
- The screens. src/figures.tests reads the figures off the planner, the report and the result, for sample seasons and generated plans, and compares them with the hauls, the estimates and the projection. Of the colors, it checks those of the odds in the planner's score, table and allowances, of a ground's worth, of the report's Days, and of the verdict.
- That two seasons with the same keys, hauls and announced gales so far look the same, apart from their numbers. src/twins.tests presses each key in two such seasons, whose seas and later gales differ, and compares the screens.
- The keys, including undo, which src/keys.tests compares with a plain model. test/run.stet plays a whole calm season twice in the built program, and src/main.tests plays one with gales on a fake terminal.

## The files in src/
| Files | What they have |
|-|-|
| fishery, plans, trips | The species, grounds, nets and boats, the player's orders, and what a trip costs and catches |
| seas, gales, hauls, accounts | The hidden stocks, the gales, real catches, and the allowances that close grounds |
| charts, projections | What the fleet has learned, and the futures that follow from it |
| seasons | One season, which keeps the real sea and its later gales to itself |
| app, view, main | The interface's state, its keys, and the terminal |
| The rest | The pages, and the panels on them |
