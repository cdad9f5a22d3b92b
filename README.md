# The Fish You Didn't Want

A season-planning game for the terminal. Five Norwegian boats share their catch allowances for eight weeks, and you choose each boat's ground and net for each week. Every fish counts against its species' allowance, and a ground closes when any species found there has none left. Redfish is scarce, and it's on every ground.

The table projects the season as you edit it. Then you play one week, and the real haul narrows your estimates. You win if every crew earns 750,000 kroner, and your score is what the poorest boat earns. The season's ranges and odds are likely, and not promised: odds of 100% can still lose.

```
Week       1    [2]    3     4     5     6     7     8   Earned  Projected  Odds
Terna    Mal g Røs g Ves g Ves g Ves g?Ves g?Ves g!Ves g!  187k  627…1521k   85%
Lunde    Røs g Røs g Røs g Røs g Røs g?Røs g?Røs g!Røs g!  176k  828…1427k  100%
Krykkja  Mal s Fug s Fug s Fug s Fug s?Fug s?Fug s!Fug s!  166k  469…1156k   53%
Skarven  Egg s Røs s Egg t port  Ves g?Ves g?Ves g!Ves g!  156k  723…1542k   91%
Havørn   Nor s Mal s Fug s Fug s Nor s?Nor s?Nor s!Nor s!  112k  626…1341k   78%
Redfish   5752  4804  2494  1906  1036   160  gone  gone kg left after the week
```

## Playing
It needs a terminal of 80 by 24 or more.

    stet build
    tmp/main            # a random season
    tmp/main 7          # season 7, whose sea is the same every time
    tmp/main --gales    # a random season with gales
    tmp/main --gales 7  # season 7's sea, with gales that are the same every time

| Key | What it does |
|-|-|
| Arrows, or h j k l | Select a boat and a week. A week that has been played shows its hauls |
| 1 to 6, p | Choose a ground, or stay in port. This and the other orders work only on the weeks ahead |
| g, s, t | Choose a gillnet, a seine or a trawl |
| f, u | Fill the boat's later weeks with this order, or undo a change |
| Enter, then y | Sail: Enter asks "Sail week N?", and y plays that week. n or Esc goes back to the table |
| r | Once the season is over, on the table or the result: play the same season again from week 1, with your plan |
| ?, q | Explain the screen, or quit. Quitting prints the season's number and the score for each go that you finished |

### Gales
With `--gales`, each week has a gale. It's centered on one of the six grounds, covers the grounds numbered one lower and one higher too, and blows for 3 to 6 days from Monday. A boat that's ordered to a covered ground is held in port for those days, at no cost, and then fishes each day that its ground is open. Skarven and Havørn are bigger, and are held for half of the days, rounded down.

A gale is announced when its week comes into brackets, and later ones are secret. The table names it and marks the orders that it will hold with ~, unless they have a closure's ? or !. For that week, the list of grounds shows the days that the selected boat could fish on each, and forecasts just those.

The projection uses the announced gale, and imagines the later ones at their true odds. It supposes that you keep to the plan, so dodging gales can beat it.

## What's proved
These hold for every season, calm or with gales, and every plan. They're about the game behind the screen. What the screens show, and which key does what, is only tested, except where a rule below speaks of keys.
- **Hauls.** In each week played, a boat that was to sail has one haul, from the ground and with the net that you ordered. The haul is empty if the boat was shut out or stormbound. A boat ordered to stay in port has none.
- **Allowances** are charged for every fish in the hauls, and for nothing else. One can be overfished by less than the fleet's catch of one day, and that species is then never caught again.
- **Closures.** A boat that was to sail fishes every day, except when a gale holds it, or a species on its ground has no allowance left that morning.
- **Gales.** The gale announced is the gale that blows, and no plan changes which gale a week gets. It holds the boats ordered to its center or a ground beside it, and no others, for all its days, or half of them for Skarven and Havørn. A calm season has no gales. Any other has one each week, until every ground is closed.
- **Earnings.** Each boat has earned what its own fish sold for, less its costs for the days that it fished. The score is the poorest boat's earnings. You win if every boat has made a living when the season is over, and not otherwise.
- **The target for Worth** is what the crews still lack of a living, divided by the redfish left, and rounded up. No crew's surplus counts, so it's 0 only when every crew has its living.
- **A ground's Worth** is what a day there is guessed to earn, divided by the redfish that it's guessed to catch, and rounded down. So it's below 0 just when that day would lose money. The guess itself is only tested.
- **Estimates** keep every stock that could have given the hauls so far, with luck anywhere between its worst and its best, and no other. No haul widens them, or rules out the real stocks.
- **One trip's forecast** covers what it will catch and earn, as long as no closure costs it a day. No haul widens it.
- **The projection** is always up to date. It depends only on your plan, the hauls so far and the announced gale, and not on the real sea or later gales.
- **No peeking.** The real stocks and luck are looked up only to play a week, and a week's gale only when that week is next. No key or page plays a week in secret, to see how it would go.
- **Sailing.** No key plays a week, except y in answer to the question about sailing, which is always about the next week. Sailing plays that week alone, unless it leaves every ground closed. Then the rest of the season passes too.
- **Played weeks.** A change of plan is accepted if it leaves them alone, and refused if it doesn't. Until the season is over, no key changes their orders or their reports, or starts another season. While one is selected, giving an order changes nothing but the message.
- **Undo and the selection.** Until the season is over, only undoing or sailing drops a step of undo, and only moving or sailing changes the selection. Asking for another go changes nothing but the message.
- **Another go** has the same stocks, luck and gales, and all 40 orders as you left them. Nothing else of the game carries over: nothing has been caught, earned or learned, Terna's week 1 is selected, and there's nothing to undo.
- **Finished goes.** A go's score is added to a list when the go ends, and at no other time. No key changes or drops one. Printing that list when you quit is only tested.

### Where the proofs stop
- They take the tables in src/fishery.stet, the 750,000 kroner of a living, and the sums for a day's catch and a day's costs, as given.
- They don't say that a projection is any good, or that a forecast is narrow enough to be useful.
- "No peeking" watches the three functions that read a sea or its gales today: `Sea.stock`, `Sea.luck` and `Weather.secret_gale`. Projections call them too, on the seas and gales that they imagine. The proofs wouldn't notice a new way to reach the real ones, such as working them out from the season's number.
- They don't rule out a crash. The program checks as it runs for a bad index, an overflow, or an order or an undo that would reach into a played week, and stops if it finds one.

## What's only tested
- That a season's number and plan always give the same result. src/records.tests has six calm seasons and three with gales on record, to the krone and the kilogram, and each number in the tables of src/fishery.stet has a part in them.
- That with the plan unchanged, another go has the hauls and earnings of the first, even if that was planned a week at a time.
- That a season with gales has the sea of the calm one, that the 24 gales come equally often, and that a gale tells nothing about another week's, or about the stocks. Of the sea, that last test looks at the stocks of cod, which are drawn first.
- The sums for a trip's catch and costs, the guess behind a trip's Worth, and that its forecast is no wider than it has to be.
- That a projection is the plan played out in 500 seas drawn from the estimates, each with later gales of its own if the season has gales. If you keep to the plan, each of its ranges holds in about nine seasons in ten, for the score, each boat and each species, and leans neither high nor low.
- That in calm seasons careless plans lose, and that a careful planner who sees only what you do wins most seasons.
- The screens. src/figures.tests reads the figures off the planner, the report and the result, for sample seasons and generated plans, and compares them with the hauls, the estimates and the projection. Of the colors, it checks those of the odds in the planner's score, table and allowances, of a ground's worth, of the report's Days, and of the verdict.
- That two seasons with the same keys, hauls and announced gales so far look the same, apart from their numbers. src/twins.tests presses each key in two such seasons, whose seas and later gales differ, and compares the screens.
- The keys, including undo and the messages for a played week and for r, which src/keys.tests compares with a plain model. After each key, it also checks that the list of grounds comes with the whole target, unless a message about a refused key covers it. test/run.stet plays a whole calm season twice in the built program, and src/main.tests plays generated runs of goes on a fake terminal, and checks all that's printed on quitting.

## The files in src/
| Files | What they have |
|-|-|
| fishery, plans, trips | The species, grounds, nets and boats, the player's orders, and what a trip costs and catches |
| seas, gales, hauls, accounts | The hidden stocks, the gales, real catches, and the allowances that close grounds |
| charts, projections | What the fleet has learned, and the futures that follow from it |
| seasons | One season, which keeps the real sea and its later gales to itself |
| app, view, main | The interface's state, its keys, and the terminal |
| The rest | The pages, and the panels on them |
