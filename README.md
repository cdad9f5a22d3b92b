# The Fish You Didn't Want

This is a planning game for the terminal, about how a fish that nobody wants can keep a whole fleet in port. The program calls itself `bycatch`, which is the word for fish that are caught by accident.

Five Norwegian boats share their catch allowances for a season of eight weeks, and you choose each boat's ground and net for each week. Every fish counts against its species' allowance, and a ground closes when any species found there has none left. Redfish is scarce, and it's on every ground, so the season ends at once when it runs out.

You win if every crew earns a living, which is 750,000 kroner. Your score is what the poorest boat earns.

## A first season
You need a terminal of 80 by 24 or more. Build the game, and start season 7:

    stet build
    tmp/main 7

The game opens on its help. Press Enter to go to the table, where the skippers' own plan is heading for trouble. Type `jjj4sfjsf`. That moves down to Skarven (`jjj`), gives it Malangen (`4`) and a seine (`s`), and fills its later weeks with that order (`f`). Then it gives Havørn a seine for the season too (`jsf`). The screen is now:

```
THE FISH YOU DIDN'T WANT                                                Season 7
The poorest boat is heading for 335…887k. Odds that all make 750k: 16%
Week      [1]    2     3     4     5     6     7     8   Earned  Projected  Odds
Terna    Ves g Ves g Ves g Ves g Ves g Ves g Ves g?Ves g!    0k  748…1836k   95%
Lunde    Røs g Røs g Røs g Røs g Røs g Røs g Røs g?Røs g?    0k  921…2003k   99%
Krykkja  Fug s Fug s Fug s Fug s Fug s Fug s Fug s?Fug s?    0k  486…1381k   68%
Skarven  Mal s Mal s Mal s Mal s Mal s Mal s Mal s?Mal s!    0k   345…964k   29%
Havørn   Nor s Nor s Nor s Nor s Nor s Nor s Nor s?Nor s!    0k  501…1458k   76%
Redfish   6190  5362  4522  3682  2914  2080  1246   504 kg left after the week
Allowances ────────────────────────────────────── Caught ──── Projected Runs out
Cod      ▒▒▒▒▒▒▒▒▒▒▒▒▒▒▒▒▒▒░░░░░░░░░░         0 of 170 t      109…172 t      17%
Haddock  ▒▒▒▒▒▒▒▒▒▒▒▒▒▒▒░░░░░░░░░░░░░         0 of 180 t      101…180 t       6%
Saithe   ▒▒▒▒▒▒▒░░░░░················         0 of 200 t        50…86 t       0%
Redfish  ▒▒▒▒▒▒▒▒▒▒▒▒▒▒▒░░░░░░░░░░░░░       0 of 7000 kg   3913…7146 kg      38%
Havørn in week 1, with a seine ─────────────────────────────────────────────────
   Ground           Run    Cod t Haddock t Saithe t Redfish kg  Earnings  Worth
 1 Røstbanken   +1 106%↑ 2.0…7.2         -  1.2…4.2     18…420  -54…131k    156?
 2 Vestfjorden  +1  70%↑ 1.6…5.7   0.5…2.0        -     12…282   -63…82k      1?
 3 Egga            118%↑       -   2.6…9.3   4.0…14     24…588  -13…234k    403?
 4 Malangen     +1 130%* 1.7…6.0   2.3…8.3  1.2…4.2     18…378    4…272k    805?
 5 Fugløybanken +1  82%↑       -    3.4…11  0.9…3.2     12…282  -22…162k    509?
>6 Nordkapp         70%↑ 1.3…4.5   2.2…7.8        -     18…420   -4…193k    484?
Worth is kroner earned per kg of redfish. The fleet must average 536.
1-6 ground  g s t net  p port  f fill  u undo  Enter sail  ? help  q quit
```

Press Enter and then y to sail the week in brackets. A report shows each boat's haul, which is what it really caught, and what the fleet learned from that. Press Enter to go back to the table. The hauls have narrowed the fleet's estimates of the stocks, and the second line has changed:

```
The poorest boat is heading for 678…988k. Odds that all make 750k: 81%
```

You could change the weeks ahead now. If you keep to the plan, and sail the other seven weeks in the same way, the result says:

```
Every crew made a living. It was a good season. A great one pays 1150k.
Your score is 995,040 kr, which is what Terna earned.
```

Playing a season from week 1 is called a *go*. From the result, r starts another go at the same season with your plan, and n starts a new season. Press q to quit, and the program prints a line for each go that you finished:

```
Season 7: the poorest boat earned 995,040 kr.
```

A season's number always gives the same sea, so you can pass it on. With no number, `tmp/main` picks a season at random.

## Reading the screen
- **Each cell** of the table is an order. `Mal s` sends the boat to Malangen with a seine.
- **? and !** after an order warn that a closed ground could cut that trip short. ? means odds of 10% or more, and ! means 50% or more. In a week that has been played, ! means that it happened.
- **The projection** is the ranges and odds for the end of the season, in which k means a thousand kroner. It comes from playing your plan in 500 imagined seas that fit the hauls so far. It's likely, and not promised, so odds of 100% can still lose.
- **The list of grounds** forecasts one trip to each, for the selected boat, week and net. Run says how well the wanted fish are running, and +1 means that another of your boats will be there.
- **Worth** is a guess at the kroner that a trip earns for each kilogram of redfish that it uses up. A ? after it means that nobody has fished there yet.
- **The target** is the Worth that the fleet must average from now on to give every crew a living. It's 536 in the screen above. A Worth that meets it is green.

## The keys
| Key | What it does |
|-|-|
| Arrows, or h j k l | Selects a boat and a week. A week that has been played shows its hauls. |
| 1 to 6, p | Chooses a ground, or keeps the boat in port. Orders work only on the weeks ahead. |
| g, s, t | Chooses a gillnet, a seine or a trawl. A seine takes the fewest redfish, and a trawl the most. |
| f, u | Fills the boat's later weeks with this order, or undoes a change. |
| Enter, then y | Sails. Enter asks "Sail week N?", and y plays that week. n or Esc goes back to the table. |
| r | Starts another go, from the table or the result, once the season is over. |
| ?, q | Explains the screen, or quits. |

## Gales
For a harder game, run `tmp/main --gales`, or `tmp/main --gales 7` for season 7's stocks and luck with gales that are the same every time.

Each week then has a gale. It's centered on one of the six grounds, covers the grounds numbered one lower and one higher too, and blows for 3 to 6 days from Monday. A boat that's ordered to a covered ground is held in port for those days, at no cost, and then fishes each day that its ground is open. Skarven and Havørn are bigger, and are held for half of the days, rounded down.

A gale is announced when its week comes into brackets, and later ones are secret. The table names it, and marks the orders that it will hold with ~, unless they have a ? or a !. For that week, the list of grounds shows the days that the selected boat could fish on each, and forecasts just those.

The projection uses the announced gale, and imagines the later ones at their true odds. It supposes that you keep to the plan, so dodging gales can beat it.

## What's proved
The compiler proves these rules for every season and every plan, calm or with gales. They're about the game behind the screen. `stet prove --list-claims` gives their exact words.

**The fishing is fair.** Each boat makes the trip that you ordered. It fishes every day, unless a gale holds it or a species on its ground has no allowance left that morning. The allowances are charged for every fish caught, and for nothing else. One can go over by less than the fleet's catch of one day, and that species is then never caught again. A season with gales has one each week until every ground is closed, and no plan changes which. The gale announced is the gale that blows, and it holds boats as described above.

**The money adds up.** A boat earns what its own fish sold for, less its costs for the days that it fished. The score, the win and the target follow from those earnings. A Worth is rounded down, so it's below 0 just when the guessed trip would lose money.

**The estimates are honest.** They keep just the stocks that could have given the hauls so far, so no haul widens them or rules out the truth. One trip's forecast covers what it will catch and earn, as long as no closure costs it a day, and no haul widens that either.

**Nothing peeks.** The projection is always up to date, and depends only on your plan, the hauls so far and the announced gale. The real sea is looked into only to play a week, and a gale only when its week is next. No key or page plays a week in secret.

**No key takes you by surprise.** Only y, in answer to "Sail week N?", plays a week. It plays that week alone, unless that leaves every ground closed. Until the season is over, no key changes a played week or starts another season, only undoing or sailing drops a step of undo, and only moving or sailing changes the selection. An order on a played week, or r too early, changes nothing but the message.

**Goes are kept apart.** Another go has the same stocks, luck and gales, and all 40 orders as you left them. Nothing has been caught, earned or learned, Terna's week 1 is selected, and there's nothing to undo. A go's score is recorded just when the go ends, and no key changes or drops it.

### Where the proofs stop
- They don't cover what the screens show, what's printed on quitting, or which key does what, except where a rule above speaks of keys.
- They take the tables in src/fishery.stet, the 750,000 kroner of a living, the sums for a day's catch and a day's costs, and the guess behind a Worth as given.
- They don't say that a projection is any good, or that a forecast is narrow enough to be useful.
- "Nothing peeks" watches the three functions that read a sea or its gales today: `Sea.stock`, `Sea.luck` and `Weather.secret_gale`. Projections call them too, on the seas and gales that they imagine. The proofs wouldn't notice a new way to reach the real ones, such as working them out from the season's number.
- They don't rule out a crash. The program checks as it runs for a bad index, an overflow, or an order or an undo that would reach into a played week, and stops if it finds one.

## What's only tested
- **A season's number and plan always give the same result.** Six calm seasons and three with gales are on record, to the krone and the kilogram, and each number in the tables of src/fishery.stet has a part in them. With the plan unchanged, another go ends as the first did, even if that was planned a week at a time.
- **Gales are even-handed.** A season with gales has the sea of the calm one, the 24 gales come equally often, and a gale tells nothing about another week's, or about the stocks. That last test looks only at the stocks of cod, which are drawn first.
- **The sums are right** for a trip's catch and costs, and for the guess behind its Worth. Its forecast is no wider than it has to be.
- **The projection can be trusted.** It's the plan played out in 500 seas, each with later gales of its own if the season has gales. If you keep to the plan, each range holds in about nine seasons in ten, and leans neither high nor low.
- **The game can be won.** In calm seasons, careless plans lose, and a careful planner who sees only what you do wins most of the time.
- **The screens have the right figures.** Tests read them off the planner, the report and the result, for sample seasons and generated plans. Of the colors, they check those of the odds in the planner's score, table and allowances, of Worth, of the report's Days, and of the verdict.
- **The screens give nothing away.** Two seasons with the same keys, hauls and announced gales so far look the same, apart from their numbers, though their seas and later gales differ.
- **The keys do what's described here.** They're compared with a plain model, which includes undo and the messages for a played week and for r. After each key, the list of grounds has to come with the whole target, unless a message about a refused key covers it. Generated runs of goes check all that's printed on quitting.

## For programmers
SPEC.md is the brief, and NOTES.md has the rules that must always hold. To check a change, run `stet prove --thorough` and then `stet test --thorough --scripts`.

| The .stet files in src/ | What they have |
|-|-|
| fishery, plans, trips | The species, grounds, nets and boats, the player's orders, and what a trip costs and catches |
| seas, gales, hauls, accounts | The hidden stocks, the gales, real catches, and the allowances that close grounds |
| week_rules | The rules for a week's hauls as the claims state them, and the lemmas that help to prove them |
| charts, projections | What the fleet has learned, and the futures that follow from it |
| seasons | One season, which keeps the real sea and its later gales to itself |
| app, controls, dialogs | The interface's state, the keys on each page, and the two questions |
| view, main | The whole screen, with the claims about every key, and the terminal |
| planner_page, haul_report, result_page, help_page | The four pages |
| plan_table, allowance_panel, ground_panel, catch_columns, look | The parts of the pages, and the colors and formats that they share |

A module's tests are in the .tests file of the same name. These others span several modules:

| The .tests files in src/ | What they have |
|-|-|
| driver | `Game` and `Screen`, with which tests press keys and read the screen |
| keys, figures, twins | The plain model of the keys, the check of every figure, and the pairs of seasons that must look the same |
| refused_keys, worth, next_go | Examples of refused keys, of Worth and the target, and of r and n |
| records, balance, readme | The results on record, the careful planner, and the first season above |

Tests get their plans from plans.tests, their seasons from seasons.tests and their seas from seas.tests. The scripts in test/ run the built program: run.stet plays a whole season twice on a terminal, and command_line.sh checks the help and the exit codes.
