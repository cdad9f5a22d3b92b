# The Fish You Didn't Want

A season-planning game for the terminal. Five Norwegian boats share their catch allowances for eight weeks, and you choose each boat's ground and net for each week. Every fish counts against its species' allowance, and a ground closes when any species found there has none left. Redfish is scarce, and it's on every ground.

The table projects the season as you edit it. Then you play one week, and the real haul narrows your estimates. You win if every crew earns 750,000 kroner, and your score is what the poorest boat earns.

```
Week       1    [2]    3     4     5     6     7     8   Earned  Projected  Odds
Terna    Mal g Røs g Ves g Ves g Ves g?Ves g?Ves g!Ves g!  187k  627…1521k   85%
Lunde    Røs g Røs g Røs g Røs g Røs g?Røs g?Røs g!Røs g!  176k  828…1427k  100%
Krykkja  Mal s Fug s Fug s Fug s Fug s?Fug s?Fug s!Fug s!  166k  469…1156k   53%
Skarven  Egg s Røs s Egg t port  Ves g?Ves g?Ves g!Ves g!  156k  723…1542k   91%
Havørn   Nor s Mal s Fug s Fug s Nor s?Nor s?Nor s!Nor s!  112k  626…1341k   78%
Redfish   5752  4804  2494  1906  1036   160  gone  gone kg left after the week
```

## Playing
It needs a terminal of 80 by 24 or more.

    stet build
    tmp/main       # a random season
    tmp/main 7     # season 7, whose sea is the same every time

| Key | What it does |
|-|-|
| Arrows, or h j k l | Select a boat and a week. A week that has been played shows its hauls |
| 1 to 6, p | Choose a ground, or stay in port |
| g, s, t | Choose a gillnet, a seine or a trawl |
| f, u | Fill the boat's later weeks with this order, or undo a change |
| Enter | Play the next week |
| ?, q | Explain the screen, or quit |

## What's proved
- The allowances are charged for every fish in the hauls, and for nothing else. The hauls are those that the plan ordered.
- A boat fishes on a day just when every species on its ground had allowance left that morning. A species whose allowance is gone isn't caught again, and none is overfished by as much as one day's catch.
- Two fleets with the same plan, week, books and estimates get the same projection, however their real seas differ.
- The estimates never widen, and never rule out the real stocks. A day's catch is always inside the range that they give for it.
- The score is the poorest boat's earnings, and a season is won just when it's over and every boat has made a living.
- A new plan is accepted just when it leaves the played weeks alone, and playing a week doesn't change the earlier reports.

## What's only tested
- The sums for a trip's catch, costs and sales, and how far a haul narrows the estimates.
- That about nine seasons in ten end inside the projected range of scores.
- That careless plans lose, and that a careful planner who sees only what you do wins most seasons.
- The screens and the keys, including undo. test/run.stet plays a whole season in the built program.

## The files in src/
| Files | What they have |
|-|-|
| fishery, plans, trips | The species, grounds, nets and boats, the player's orders, and what a trip costs and catches |
| seas, hauls, accounts | The hidden stocks, real catches, and the allowances that close grounds |
| charts, projections | What the fleet has learned, and the futures that follow from it |
| seasons | One season, which keeps the real sea to itself |
| app, view, main | The interface's state, its keys, and the terminal |
| The rest | The pages, and the panels on them |
