# Notes

## Open questions about the spec
None.

## Rules that must always hold
1. Every fish caught counts against its species' allowance, wanted or not, and nothing else does.
2. A boat that was to sail fishes on a day just when its ground is open that morning and no gale holds it. A ground is open while every species found there has allowance left.
3. Projections use only what the fleet has learned. They never peek at the real sea, or at a gale that hasn't been announced.
4. A haul only narrows my estimates, and never rules out the truth.
5. The score is what the poorest boat earned, and I win only if every crew made a living.
6. A week that has been played can't be changed or taken back.
7. No week is played unless I answer y to "Sail week N?", apart from those that pass once every ground is closed.
8. The target on the screen is always what the crews still need for each kilogram of redfish left.
9. Two seasons with the same keys, the same hauls and the same announced gales so far look the same, apart from their numbers.
10. A boat earns what its fish sold for, less its costs, and a season's number and plan always give the same result, with gales or without. Gales changed no calm season's result.
11. The gale announced is the gale that blows, and nothing that I'm shown depends on a gale that hasn't been announced.
12. Only the plan carries over to another go. The table, the projection and the hauls are those that I'd get by starting that season by its number and typing the same orders.
13. With the plan unchanged, another go ends with the same earnings as the last, to the krone.
14. An order on a played week, or r before the season ends, never changes my plan, the selection or undo.
15. Whenever the list of grounds is shown, so is the whole target, unless a message about a refused key covers it.

## Other rules
- A week has six fishing days. A boat pays its costs only for the days that it fishes, so port is free. A trip can lose money.
- Allowances are checked each morning, so the last day's catch may go over one. It's counted, and paid in full.
- Redfish is on every ground, so the whole fleet stays in port once it's used up.
- Costs grow with the boat, the net and the distance from the boat's home ground. Any boat can use any net on any ground.
- The stocks stay the same all season, and fishing doesn't thin them. A trip's luck is the same on each of its days.
- Each ground has a best week for cod, haddock and saithe, and each other boat of the fleet on a ground takes 12% off the catch of those. Neither changes the catch of redfish.
- An order for a closed ground is allowed. The boat lies in port, and learns nothing.
- "Sail week N?" names the week in brackets, whichever cell is selected. n or Esc leaves the plan, the selection and undo as they were. q drops the question, and acts as it does on the table. Ctrl-C quits and Ctrl-Z suspends, as they do everywhere. Other keys do nothing, Enter included.
- Once the season is over, Enter on the table shows the result without asking.
- Once every ground is closed, the season ends at once.
- Once the season is over, won or lost, r on the table or the result starts another go without asking. All 40 orders are as I left them, whether or not the boat sailed, and a boat in port keeps its net. Terna's week 1 is selected, and there's nothing to undo.
- Until the season is over, r on the table says "You can play this season again once it's over." r does nothing on the help, on a week's report, or while a question is up.
- One trip's forecast covers all that it could catch in six days, or in the days that the announced gale leaves it. The season's ranges and odds come from 500 imagined seas, and a range leaves out the 24 lowest and 24 highest. They suppose that you keep to the plan, and a haul can widen them.
- A season's ranges and odds are likely, and not promised.
- Of the stocks that the hauls leave possible, the imagined seas have the poorer ones more often, since those are likelier to have given the same hauls.
- A ground's Worth takes each stock at the middle of its estimate, and is rounded down, so a trip that loses money is Worth -1 or less. It's green just when it's at least the target.
- The target is what the crews still lack of a living, added up, divided by the redfish left, and rounded up. A crew with 750,000 or more lacks nothing, and its surplus helps nobody else. Only played weeks count. When no crew lacks anything, the target is 0, and the line says "Every crew has its living."
- The target's line starts with "Odds that a closure cuts this trip short: N%." if those are 10% or more for the selected cell, and otherwise with "Worth is kroner earned per kg of redfish." A trip is cut short if it loses a day or more.
- Weights, money and odds are rounded down on the screen, at both ends of a range. The final score is exact.
- The first plan has every boat on its home ground with its usual net, and nearly always runs out of redfish.
- With a played week selected, 1 to 6, p, g, s, t and f say "That week has been played. You can only change the weeks ahead.", even for the order that the week already has.
- u undoes my last change, whichever week is selected. It goes back no further than the last week played.
- A score of 950,000 kroner is called a good season, and 1,150,000 a great one.
- Nothing is saved, so q asks before giving up a season. Ctrl-C doesn't ask, and nor do n and q on the result.
- Quitting, by q or Ctrl-C, prints a line such as "Season 7: the poorest boat earned 233,862 kr." for every go that I played to its end, once each, in the order played. A go has ended as soon as its last week is played, even if that report is still open. An unfinished go prints nothing, and earlier goes show nowhere on the screen.
- Seasons are numbered from 1.
- While the terminal is too small, the only thing that a key can do is quit. A question about sailing waits until there's room again.

### In a season with gales
- It has the stocks and luck of the calm season of its number. It's named "Season 7 with gales" everywhere, and n on its result starts another with gales.
- The number fixes the gales, whatever I plan. All 24 are equally likely, and one tells nothing about the stocks, the luck or another week's gale.
- A day held costs nothing and catches nothing. A day's catch is as in calm weather, and crowding goes by the orders, held or not.
- One day fished teaches as much as six. No days teach nothing.
- Weeks that pass once every ground is closed have no gale, in the imagined seas too.
- The table names the announced gale whichever cell is selected, after its week's number in brackets. That's on the line above the list of grounds, or under the hauls when I look back at a week.
- ~ marks an order that the announced gale will hold, unless it has ? or !. A week that has been played has no ~.
- ?, !, the warning line and a red Days are about closures alone. They count only days that the boat could otherwise have fished.
- For the week in brackets, the list of grounds shows the days that the gale leaves the selected boat on each, and forecasts just those. With none, it says "Stormbound all week" in place of the forecast and Worth. Otherwise Worth is as in calm weather. Later weeks forecast six days.
- A closed ground is listed as closed, whatever the gale. A boat that's ordered there is still held, and "Sail week N?" names it with the other boats that the gale will hold.
- A week's report names its gale, also when I look back, and its forecast rows are those that I was shown. A boat held all week "was stormbound", even if its ground was closed. Any other that fished no day "was closed".
