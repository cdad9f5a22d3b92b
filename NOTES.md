# Notes

## Open questions about the spec
None.

## Rules that must always hold
1. **Allowances.** Every fish caught counts against its species' allowance, wanted or not, and nothing else does.
2. **Fishing days.** A boat that was to sail fishes on a day just when its ground is open that morning and no gale holds it. A ground is open while every species found there has allowance left. The gale announced is the gale that blows.
3. **No peeking.** Projections, and all else that I'm shown, use only what the fleet has learned, and never the real sea or a gale that hasn't been announced. So two seasons with the same keys, hauls and announced gales so far look the same, apart from their numbers.
4. **Estimates.** A haul only narrows my estimates, and never rules out the truth.
5. **The score.** A boat earns what its fish sold for, less its costs. The score is what the poorest boat earned, and I win only if every crew made a living.
6. **The same result.** A season's number and plan always give the same result, to the krone, with gales or without. That holds for another go too, since only the plan carries over: the table, the projection and the hauls are those that I'd get by starting that season by its number and typing the same orders.
7. **Sailing.** No week is played unless I answer y to "Sail week N?", apart from those that pass once every ground is closed, which ends the season at once.
8. **Played weeks.** A week that has been played can't be changed or taken back. These keys on the table are refused with a message, and never change my plan, the selection or undo:
   - With a played week selected, 1 to 6, p, g, s, t and f say "That week has been played. You can only change the weeks ahead.", even for the order that the week already has.
   - Until the season is over, r says "You can play this season again once it's over."
9. **The target.** Whenever the list of grounds is shown, so is the whole target, unless a message about a refused key covers it. It's always what the crews still lack of a living after the weeks played, added up, divided by the kilograms of redfish left, and rounded up. One crew's surplus helps nobody else. When no crew lacks anything, the target is 0, and its line says "Every crew has its living."

## Other rules
### Fishing
- A week has six fishing days. Port is free, and a trip can lose money.
- The last day's catch may go over an allowance, and is paid in full.
- Costs grow with the boat, the net and the distance from the boat's home ground. Any boat can use any net on any ground.
- The stocks stay the same all season, and fishing doesn't thin them. A trip's luck is the same on each of its days.
- Each ground has a best week for cod, haddock and saithe, and each other boat of the fleet on a ground takes 12% off the catch of those. Neither changes the catch of redfish.
- An order for a closed ground is allowed. The boat lies in port, and learns nothing.
- The first plan has every boat on its home ground with its usual net, and nearly always runs out of redfish.
- Seasons are numbered from 1.

### Figures on the screen
- One trip's forecast covers all that it could catch in six days, or in the days that the announced gale leaves it.
- A season's range leaves out the 24 lowest and 24 highest of the 500 imagined seas, and a haul can widen it.
- Of the stocks that the hauls leave possible, the imagined seas have the poorer ones more often, since those are likelier to have given the same hauls.
- A ground's Worth takes each stock at the middle of its estimate. It's green just when it's at least the target.
- The target's line starts with "Odds that a closure cuts this trip short: N%." if those are 10% or more for the selected cell, and otherwise with "Worth is kroner earned per kg of redfish." A trip is cut short if it loses a day or more.
- Weights, money and odds are rounded down on the screen, at both ends of a range. The final score is exact.
- A score of 950,000 kroner is called a good season, and 1,150,000 a great one.

### Keys
- "Sail week N?" names the week in brackets, whichever cell is selected. n or Esc leaves the plan, the selection and undo as they were. q drops the question, and acts as it does on the table. Ctrl-C quits and Ctrl-Z suspends, as they do everywhere. Other keys do nothing, Enter included.
- u undoes my last change, whichever week is selected. It goes back no further than the last week played.
- Once the season is over, Enter on the table shows the result without asking.
- r starts another go without asking, whether the season was won or lost. It keeps an order even if the boat never sailed, and a boat in port keeps its net. r does nothing on the help, on a week's report, or while a question is up.
- Nothing is saved, so q asks before giving up a season. Ctrl-C doesn't ask, and nor do n and q on the result.
- Quitting, by q or Ctrl-C, prints a line such as "Season 7: the poorest boat earned 233,862 kr." for each finished go, once each, in the order played. A go is finished as soon as its last week is played, even if that report is still open. Earlier goes show nowhere on the screen.
- While the terminal is too small, the only thing that a key can do is quit. A question about sailing waits until there's room again.

### In a season with gales
- It's named "Season 7 with gales" everywhere, and n on its result starts another with gales.
- A gale tells nothing about the luck.
- A day's catch is as in calm weather, and crowding goes by the orders, held or not.
- One day fished teaches as much as six. No days teach nothing.
- The imagined seas, like the real one, have no gales once every ground is closed.
- The table names the announced gale whichever cell is selected, after its week's number in brackets. That's on the line above the list of grounds, or under the hauls when I look back at a week.
- A week that has been played has no ~.
- ?, !, the odds of a trip being cut short and a red Days are about closures alone. They count only days that the boat could otherwise have fished.
- Where the gale leaves the selected boat no day on a ground, the list says "Stormbound all week" in place of the forecast and Worth. Otherwise Worth is as in calm weather. Later weeks forecast six days.
- A closed ground is listed as closed, whatever the gale. A boat that's ordered there is still held, and "Sail week N?" names it with the other boats that the gale will hold.
- A week's report names its gale, also when I look back, and its forecast rows are those that I was shown. A boat held all week "was stormbound", even if its ground was closed. Any other that fished no day "was closed".
