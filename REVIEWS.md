# Reviews

## 2027-01-09, at 348e6dd
**No bug found.**

### What I tried
All of it was in the built program, on a terminal.
- 340 games of random keys, calm and with gales, beside a separate model that was given each season's stocks, luck and gales. They had keys sent in bursts, undo, changes to played weeks, keys under both questions, crowded grounds, closures of only some grounds, and 213 further goes by r. On all 24,820 screens, the orders, hauls, earnings, forecasts, Worth, target and gales were the model's.
- 2,543 seasons with a random plan that was then kept to. In every week, calm or with gales, the score fell below its range 4 to 6% of the time, and above it 3 to 5%. Odds came true as often as they said, to within about a point. None of 16,763 odds of 100% lost, though README.md allows it.
- Bad season numbers and the largest one, no terminal, sizes from 1 by 1 to 400 by 120, resizing and Ctrl-Z with a question up, Ctrl-C, SIGTERM, pasted keys, and 1,000 changes followed by 1,000 undos, which took 5 seconds.

### For the owner to decide
NOTES.md allows each of these, but they could hurt a player.
1. **r before the first week wipes undo, without asking.** In season 7, press j, l, l, 4 and f, and then r, which is beside f and t. u now says "There's no change of plan to undo.", and the selection has jumped to Terna's week 1, so the next order goes to that cell. In a second go, this can lose the only way back to the plan that was carried over. Should r do nothing until a season is over, as the help and README.md suggest?
2. **r in the middle of a season does nothing, and doesn't say why.** In season 7, play week 1, and press r. The ticket gives r to the table, and doesn't list this among the places where it does nothing. A player who can see that the season is lost has to sail it out first. This is the open question in NOTES.md.
3. **One key on the result throws the plan away.** n and q don't ask there, and n is also the answer to both questions. Now that r can use the plan again, that costs up to 40 orders. After n, the old season's number is gone too.
4. **A finished go's score isn't printed once r has been pressed.** Play season 7 to its end, and press r and then q. Nothing is printed, where q alone prints the season's number and its score.

## 2027-01-09, a second look, at 1ad6d98
**No bug found.** The four questions above are still open.

### What I tried
- The ticket's six cases, in the built program. The screens and scores were the ticket's.
- Projections for a player who plans well, since the last review used random plans. A scratch caller played 1,000 calm seasons and 1,000 with gales. It replanned each week, and then kept any change that raised the odds on the screen, to find flaws in the 500 imagined seas. The score, each boat and each species still ended inside their ranges about nine times in ten, and the Redfish row leaned neither way. Each boat's odds, "Runs out" and the odds behind ? and ! came true to within about 5 points. It won 97% of the calm seasons, and 77% with gales.
- Odds of 100%, which README.md says can lose. In those seasons, a boat's lost 4 times in 39,361, and the fleet's never did in 6,148.
- The whole fleet on one ground all season, for every ground and net, calm and with gales: 144 games in the built program, with scores down to -489,288 kr. No figures ran together, every full trip was inside its forecast, and each result agreed with its reports' earnings and redfish. I also kept the whole fleet in port.
- About 50 odd keys and terminal messages, such as function and keypad keys, Alt, mouse and focus reports, and a terminal's replies. None gave an order that it shouldn't, unless its bytes arrived 80 ms or more apart. I also tried other values of TERM, NO_COLOR, redirected input and output, and closing the terminal, with SIGHUP ignored too. It uses no processor time while it waits.

### For the owner to decide
Neither breaks a rule.
1. **The target for Worth can't be seen when redfish is tightest.** In season 7, play two weeks with the first plan. Every cell ahead has a !, and the warning about closures takes the target's line, so no cell shows "The fleet must average …". Only each Worth's color is left. The help doesn't explain that color, and NO_COLOR removes it. Should the target have a place of its own?
2. **f on a played week sometimes rewrites the weeks ahead, and is sometimes refused.** In season 7, play two weeks, and press 4 and f. Then press h, h and f. Terna's weeks 3 to 8 go back to Vestfjorden, and u undoes that. But if Terna had a seine in week 2, the same keys change nothing, and say "That week has been played." Should f on a played week always do one or the other?
