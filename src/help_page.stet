// Draws the page that explains the game.
import extra/tui { Frame }
import ./fishery { week_count }
import ./look { money, plain, strong }
import ./seasons { living }

const story = """
  Five boats share their catch allowances for {week_count} weeks. Each crew needs {money(living)} kroner
  to live on, and your score is what the poorest boat earns.
  Every fish counts against its allowance, wanted or not. A ground closes when any
  species found there has none left. Redfish is scarce, and it's on every ground.
  The table starts as the skippers would have it, which ends badly. Change it, and
  watch the projection: if you keep to the plan, each range holds 9 times in 10.
  Hauls narrow a ground's forecast, so it pays to try it gently before you trawl.
  """

const keys: [(Str, Str)] = [
  ("Arrows", "Select a boat and a week. So do h, j, k and l."),
  ("1-6 p", "Choose a ground, or stay in port, which costs nothing."),
  ("g s t", "Gillnet for cod and saithe, seine for haddock and few redfish,"),
  ("", "or trawl for more of everything, and redfish most of all."),
  ("f u", "Fill the boat's later weeks with this order, or undo a change."),
  ("Enter", "Sail the week in [brackets], if you answer y. That can't be undone."),
  ("r", "Once the season is over, play it again from week 1 with your plan."),
]

const signs: [(Str, Str)] = [
  ("? !", "A closed ground may, or probably will, cut this trip short."),
  ("Run", "How the wanted fish are running: ↑ rising, * at its peak, ↓ falling."),
  ("+1", "Another of your boats is there, and each catches less of them."),
  ("Worth", "Kroner earned per kg of redfish, with ? if nobody has tried there."),
  ("", "A green Worth meets the target, which is what the fleet must average."),
  ("--gales", "Start the game with this option for a gale of 3 to 6 days each week."),
  ("~", "This week's gale covers that ground, and holds the boat in port from"),
  ("", "Monday, or Skarven and Havørn for half as long. Later gales are secret."),
]

const meaning_column = 8

pub fn draw() -> Frame {
  var page = Frame.new((look.columns, look.rows))
  look.put_rule(edit page, 0, "THE FISH YOU DIDN'T WANT")
  for row, line in story.lines() { page.put(0, 1 + row, line, plain) }
  put_glossary(edit page, 8, keys)
  put_glossary(edit page, 15, signs)
  look.put_keys(edit page, [("Enter", "go to the table"), ("q", "quit")])
  page
}

fn put_glossary(edit page: Frame, top: Int, entries: [(Str, Str)]) {
  for row, (term, meaning) in entries {
    page.put(0, top + row, term, strong)
    page.put(meaning_column, top + row, meaning, plain)
  }
}

test "no line of the help is cut off or covered" {
  text = draw().text()
  for line in story.lines() { expect text.contains(line) }
  for (_, meaning) in keys + signs { expect text.contains(meaning) }
}
