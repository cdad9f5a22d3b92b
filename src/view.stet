// Puts the screen together: the open page, with any question over it, and the keys that go with
// them. The claims on `show` are the rules that every key keeps.
import extra/term_ui as ui
import extra/tui { Frame }
import ./app { App }
import ./controls { handle_page_keys, handle_quit_key }
import ./dialogs { quit_dialog, sail_dialog }
import ./haul_report
import ./help_page
import ./look { columns, rows, strong }
import ./planner_page
import ./result_page
import ./seas { Sea }
import ./seasons { Season }

// This runs again after every key, so the state may only change inside a handler.
pub fn show(edit state: App) {
  // No key takes back a played week, or starts another season, until this one is over.
  claim (old state).season.is_over() or state.season.continues((old state).season)

  // Until then, only undoing or sailing costs the player a step of undo, and the selection stays
  // where it is unless the player moves it or sails.
  claim (old state).season.is_over()
    or state.keeps_undo_of(old state)
    or App.undo called
    or App.sail called
  claim (old state).season.is_over()
    or (state.boat == (old state).boat and state.week == (old state).week)
    or App.move_by called
    or App.sail called

  // A go's score is kept when it ends. No key adds one at any other time, or changes or drops one.
  claim state.has_scores_after(old state)

  // No week is played unless the player was being asked to sail, and answers y.
  claim before Season.play_week {
    (old state).question is some(:sail(_)) and last ui.is_pressed(:char('y')) returned true
  }

  // Every week that's played is kept, so none is tried out on a copy of the season.
  claim (old state).season.is_over()
    or Season.play_week.calls.size == state.season.reports.size - (old state).season.reports.size

  ui.with_size((width, height) => {
    if width < columns or height < rows {
      ui.text("Enlarge to {columns} by {rows}, or press q.", style: strong)
    } else {
      ui.canvas((edit screen) => draw_centered(edit screen, state))
      if state.question is some(:sail(week)) {
        sail_dialog(edit state, week)
      } else {
        handle_page_keys(edit state)
      }
    }
  })

  handle_quit_key(edit state)
  if state.question is some(:quit) { quit_dialog(edit state) }
}

fn draw_centered(edit screen: Frame, state: App) {
  // No page looks into any sea, so none can peek at the real one by playing a copy of the season.
  claim Sea.stock never called and Sea.luck never called

  page = match state.page {
    :planner => planner_page.draw(state, is_roomy: screen.rows >= planner_page.roomy_rows)
    :haul(week) => haul_report.draw_page(week, state.season.reports[week], state.season.chart)
    :help => help_page.draw()
    :result => result_page.draw(state.season)
  }

  screen.put_frame((screen.columns - page.columns) / 2, (screen.rows - page.rows) / 2, page)
}
