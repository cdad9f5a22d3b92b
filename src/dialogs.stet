// The two questions that come before a step that can't be undone, and the keys that answer them.
import extra/term_ui as ui
import ./app { App }
import ./controls { handle_quit_key }
import ./fishery { Boat, Week }
import ./look
import ./seasons { Season }

// A dialog's usual width, and how much of that its border and padding take.
const dialog_width = 50
const dialog_margins = 4

pub fn sail_dialog(edit state: App, week: Week) {
  proved require state.question == :sail(week)

  // `view.show` claims this too. Its proof relies on this one, to avoid a search through sailing.
  claim state.season.continues((old state).season)

  // The dialog grows wider rather than taller, so that it doesn't cover the gale's name.
  warning = gale_warning(state.season, week)
  width = max(dialog_width, warning.char_count() + dialog_margins)
  ui.dialog("sail", "Sail week {week + 1}?", width: :fixed(width), () => {
    if not warning.is_empty() { ui.text(warning, style: look.stormy) }
    ui.text("That can't be undone.")
    if ui.is_pressed(:char('y'), help: "sail") { state.sail() }
    if ui.is_pressed(:char('n'), help: "keep planning") or ui.is_pressed(:escape) {
      state.drop_question()
    }

    handle_quit_key(edit state)  // A dialog hides the keys outside it.
    ui.key_help()
  })
}

// This is empty if the gale will hold no boat.
fn gale_warning(season: Season, week: Week) -> Text {
  var names = Boat.all.filter(boat => season.will_hold(week, boat)).map(boat => boat.title)
  last = names.pop() else return ""
  others = if names.is_empty() { "" } else { "{names.join(", ")} and " }
  "The gale will hold {others}{last}."
}

pub fn quit_dialog(edit state: App) {
  ui.dialog("quit", "Give up this season?", () => {
    ui.text("It won't be saved.")
    if ui.is_pressed(:char('y'), help: "quit") { ui.quit() }
    if ui.is_pressed(:char('n'), help: "keep playing") or ui.is_pressed(:escape) {
      state.drop_question()
    }

    ui.key_help()
  })
}
