// bycatch [--gales] [SEASON]
//
// Plays The Fish You Didn't Want on the terminal.
import cli
import io
import screen_io { ScreenIo }
import terminal
import extra/term_ui as ui
import ./app { App }
import ./gales { Weather }
import ./projections { project }
import ./seas { Sea }
import ./seasons { Season, SeasonNumber, random_season_number }
import ./view

// Nothing peeks. A sea is looked into only to project the season, or to play a week, and weeks are
// played only by sailing, which keeps every one.
claim never uses Sea.stock except [project, Season.play_week]
claim never uses Sea.luck except [project, Season.play_week]
claim never uses Season.play_week except [App.sail]

// A gale is looked up only to announce it, or in the weather that a projection has imagined.
claim never uses Weather.secret_gale except [project, Season.announced_gale]

// Plan a season for five boats that share their fishing allowances.
data Options {
  season: SeasonNumber?,  // play the season with this number, and not a random one
  gales: Bool,            // play a season with a gale in each week
}

Options is cli.Cli { season as "SEASON" }

// How long the program has to finish after a signal such as SIGTERM.
const time_to_stop = 5s

const keys_only = ui.Options { uses_mouse: false }

// Takes over the terminal, runs the view until it ends, and then puts the terminal back.
fn run_on_screen(edit app: App) -> ui.Ending {
  (ending, received) = terminal.full_screen(time_to_stop, screen => with ScreenIo = screen.io() {
    ui.run(edit app, keys_only, (edit draft, edit provider) => with ui.View = edit provider {
      view.show(edit draft)
    })
  })

  // If a signal stopped the program, it exits by that signal once main has returned.
  if received is some(signal) { Signals.exit_with_signal(signal) }
  ending
}

fn main() -> u8 {
  options = cli.read<Options>("bycatch") catch e { return cli.report(e) }
  var app = App.new(options.season else random_season_number(), options.gales)
  app.open_help()
  ending = run_on_screen(edit app) catch e {
    return io.report(1, "bycatch: can't use the terminal: {e}")
  }

  for score in app.scores {
    Console.print("{score.season_title}: the poorest boat earned {score.kroner.with_commas()} kr.")
  }

  match ending {
    :quit => 0
    :interrupted => 130  // as a shell reports Ctrl-C
  }
}
