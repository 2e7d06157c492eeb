// riverbed [TIDE]
//
// Plays Read the Riverbed on the terminal until the player quits.
import cli
import io
import screen_io { ScreenIo }
import terminal
import extra/term_ui as ui
import ./app { App }
import ./tides { TideNumber }
import ./view

// A tracking puzzle: type what happened on the mud, until your prints match the real ones.
data Options {
  tide: TideNumber = 1,  // the puzzle to start at
}

Options is cli.Cli { tide as "TIDE" }

// How long the program has to finish after a signal such as SIGTERM.
const time_to_stop = 5s

// Takes over the terminal, runs the view until it ends, and then puts the terminal back.
fn run_on_screen(edit app: App) -> ui.Ending {
  (ending, received) = terminal.full_screen(time_to_stop, screen => with ScreenIo = screen.io() {
    palette = ScreenIo.palette()
    ui.run(edit app, (edit draft, edit provider) => with ui.View = edit provider {
      view.show(edit draft, palette)
    })
  })

  // If a signal stopped the program, it exits by that signal once main has returned.
  if received is some(signal) { Signals.exit_with_signal(signal) }
  ending
}

fn main() -> u8 {
  options = cli.read<Options>("riverbed") catch e { return cli.report(e) }
  var app = App(options.tide)
  ending = run_on_screen(edit app) catch e {
    return io.report(1, "riverbed: can't use the terminal: {e}")
  }

  match ending {
    :quit => 0
    :interrupted => 130  // as a shell reports Ctrl-C
  }
}
