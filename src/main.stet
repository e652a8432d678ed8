// Who Was Really Second
//
// A deduction game on an enormous knockout bracket.
import cli
import io
import screen_io { ScreenIo }
import terminal
import extra/term_ui as ui
import ./app { App }
import ./looks
import ./view

// Find the true runners-up of a huge knockout tournament. Press ? in the game for the rules.
data Options {
  draw: u32?,       // play the tournament that has this number, and not a random one
  witnesses: Bool,  // play with fewer rematches, and six witnesses to track down
}

Options is cli.Cli { draw as "DRAW" }

// A random draw has a number below this, which is short enough to pass to a friend.
const random_draws = 1_000_000

// How long the program has to finish after a signal such as SIGTERM.
const time_to_stop = 5s

// Only the name that the keys would act on is highlighted.
const theme = ui.Theme { inactive_selection: looks.plain }

// Takes over the terminal, runs the view until it ends, and then puts the terminal back.
fn run_on_screen(edit app: App) -> ui.Ending {
  (ending, received) = terminal.full_screen(time_to_stop, screen => with ScreenIo = screen.io() {
    ui.run(
      edit app,
      ui.Options { theme },
      (edit draft, edit provider) => with ui.View = edit provider { view.show(edit draft) },
    )
  })

  // If a signal stopped the program, it exits by that signal once main has returned.
  if received is some(signal) { Signals.exit_with_signal(signal) }
  ending
}

fn main() -> u8 {
  options = cli.read<Options>("really-second") catch e { return cli.report(e) }
  var app =
    App.new(options.draw else u32(Random.below(random_draws)), has_witnesses: options.witnesses)
  app.dialog = :help
  ending = run_on_screen(edit app) catch e {
    return io.report(1, "really-second: can't use the terminal: {e}")
  }

  match ending {
    :quit => 0
    :interrupted => 130  // as a shell reports Ctrl-C
  }
}
