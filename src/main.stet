// comets
//
// A String of Comets, a game for the terminal.
import cli
import io
import screen_io { ScreenIo }
import settings
import terminal
import extra/term_ui as ui
import ./app { App }
import ./logbook_file { Damage, LogbookFile }
import ./view

// Skim planets to break your comet into pieces, then thread the string through distant rings.
data Options {
  // where to keep your best plans (default: ~/.local/share/comets/logbook.json)
  logbook: cli.File?,
}

Options is cli.Cli { logbook as "--logbook PATH" }

// How long the program has to finish after a signal such as SIGTERM.
const time_to_stop = 5s

// Takes over the terminal, runs the view until it ends, and then puts the terminal back.
fn run_on_screen(edit app: App) -> ui.Ending {
  options = ui.Options { uses_mouse: false }
  (ending, received) = terminal.full_screen(time_to_stop, screen => with ScreenIo = screen.io() {
    ui.run(edit app, options, (edit draft, edit provider) => with ui.View = edit provider {
      view.show(edit draft)
    })
  })

  // If a signal stopped the program, it exits by that signal once main has returned.
  if received is some(signal) { Signals.exit_with_signal(signal) }
  ending
}

fn find_logbook(options: Options) -> LogbookFile {
  if options.logbook is some(named) { return LogbookFile { path: named.path() } }

  folder = settings.path("XDG_DATA_HOME/comets")
    else settings.path("HOME/.local/share/comets")
    else fail settings.invalid("HOME", "it isn't set")
  LogbookFile { path: "{folder}/logbook.json", own_folder: folder }
}

pub fn main() -> u8 {
  options = cli.read<Options>("comets") catch e { return cli.report(e) }
  file = find_logbook(options) catch e {
    return io.report(1, "comets: name a logbook with --logbook, as there's no default: {e}")
  }

  var app = App.open(file) catch e {
    return io.report(1, match e {
      Damage(damage) => "comets: can't use the logbook {file.path.display()}: {damage.message}"
      io.Error(failure) => "comets: can't use the logbook {file.path.display()}: {failure.reason}"
    })
  }

  ending = run_on_screen(edit app) catch e {
    return io.report(1, "comets: can't use the terminal: {e}")
  }

  match ending {
    :quit => 0
    :interrupted => 130  // as a shell reports Ctrl-C
  }
}
