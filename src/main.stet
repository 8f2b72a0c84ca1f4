// glaze [FILE]
//
// Shows a glaze recipe and its formula on the terminal until the user quits. The shelf and the
// recipes are saved in FILE as they change.
import cli
import file_changes
import io
import screen_io { ScreenIo }
import terminal
import extra/term_ui as ui
import ./app { App }
import ./bench_file { BenchFile }
import ./view

// The file is only ever written whole, by `BenchFile.save`, and only after it's been read.
claim never uses files except [file_changes.snapshot, file_changes.Snapshot.replace_if_unchanged]
claim never uses file_changes.Snapshot.replace_if_unchanged except [BenchFile.save]

// Adjusts glaze recipes, and finds substitutes for materials that have run out. Your shelf and
// recipes are kept in FILE, or else in glaze.json.
data Options { file: cli.File? }

Options is cli.Cli { file as "FILE" }

// How long the program has to finish after a signal such as SIGTERM.
const time_to_stop = 5s

// A key that's held down makes many changes, which are saved together.
const save_interval = 250ms

type State { app: App, file: BenchFile }

fn State.needs_saving(self) -> Bool { not @file.holds(@app.bench) }

// Work goes on after a failure, with a warning on the screen, and the save is tried again.
fn autosave(path: Path, edit state: State) {
  if state.needs_saving() and ui.every("save", save_interval) {
    state.app.save_problem = none
    state.file.save(path, state.app.bench) catch e { state.app.save_problem = "{e}" }
  }
}

// Takes over the terminal, runs the view until it ends, and then puts the terminal back.
fn run_on_screen(path: Path, edit state: State) -> ui.Ending {
  (ending, received) = terminal.full_screen(time_to_stop, screen => with ScreenIo = screen.io() {
    ui.run(
      edit state,
      ui.Options { uses_alt: false },
      (edit draft, edit provider) => with ui.View = edit provider {
        view.show(edit draft.app)
        autosave(path, edit draft)
      },
    )
  })

  // If a signal stopped the program, it exits by that signal once main has returned.
  if received is some(signal) { Signals.exit_with_signal(signal) }
  ending
}

pub fn main() -> u8 {
  claim before BenchFile.save(_, _, _) { BenchFile.load returned _ }

  options = cli.read<Options>("glaze") catch e { return cli.report(e) }
  path: Path = options.file?.path() else "glaze.json"
  file = BenchFile.load(path) catch e { return io.report(1, "glaze: can't read the bench: {e}") }

  var state = State { app: App { bench: file.saved }, file }
  exit_code: u8 = match run_on_screen(path, edit state) {
    :quit => 0
    :interrupted => 130  // as a shell reports Ctrl-C
  } catch e {
    io.report(1, "glaze: can't use the terminal: {e}")
  }

  if state.needs_saving() {
    state.file.save(path, state.app.bench) catch e {
      Console.print(bench_file.encode(state.app.bench))
      return io.report(1, "glaze: can't save the bench, so it's printed above: {e}")
    }
  }

  exit_code
}
