// campus-map FILE [--out FOLDER]
//
// Runs the editor on the terminal until the user quits.
import cli
import io
import json
import screen_io { ScreenIo }
import sockets
import system
import tasks
import terminal
import unix
import extra/term_ui as ui
import ./campus
import ./exports { Destination }
import ./session { Session }
import ./storage

// Nothing else touches a file, so these functions' claims cover all that is written.
claim never uses files except [
  storage.open,
  storage.CampusFile.save,
  storage.CampusFile.holds,
  storage.RescueFile.save,
  exports.export_all,
]

// Draws a campus, and labels its maps. Changes are saved in FILE as they're made.
data Options {
  file: cli.File,
  out: cli.File?,  // put the maps, and any rescue file, here and not in ./maps
}

Options is cli.Cli { file as "FILE", out as "--out FOLDER" }

fn Options.destination(self) -> Destination {
  folder: Path = if @out is some(named) { named.path() } else { "maps" }
  path = @file.setting().path_text()
  file_name = path.cut_last('/').1 else path
  Destination { folder, prefix: file_name.trim_suffix(".json") }
}

// Takes over the terminal, runs the session until it ends, and then puts the terminal back. A
// signal isn't noticed during a layout, so it has to wait for that and the last save, however long
// they take.
fn run_on_screen(edit work: Session) -> ui.Ending {
  ((ending, interrupt), received) = terminal.full_screen(forever, screen => until_interrupt(() => {
    with ScreenIo = screen.io() { edit_and_save(edit work) }
  }))

  // If a signal stopped the program, it exits by that signal once main has returned.
  if (received else interrupt) is some(signal) { Signals.exit_with_signal(signal) }
  ending
}

// Cancels `run` at a SIGINT. If `full_screen` got those, a second one would kill the program.
fn until_interrupt(run: fn() -> ui.Ending) -> (ui.Ending, unix.SignalKind?) {
  sockets.ignore_signals([:int], () => {
    sockets.receive_signals([:int], interrupts => tasks.race(run, () => interrupts.next()))
  })
}

fn edit_and_save(edit work: Session) -> ui.Ending {
  ending = ui.run(
    edit work,
    ui.Options { uses_alt: false },
    (edit draft, edit provider) => with ui.View = edit provider { draft.show() },
  )

  tasks.uncanceled(forever, () => work.finish())
  ending
}

fn report(message: Str) -> u8 { io.report(1, "campus-map: {system.unquoted_line(message)}") }

fn main() -> u8 {
  options = cli.read<Options>("campus-map") catch e { return cli.report(e) }
  var work = Session.open(options.file.path(), options.destination()) catch failure {
    return report(match failure {
      io.Error(error) => "can't read the campus: {error}"
      json.Error(error) => "that file isn't a campus: {error}"
      campus.Problem(problem) => "that campus isn't valid: {problem.message()}"
    })
  }

  exit_code: u8 = match run_on_screen(edit work) {
    :quit => 0
    :interrupted => 130  // as a shell reports Ctrl-C
  } catch e {
    report("can't use the terminal: {e}")
  }

  if work.save_problem is some(problem) {
    Console.print(json.encode(work.state.campus.value))
    why = if problem.rescue is :kept(_, _) { problem.message() } else { problem.reason }
    return report("can't save the campus, so it's printed above: {why}")
  }

  exit_code
}
