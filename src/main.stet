// fleet-fuel FOLDER [--log CAR --on ROUTE | --cleaned ROUTE]
//
// Reads the study in FOLDER, and prints the report, one trip's log or one route's cleaned trace.
// Only this module uses ports.
import cli
import io
import system
import ./bad_input { BadInput }
import ./logbook
import ./report
import ./study

// Drives candidate cars along your routes, and ranks them by yearly fuel cost.
data Options {
  folder: cli.File,  // the folder with study.json and the CSV files that it names
  log: Text?,        // print this car's trip as CSV, second by second, in place of the report
  on: Text?,         // the route for --log
  cleaned: Text?,    // print the trace made from this route's recording, in place of the report
}
  where (log is none) == (on is none), "--log and --on go together",
    log is none or cleaned is none, "--log and --cleaned can't go together"

Options is cli.Cli {
  folder as "FOLDER", log as "--log CAR", on as "--on ROUTE", cleaned as "--cleaned ROUTE"
}

fn read_file(folder: Path, name: Str) -> Text {
  path = folder.resolve_inside(name) catch e {
    fail BadInput { message: "it must be inside the study's folder, but {e}" }
  }

  io.read_text(path) catch e { fail BadInput { message: "{e.reason}" } }
}

fn load_study(folder: Path) -> study.Study {
  // Otherwise a mistake in the folder's name would be blamed on study.json.
  _ = io.Folder.open_to_read(folder) catch e { fail BadInput { message: "{e}" } }
  study.load(name => read_file(folder, name))
}

fn run(options: Options) {
  plan = load_study(options.folder.path())
  if options.log is some(car_name) and options.on is some(route_name) {
    return print_log(logbook.record(plan, car_name, route_name))
  }

  if options.cleaned is some(route_name) {
    cleaned = logbook.find_cleaned(plan, route_name)
    return io.with_stdout(add => logbook.write_cleaned(cleaned, add))
  }

  text = report.for_study(plan)
  io.with_stdout(add => add(text))
}

fn print_log(book: logbook.Logbook) {
  io.with_stdout(add => book.write(add))
  if book.trip.shortfall is some(shortfall) {
    io.print_error("fleet-fuel: this car can't keep up: {report.describe(shortfall)}")
  }
}

fn complain(exit_code: u8, message: Str) -> u8 {
  io.report(exit_code, "fleet-fuel: {system.unquoted_line(message)}")
}

fn main() -> u8 {
  options = cli.read<Options>("fleet-fuel") catch e { return cli.report(e) }
  run(options) catch e {
    return match e {
      BadInput(bad) => complain(2, bad.message)
      io.Error(lost) => complain(3, "the output is incomplete: {lost}")
    }
  }

  0
}
