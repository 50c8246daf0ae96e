// generators UNITS FORECAST [--notices FILE]... [--until HOUR]
//
// Reads the files, finds a plan and prints its sheet. No other module uses a port.
import cli
import io
import system
import ./excerpts { Excerpt }
import ./input/forecast_file { Forecast, read_forecast }
import ./input/notice_file { read_notices }
import ./input/rows { Invalid }
import ./input/unit_file { read_fleet }
import ./notices { Notice, Notices }
import ./outlooks
import ./search
import ./plans { Station }
import ./sheet

// Decides which generating units run each hour, and prints the sheet for the next shift.
data Options {
  units: cli.File,          // a CSV file with a row for each unit
  forecast: cli.File,       // a CSV file with a row for each hour
  notices: List<cli.File>,  // a CSV file with a row for each outage, derate or must-run notice
  // the last hour to show, as in 23:00 or 6:00+1; the whole forecast is still planned
  until: Text?,
  effort: Effort = 10,  // how long to search, roughly in seconds for each aim that's hard to settle
}

type Effort = Int where 1 <= it <= 1_000_000

// About a second's work, on the machine where it was measured.
const work_per_effort = 1_000_000_000

Options is cli.Cli {
  units as "UNITS", forecast as "FORECAST", notices as "--notices FILE", until as "--until HOUR"
}

table Outcome | exit_code: u8 {
  covered     | 0
  not_covered | 1
  bad_input   | 2
  lost_output | 3
}

data Failure { outcome: Outcome, message: Text }

fn load<T: Owned>(file: cli.File, parse: fn(Str) -> T fails Invalid) -> T {
  text = io.read_text(file.path()) catch e {
    fail Failure { outcome: :bad_input, message: "{e.unquoted()}" }
  }

  parse(text) catch e {
    fail Failure { outcome: :bad_input, message: "{file.text()}: {e.message}" }
  }
}

// Refuses the first file that's missing or bad, and then any notices that a unit can't keep.
fn add_notices(edit station: Station, files: [cli.File], forecast: Forecast) {
  var list = List<Notice>()
  for file in files {
    list += load(file, text => read_notices(text, station.fleet, forecast))
  }

  station.notices = Notices.of(list)

  impasse = outlooks.first_impasse(station) else return
  (name, label) = (station.fleet[impasse.unit].name, forecast.label_text(impasse.hour))
  problem = "{name} can't keep its notices: whatever it does, it breaks one by hour {label}"
  file_names = files.map(file => copy file.text()).join(", ")
  fail Failure { outcome: :bad_input, message: "{file_names}: {problem}" }
}

// How many of the forecast's hours the sheet shows.
fn hours_shown(forecast: Forecast, until: Text?) -> Size {
  text = until else return forecast.demand.size
  last = forecast.find_hour(text, "--until") catch e {
    fail Failure { outcome: :bad_input, message: e.message }
  }

  last + 1
}

fn run(options: Options) -> Outcome {
  fleet = load(options.units, read_fleet)
  forecast = load(options.forecast, read_forecast)
  end = hours_shown(forecast, options.until)
  var station = Station { fleet, demand: forecast.demand }
  if not station.can_be_priced() {
    fail Failure { outcome: :bad_input, message: "the costs are too large to add up" }
  }

  has_notices = not options.notices.is_empty()
  if has_notices { add_notices(edit station, options.notices, forecast) }

  work = options.effort * work_per_effort
  excerpt = Excerpt.of(search.best_plan(station, work), end, work)
  text = sheet.render(excerpt, forecast.label_texts(), lists_notices: has_notices)
  io.write_stdout(text) catch e {
    fail Failure { outcome: :lost_output, message: "the sheet is incomplete: {e.text()}" }
  }

  if excerpt.amount(:shortfall) == 0 { :covered } else { :not_covered }
}

fn main() -> u8 {
  options = cli.read<Options>("generators") catch e { return cli.report(e) }
  outcome = run(options) catch e {
    return io.report(e.outcome.exit_code, "generators: {system.unquoted_line(e.message)}")
  }

  outcome.exit_code
}
