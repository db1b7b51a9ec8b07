// The command. It's the only module that reads or writes anything.
import cli
import io
import system
import ./film { Film }
import ./kepler { Magnitude }
import ./planets
import ./scene { Choices, Scene }
import ./wording

type Day = F64 where -1e30 <= it <= 1e30, "must be from -1e30 to 1e30"

// Shows why planets seem to go backward among the stars.
data Options {
  orbits: cli.File,   // a CSV file with the columns name, size, shape, tilt and period
  home: Text,         // the planet to look from
  watch: List<Text>,  // a neighbor to show, in place of all of them
  from: Day = 0.0,    // the first day
  days: Magnitude?,   // how many days to show (default: enough for a loop of each neighbor)
}

Options is cli.Cli {
  orbits as "ORBITS"
  home as "--home NAME"
  watch as "--watch NAME"
  from as "--from DAY"
}

fn make(options: Options) -> Text {
  table = planets.parse(io.read_text(options.orbits.path()))
  choices = Choices {
    home: options.home,
    watched: options.watch,
    first_day: options.from,
    days: options.days,
  }

  film = Film(Scene(table, choices), 5)
  wording.listing(film.scene, film.reversals)
}

fn report(exit_code: u8, message: Str) -> u8 {
  io.report(exit_code, "backward: {system.unquoted_line(message)}")
}

fn main() -> u8 {
  options = cli.read<Options>("backward") catch e { return cli.report(e) }
  output = make(options) catch e { return report(2, "{e}") }
  io.with_stdout(add => add(output)) catch e { return report(3, "{e}") }
  0
}
