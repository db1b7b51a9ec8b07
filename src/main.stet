// The command. It's the only module that reads or writes anything.
import cli
import io
import markup
import system
import ./animation { Seconds }
import ./calendar { Epoch, Start }
import ./cast
import ./film { Film }
import ./kepler { Magnitude }
import ./loops
import ./pace { Slowdown }
import ./picture
import ./planets
import ./scene { SceneError }
import ./staging { Choices, stage }
import ./stars
import ./wording

// Writes an animated SVG that shows why planets seem to go backward among the stars.
// A picture can have at most 200 reversals, and --list any number.
data Options {
  orbits: cli.File,         // a CSV file with the columns name, size, shape, tilt and period
  home: Text,               // the planet to look from
  watch: List<Text>,        // a neighbor to show, in place of all of them
  looping: Text?,           // a neighbor whose next loop after --from to show, in place of --days
  fit: Text?,               // home or a shown neighbor, whose orbit the overhead view zooms in on
  epoch: Epoch?,            // the date of day 0, as in 2027-01-01, to show dates
  from: Start = :day(0.0),  // the first day, or with --epoch its date
  days: Magnitude?,         // how many days to show (default: enough for a loop of each neighbor)
  seconds: Seconds?,        // how long the film plays (default: 18, and 3 more for each reversal)
  slow: Slowdown = 5,       // how many times slower it plays at a reversal
  seed: Int = 1,            // chooses the stars
  list: Bool,               // write the numbered reversals as text, in place of the picture
  out: cli.File?,           // the file to write (default: standard output)
} where looping is none or days is none, "--loop chooses the days, so it can't go with --days"

Options is cli.Cli {
  orbits as "ORBITS"
  home as "--home NAME"
  watch as "--watch NAME"
  looping as "--loop NAME"
  fit as "--fit NAME"
  epoch as "--epoch DATE"
  from as "--from DAY"
  out as "-o --out FILE"
}

data OutputIsInput {}

OutputIsInput is Shown {
  fn text(self) -> Text { "--out would overwrite the orbits" }
}

// Nothing that this calls can read a clock, a file or the system's random numbers. So the same
// orbits and options always give the same output.
fn render(orbits: Str, options: Options) -> Text uses markup.any_html {
  table = planets.parse(orbits)
  choices = Choices {
    home: options.home,
    watched: options.watch,
    first_day: options.from.on(options.epoch),
    days: options.days,
    looping: options.looping,
  }

  scene = stage(table, choices)
  fitted = options.fit.map(name => cast.body_to_fit(scene, table, name))
  if options.epoch is some(epoch) { calendar.check(epoch, scene) }
  film = Film(scene, options.slow)
  chosen = loops.chosen(film)
  if options.list {
    return wording.listing(film.scene, film.reversals, chosen, options.epoch)
  }

  picture.draw(film, stars.scatter(options.seed), options.seconds, options.epoch, chosen, fitted)
}

fn make(options: Options) -> Text {
  orbits = options.orbits.path()
  if options.out is some(out) and io.is_same_file(orbits, out.path()) { fail OutputIsInput {} }
  render(io.read_text(orbits), options)
}

// When there are too many days, what to do about it depends on which option chose them.
fn explain(problem: SceneError, options: Options) -> Text {
  if problem is not :too_fast(_) { return "{problem}" }
  if options.looping is none { "{problem}. Try fewer --days" } else { "--loop: {problem}" }
}

fn report(exit_code: u8, message: Str) -> u8 {
  io.report(exit_code, "backward: {system.unquoted_line(message)}")
}

fn main() -> u8 {
  // A refusal prints nothing on standard output, and leaves --out alone.
  claim before io.save_or_print(_, _) { make returned _ }

  options = cli.read<Options>("backward") catch e { return cli.report(e) }
  output = make(options) catch e {
    return match e {
      SceneError(problem) => report(2, explain(problem, options))
      else => report(2, "{e}")
    }
  }

  io.save_or_print(options.out?.path(), add => add(output)) catch e { return report(3, "{e}") }
  0
}
