// These tests run the command with --fit.
import server/scenarios { CommandResult, read_file, run_command, write_file }
import ./main { expect_refused, refusal, with_tool }
import ./player { attribute, parts, view, words }

fn film_from_earth(options: Str) -> Text {
  expect run_command("solar.csv --home Earth {options} -o film.svg") == CommandResult {}
  read_file("film.svg") else panic("it was written")
}

// Home's orbit is 0.
fn orbit(svg: Str, index: Size) -> Text { attribute(parts(svg, `<path class="orbit"`)[index], "d") }

test "--fit Mars has the scale of --watch Mars, and changes only the overhead view" with scenarios {
  set_time_limit(120s)
  with_tool(() => {
    options = "--epoch 2027-01-01 --from -30 --days 200 --seconds 40 --slow 3 --seed 4"
    (all, fitted) = (film_from_earth(options), film_from_earth("{options} --fit mars"))
    alone = film_from_earth("{options} --watch Mars")
    expect orbit(fitted, 0) == orbit(alone, 0) and orbit(fitted, 3) == orbit(alone, 1)
    expect orbit(fitted, 0) != orbit(all, 0)
    expect fitted.replace(view(fitted, "overhead"), view(all, "overhead")) == all
  })
}

test "--fit changes nothing if the orbits that it leaves out are smaller" with scenarios {
  with_tool(() => {
    options = "--watch Mercury --watch Venus --watch Mars --epoch 2027-01-01 --days 200"
    expect film_from_earth("{options} --fit Mars") == film_from_earth(options)
  })
}

test "--fit with home's name makes room for Mercury, though Jupiter is watched" with scenarios {
  with_tool(() => {
    options = "--loop Mercury --from 100"
    fitted = film_from_earth("{options} --watch Jupiter --fit earth")
    expect orbit(fitted, 0) == orbit(film_from_earth(options), 0)
    names = parts(view(fitted, "overhead"), `<g class="named"`).map(name => "{words(name)}")
    expect names == ["Earth", "Mercury"]
  })
}

test "--fit doesn't change the list" with scenarios {
  (options, fit, listed) = each(
    (
      "--watch Mercury --watch Venus --watch Mars --days 200",
      "Mars",
      """
        1. 10 Jan 2027 (day 9.53): Mars stops and turns backward
        2. 9 Feb 2027 (day 39.73): Mercury stops and turns backward
        3. 3 Mar 2027 (day 61.53): Mercury stops and turns forward
        4. 1 Apr 2027 (day 90.51): Mars stops and turns forward
        5. 10 Jun 2027 (day 160.76): Mercury stops and turns backward
        6. 4 Jul 2027 (day 184.83): Mercury stops and turns forward

        """,
    ),
    (
      "--loop Venus",
      "VENUS",
      """
        1. 10 May 2028 (day 495.99): Venus stops and turns backward
        1 Jun 2028 (day 517.41): Venus passes Earth
        2. 22 Jun 2028 (day 538.95): Venus stops and turns forward
        Venus goes backward for 42.96 days, across 16.5 degrees

        """,
    ),
  )

  with_tool(() => {
    command = "solar.csv --home Earth --epoch 2027-01-01 --list {options}"
    expect run_command(command) == CommandResult { stdout: listed }
    expect run_command("{command} --fit {fit}") == CommandResult { stdout: listed }
  })
}

test "--fit is refused for a planet that's unknown or not shown, and --help has it" with scenarios {
  with_tool(() => {
    for options in ["--fit Pluto", "--loop Mars --fit Saturn", "--watch Venus --fit Mars"] {
      expect_refused(options, "--fit")
    }

    command = "solar.csv --home Earth --watch Mars --fit"
    expect run_command("{command} Pluto") == refusal("--fit: no planet is called Pluto")
    expect run_command("{command} saturn")
      == refusal("--fit: Saturn isn't in this film. Add it with --watch")
    expect run_command("--help").stdout.contains("--fit NAME")
  })
}
