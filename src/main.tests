// These tests run the real main on a simulated machine.
import server/scenarios { CommandResult, read_file, run_command, write_file }
import ./player { attribute, parts, stars_in, view, without_stars, words }
import ./samples { comet, from_earth, invented, solar_system, twins }

const open_orbit = "name,size,shape,tilt,period\nA,1,0,0,1\nB,1,1.2,0,1\n"

fn with_tool(commands: fn()) {
  files = [("solar.csv", solar_system), ("open.csv", open_orbit)]
  scenarios.run(main, autostart: false, files: files.map(x => (x.0, x.1.bytes)), commands)
}

fn refusal(message: Str) -> CommandResult {
  CommandResult { exit_code: 2, stderr: "backward: {message}\n" }
}

// Almanacs give 13 December, 10 January, 1 April and 13 April.
const early_2027 = """
  1. Day -18.94: Jupiter stops and turns backward
  2. Day 9.53: Mars stops and turns backward
  3. Day 90.51: Mars stops and turns forward
  4. Day 102.13: Jupiter stops and turns forward

  """

test "the reversals are listed in order" with scenarios {
  with_tool(() => {
    expect run_command(
      "solar.csv --home Earth --watch Mars --watch Jupiter --from -30 --days 200 --list"
    ) == CommandResult { stdout: early_2027 }
    expect run_command("solar.csv --home Earth --watch Venus --days 10 --list")
      == CommandResult { stdout: "Seen from Earth, no neighbor reverses in these days\n" }
  })
}

test "neighbors that turn together are listed in the file's order, and get a picture"
    with scenarios {
  listed = """
    1. Day 99.08: Ann stops and turns backward
    2. Day 99.08: Bob stops and turns backward
    3. Day 183.58: Ann stops and turns forward
    4. Day 183.58: Bob stops and turns forward

    """

  with_tool(() => {
    write_file("twins.csv", twins)
    command = "twins.csv --home Home --days 300"
    expect run_command("{command} --list") == CommandResult { stdout: listed }
    expect run_command("{command} -o film.svg") == CommandResult {}
  })
}

test "a turn just before day 0 isn't said to be on day -0" with scenarios {
  orbits = "name,size,shape,tilt,period,start\nA,1,0,0,365,0\nB,1.5,0,0,687,17.08\n"
  with_tool(() => {
    write_file("near.csv", orbits)
    expect run_command("near.csv --home A --from -100 --list").stdout.lines()[0]
      == "1. Day 0.0: B stops and turns backward"
  })
}

test "a mistake is explained, and exits with 2" with scenarios {
  with_tool(() => {
    expect run_command("x --home A") == refusal("\"x\": no such file or folder")
    expect run_command("solar.csv --home Vulcan") == refusal("no planet is called Vulcan")
    expect run_command("open.csv --home A")
      == refusal("shape: must be at least 0 and less than 1, on line 3")
    expect run_command("solar.csv --home Earth --days 1e9")
      == refusal("Earth moves too fast to follow for so many days. Try fewer --days")
    for options in ["--days 0", "--days NaN", "--from inf", "--slow 1", "--seconds 0"] {
      expect run_command("solar.csv --home Earth {options}").exit_code == 2
    }
  })
}

test "a name that's repeated far down a catalog is refused" with scenarios {
  rows = List.filled_by(40, i => "A{i + 1},3,0.1,5,1898,0,0,{(i + 1) * 137 % 360},\n")
  with_tool(() => {
    write_file("repeated.csv", "{solar_system}{rows.join("")}a7,3,0.1,5,1898,0,0,0,\n")
    expect run_command("repeated.csv --home Earth --loop Mars --list")
      == refusal("two planets are called a7")
  })
}

test "the picture is printed or saved, and a refusal leaves files alone" with scenarios {
  with_tool(() => {
    command = "solar.csv --home Earth --watch Mars --days 200"
    printed = run_command(command).stdout
    expect printed.starts_with("<svg") and printed.ends_with("</svg>\n")
    expect run_command("{command} -o a.svg") == CommandResult {}
    expect run_command("solar.csv --home Vulcan -o a.svg").exit_code == 2
    expect read_file("a.svg") == printed
    expect run_command("{command} -o solar.csv") == refusal("--out would overwrite the orbits")
    expect read_file("solar.csv") == solar_system
    expect run_command("{command} -o missing/a.svg").exit_code == 3
  })
}

fn too_many(count: Int) -> CommandResult {
  advice = "Try --watch to show fewer neighbors, or fewer --days"
  refusal("the picture would have {count} reversals, and the limit is 200. {advice}")
}

test "a picture of over 200 reversals is refused and not written, but they can be listed"
    with scenarios {
  set_time_limit(120s)
  orbits = "name,size,shape,tilt,period,start\nHome,1,0,0,360,0\nQuick,0.4,0,7,90,180\n"
  listed = List.filled_by(201, i => {
    (day, way) = if i % 2 == 0 { (48, "backward") } else { (72, "forward") }
    "{i + 1}. Day {day + i / 2 * 120}: Quick stops and turns {way}\n"
  })

  with_tool(() => {
    write_file("pair.csv", orbits)
    write_file("kept.svg", "an earlier film")
    command = "pair.csv --home Home --days 12060"
    for out in ["", "-o kept.svg", "-o new.svg"] {
      expect run_command("{command} {out}") == too_many(201)
    }

    expect read_file("kept.svg") == "an earlier film" and read_file("new.svg") is none
    expect run_command("{command} --list") == CommandResult { stdout: listed.join("") }
  })
}

test "the limit holds without --days too, and --help gives it" with scenarios {
  set_time_limit(120s)
  with_tool(() => {
    expect run_command("solar.csv --home Saturn") == too_many(428)
    expect run_command("--help").stdout.contains("at most 200 reversals")
  })
}

test "each option reaches the picture, and the defaults are those of --help" with scenarios {
  scene = from_earth(["Mars"], -20.0, 200.0)
  with_tool(() => {
    command = "solar.csv --home Earth --watch Mars --from -20 --days 200"
    chosen = run_command("{command} --slow 9 --seconds 40 --seed 3").stdout
    expect chosen == picture.draw(Film(scene, 9), stars.scatter(3), 40)
    expect attribute(chosen, "dur") == "43s"

    // That's 18 seconds, and 3 for each of the two reversals.
    expect run_command(command).stdout == picture.draw(Film(scene, 5), stars.scatter(1), 24)
  })
}

test "a picture repeats exactly, and the seed changes only its stars" with scenarios {
  with_tool(() => {
    command = "solar.csv --home Earth --watch Mars --days 200"
    (first, reseeded) = (run_command(command).stdout, run_command("{command} --seed 2").stdout)
    expect run_command("{command} --seed 1").stdout == first
    expect reseeded != first
    expect without_stars(reseeded) == without_stars(first)
  })
}

test "Neptune's close-up has stars, and the seed changes only those" with scenarios {
  with_tool(() => {
    write_file(
      "neptune.csv",
      "{solar_system}Neptune,30.0699,0.0086,1.770,60190.03,131.78,44.96,3.86,",
    )
    command = "neptune.csv --home Earth --loop Neptune --from 1096"
    (first, reseeded) = (run_command(command).stdout, run_command("{command} --seed 2").stdout)
    stars = [first, reseeded].map(svg => stars_in(view(svg, "close-ups")))
    expect stars[0].size >= 40 and stars[1].size >= 40
    expect not stars[0].any(star => stars[1].has(star))
    expect run_command(command).stdout == first and without_stars(reseeded) == without_stars(first)
  })
}

test "a tall, narrow loop's close-up says how much its heights are squashed" with scenarios {
  with_tool(() => {
    write_file("invented.csv", invented)
    svg = run_command("invented.csv --home Ember --loop Stray --from 3500").stdout
    expect parts(view(svg, "close-ups"), "heights × ")[0].cut('<').0 == "0.018"
  })
}

test "with --epoch, turns have dates, and --from may be one" with scenarios {
  listed = """
    1. 3 Oct 2026 (day -89.67): Venus stops and turns backward
    2. 14 Nov 2026 (day -47.98): Venus stops and turns forward
    3. 10 Jan 2027 (day 9.53): Mars stops and turns backward

    """

  with_tool(() => {
    command = "solar.csv --home Earth --watch Venus --watch Mars --epoch 2027-01-01 --days 200"
    for from in ["2026-09-01", "-122"] {
      expect run_command("{command} --from {from} --list") == CommandResult { stdout: listed }
    }

    svg = run_command("{command} --from 2026-09-01").stdout
    for line in listed.lines() { expect svg.contains(">{line[3..]}<") }
  })
}

test "a turn's date is that of its instant, however its day is rounded" with scenarios {
  orbits = "name,size,shape,tilt,period,start\nA,1,0,0,365,0\nB,1.5,0,0,687,17.08\n"
  with_tool(() => {
    write_file("near.csv", orbits)
    expect run_command("near.csv --home A --from -100 --epoch 2027-01-01 --list").stdout.lines()[0]
      == "1. 31 Dec 2026 (day 0.0): B stops and turns backward"
  })
}

const venus_century: Str = embed "golden/venus-century.txt"

test "in a century's list, a turn that's minutes before midnight has its own date" with scenarios {
  with_tool(() => {
    ran = run_command("solar.csv --home Earth --watch Venus --epoch 2027-01-01 --days 36525 --list")
    expect ran.stdout.lines()[24] == "25. 15 Jul 2047 (day 7501): Venus stops and turns backward"
    expect ran == CommandResult { stdout: venus_century }
  })
}

test "over a million days, the list and the captions have each turn's own date" with scenarios {
  orbits = "name,size,shape,tilt,period,start\nHome,1,0,0,100000,0\nFar,2.083,0,0,300000,60.0\n"
  listed = """
    1. 1 Nov 1241 (day -286775): Far stops and turns backward
    2. 26 Apr 1306 (day -263225): Far stops and turns forward
    3. 9 Jul 1652 (day -136775): Far stops and turns backward
    4. 1 Jan 1717 (day -113225): Far stops and turns forward
    5. 17 Mar 2063 (day 13225): Far stops and turns backward
    6. 9 Sep 2127 (day 36775): Far stops and turns forward
    7. 22 Nov 2473 (day 163225): Far stops and turns backward
    8. 17 May 2538 (day 186775): Far stops and turns forward
    9. 30 Jul 2884 (day 313225): Far stops and turns backward
    10. 22 Jan 2949 (day 336775): Far stops and turns forward
    11. 7 Apr 3295 (day 463225): Far stops and turns backward
    12. 30 Sep 3359 (day 486775): Far stops and turns forward
    13. 14 Dec 3705 (day 613225): Far stops and turns backward
    14. 7 Jun 3770 (day 636775): Far stops and turns forward

    """

  with_tool(() => {
    write_file("far.csv", orbits)
    command = "far.csv --home Home --epoch 2027-01-01 --from -300000 --days 1000000"
    expect run_command("{command} --list") == CommandResult { stdout: listed }
    captions = parts(run_command(command).stdout, `<g class="caption"`)
    expect captions.map(it => "{words(it)}. {words(parts(it, "</text>")[0])}\n").join("") == listed
  })
}

test "in a long loop, a pass that's minutes before midnight has its own date" with scenarios {
  // Home gains 0.00024 degrees a day, so it passes on day 199,999.997.
  orbits = "name,size,shape,tilt,period,start\nHome,1,0,0,1e6,0\nFar,2.083,0,0,3e6,47.99999928\n"
  with_tool(() => {
    write_file("far.csv", orbits)
    command = "far.csv --home Home --epoch 2027-01-01 --loop Far"
    expect run_command("{command} --list").stdout.lines()[1]
      == "31 Jul 2574 (day 200000): Home passes Far"
    expect run_command(command).stdout.contains(">31 Jul 2574 (day 200000): <")
  })
}

// The options have to be refused by this one's name, with nothing written.
fn expect_refused(options: Str, option: Str) {
  for output in ["--list", "-o new.svg"] {
    ran = run_command("solar.csv --home Earth {options} {output}")
    expect ran.exit_code == 2 and ran.stdout == "" and ran.stderr.contains(option)
    expect read_file("new.svg") is none
  }
}

test "a malformed or impossible date is refused, as is one in --from without --epoch"
    with scenarios {
  with_tool(() => {
    for date in ["2027-02-29", "2027-13-01", "2027-1-1", "0000-12-31", "10000-01-01", "today"] {
      expect_refused("--epoch {date} --from 400", "--epoch")
      expect_refused("--epoch 2027-01-01 --from {date}", "--from")
    }

    expect_refused("--from 2027-01-01", "--from")
    expect_refused("--from 1e31", "--from")
  })
}

test "with --epoch, the days have to be in the years 1 to 9999" with scenarios {
  with_tool(() => {
    for options in [
      "0001-01-01 --from -0.01",
      "9999-12-01 --days 31",
      "9999-01-01",
      "2027-01-01 --from 1e30",
    ] {
      expect_refused("--epoch {options}", "--epoch")
    }

    for options in ["0001-01-01 --days 30", "9999-12-01 --days 30.99"] {
      expect run_command("solar.csv --home Earth --epoch {options}").exit_code == 0
    }
  })
}

test "--epoch changes the dates, and moves nothing in any view" with scenarios {
  with_tool(() => {
    command = "solar.csv --home Earth --watch Mars --watch Mercury --from -20 --days 200"
    plain = run_command(command).stdout
    dated = run_command("{command} --epoch 2027-01-01").stdout
    for id in ["overhead", "sky-map", "close-ups"] { expect view(dated, id) == view(plain, id) }
    expect words(view(plain, "running-date")) == "Day -20"
    expect words(view(dated, "running-date")) == "12 Dec 2026"
    expect view(dated, "timeline").contains(">Feb 2027<")
  })
}

test "--loop lists the next whole loop, with the turns of watched neighbors" with scenarios {
  (options, listed) = each(
    (
      "Mars",
      """
        1. 10 Jan 2027 (day 9.53): Mars stops and turns backward
        19 Feb 2027 (day 49.62): Earth passes Mars
        2. 1 Apr 2027 (day 90.51): Mars stops and turns forward
        Mars goes backward for 80.98 days, across 19.5 degrees

        """,
    ),
    (
      "Venus --watch Mercury --from 2028-02-29",
      """
        1. 10 May 2028 (day 495.99): Venus stops and turns backward
        2. 21 May 2028 (day 506.36): Mercury stops and turns backward
        1 Jun 2028 (day 517.41): Venus passes Earth
        3. 14 Jun 2028 (day 530.26): Mercury stops and turns forward
        4. 22 Jun 2028 (day 538.95): Venus stops and turns forward
        Venus goes backward for 42.96 days, across 16.5 degrees

        """,
    ),
    (
      "Saturn --from 2024-09-01",
      """
        1. 13 Jul 2025 (day -536.88): Saturn stops and turns backward
        21 Sep 2025 (day -466.71): Earth passes Saturn
        2. 28 Nov 2025 (day -398.79): Saturn stops and turns forward
        Saturn goes backward for 138.09 days, across 6.8 degrees

        """,
    ),
  )

  with_tool(() => {
    expect run_command("solar.csv --home Earth --epoch 2027-01-01 --list --loop {options}")
      == CommandResult { stdout: listed }
  })
}

test "a comet's loop is listed, and a neighbor that has none is refused" with scenarios {
  listed = """
    1. Day 167.31: Comet stops and turns backward
    Day 184.31: Comet passes Home
    Day 225.87: Home passes Comet
    2. Day 254.59: Comet stops and turns forward
    Comet goes backward for 87.27 days, across 156.0 degrees

    """

  with_tool(() => {
    write_file("comet.csv", comet)
    command = "comet.csv --home Home --list --loop"
    expect run_command("{command} Comet") == CommandResult { stdout: listed }
    expect run_command("{command} Trojan") == refusal(
      "--loop: from Home, Trojan makes no whole loop within eight orbits of the faster one"
    )
  })
}

test "a list has even a very long name whole" with scenarios {
  name = "Comet 45P/Honda-Mrkos-Pajdusakova of 1948"
  listed = """
    1. Day 138.58: {name} stops and turns backward
    Day 196.28: Earth passes {name}
    2. Day 258.95: {name} stops and turns forward
    {name} goes backward for 120.38 days, across 17.4 degrees

    """

  with_tool(() => {
    write_file("long.csv", "{solar_system}{name},3.463,0.641,7.04,2354,50.1,62.9,340,")
    expect run_command("long.csv --home Earth --loop '{name}' --list")
      == CommandResult { stdout: listed }
  })
}

test "--loop is refused with --days, for home or an unknown planet, and outside the years"
    with scenarios {
  with_tool(() => {
    for options in ["Mars --days 100", "earth", "Vulcan"] {
      expect_refused("--loop {options}", "--loop")
    }

    // The loop is in the year 1, but its film begins before that.
    expect_refused("--loop Mars --epoch 0001-01-01", "--epoch")
  })
}

test "a watched neighbor can make a loop's picture too busy, or be too fast for it" with scenarios {
  with_tool(() => {
    write_file("more.csv", "{solar_system}Quick,0.1,0,0,2,0,0,0,\nBlur,0.1,0,0,0.001,0,0,0,")
    command = "more.csv --home Earth --loop Mars --watch"
    expect run_command("{command} Quick --list").stdout.contains("\n244. ")
    expect run_command("{command} Quick") == refusal(
      "the picture would have 244 reversals, and the limit is 200. Try --loop with fewer neighbors to --watch"
    )
    expect run_command("{command} Blur")
      == refusal("--loop: Blur moves too fast to follow for so many days")
  })
}

test "a loop's picture runs for its three lengths, and says how long and wide it is"
    with scenarios {
  with_tool(() => {
    command = "solar.csv --home Earth --loop Mars --epoch 2027-01-01 -o mars.svg"
    expect run_command(command) == CommandResult {}
    svg = read_file("mars.svg") else panic("it was written")
    dates = parts(svg, `<g class="reading"`).map(reading => words(reading))
    expect dates.first() == "21 Oct 2026" and dates.last() == "21 Jun 2027"
    expect svg.contains(">Mars goes backward for 80.98 days, across 19.5 degrees<")
  })
}

test "--fit doesn't change the list" with scenarios {
  (options, fit, listed) = each(
    (
      "--watch Mercury --watch Venus --watch Mars --days 200",
      "Mars",
      """
        1. 10 Jan 2027 (day 9.53): Mars stops and turns backward
        2. 9 Feb 2027 (day 39.73): Mercury stops and turns backward
        3. 3 Mar 2027 (day 61.53): Mercury stops and turns forward
        4. 1 Apr 2027 (day 90.51): Mars stops and turns forward
        5. 10 Jun 2027 (day 160.76): Mercury stops and turns backward
        6. 4 Jul 2027 (day 184.83): Mercury stops and turns forward

        """,
    ),
    (
      "--loop Venus",
      "VENUS",
      """
        1. 10 May 2028 (day 495.99): Venus stops and turns backward
        1 Jun 2028 (day 517.41): Venus passes Earth
        2. 22 Jun 2028 (day 538.95): Venus stops and turns forward
        Venus goes backward for 42.96 days, across 16.5 degrees

        """,
    ),
  )

  with_tool(() => {
    command = "solar.csv --home Earth --epoch 2027-01-01 --list {options}"
    expect run_command(command) == CommandResult { stdout: listed }
    expect run_command("{command} --fit {fit}") == CommandResult { stdout: listed }
  })
}

test "--fit is refused for a planet that's unknown or not shown, and --help has it" with scenarios {
  with_tool(() => {
    for options in ["--fit Pluto", "--loop Mars --fit Saturn", "--watch Venus --fit Mars"] {
      expect_refused(options, "--fit")
    }

    command = "solar.csv --home Earth --watch Mars --fit"
    expect run_command("{command} Pluto") == refusal("--fit: no planet is called Pluto")
    expect run_command("{command} saturn")
      == refusal("--fit: Saturn isn't in this film. Add it with --watch")
    expect run_command("--help").stdout.contains("--fit NAME")
  })
}

fn film_from_earth(options: Str) -> Text {
  expect run_command("solar.csv --home Earth {options} -o film.svg") == CommandResult {}
  read_file("film.svg") else panic("it was written")
}

// Home's orbit is 0.
fn orbit(svg: Str, index: Size) -> Text { attribute(parts(svg, `<path class="orbit"`)[index], "d") }

test "--fit Mars has the scale of --watch Mars, and changes only the overhead view" with scenarios {
  set_time_limit(120s)
  with_tool(() => {
    options = "--epoch 2027-01-01 --from -30 --days 200 --seconds 40 --slow 3 --seed 4"
    (all, fitted) = (film_from_earth(options), film_from_earth("{options} --fit mars"))
    alone = film_from_earth("{options} --watch Mars")
    expect orbit(fitted, 0) == orbit(alone, 0) and orbit(fitted, 3) == orbit(alone, 1)
    expect orbit(fitted, 0) != orbit(all, 0)
    expect fitted.replace(view(fitted, "overhead"), view(all, "overhead")) == all
  })
}

test "--fit changes nothing if the orbits that it leaves out are smaller" with scenarios {
  with_tool(() => {
    options = "--watch Mercury --watch Venus --watch Mars --epoch 2027-01-01 --days 200"
    expect film_from_earth("{options} --fit Mars") == film_from_earth(options)
  })
}

test "--fit with home's name makes room for Mercury, though Jupiter is watched" with scenarios {
  with_tool(() => {
    options = "--loop Mercury --from 100"
    fitted = film_from_earth("{options} --watch Jupiter --fit earth")
    expect orbit(fitted, 0) == orbit(film_from_earth(options), 0)
    names = parts(view(fitted, "overhead"), `<g class="named"`).map(name => "{words(name)}")
    expect names == ["Earth", "Mercury"]
  })
}
