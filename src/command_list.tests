// These tests run the command, and read what --list prints.
import server/scenarios { CommandResult, read_file, run_command, write_file }
import ./main { with_tool }
import ./samples { invented, near_day_0, solar_system, twins }

// Almanacs give 13 December, 10 January, 1 April and 13 April.
const early_2027 = """
  1. Day -18.94: Jupiter stops and turns backward
  2. Day 9.53: Mars stops and turns backward
  3. Day 90.51: Mars stops and turns forward
  4. Day 102.13: Jupiter stops and turns forward

  """

test "the reversals are listed in order" with scenarios {
  with_tool(() => {
    expect run_command(
      "solar.csv --home Earth --watch Mars --watch Jupiter --from -30 --days 200 --list"
    ) == CommandResult { stdout: early_2027 }
    expect run_command("solar.csv --home Earth --watch Venus --days 10 --list")
      == CommandResult { stdout: "Seen from Earth, no neighbor reverses in these days\n" }
  })
}

test "any planet may be home, and names may be in any case" with scenarios {
  listed = """
    1. Day -39.68: Venus stops and turns backward
    2. Day 9.50: Earth stops and turns backward
    3. Day 17.11: Venus stops and turns forward
    4. Day 90.51: Earth stops and turns forward
    5. Day 283.39: Venus stops and turns backward

    """

  with_tool(() => {
    command = "solar.csv --home mars --watch earth --watch VENUS --from -200 --days 500 --list"
    expect run_command(command) == CommandResult { stdout: listed }
  })
}

test "tilted, narrow and wrong-way orbits have their turns listed too" with scenarios {
  listed = """
    1. Day 45.83: Ember stops and turns backward
    2. Day 88.56: Stray stops and turns backward
    3. Day 116.23: Ember stops and turns forward
    4. Day 140.30: Counter stops and turns forward
    5. Day 185.89: Stray stops and turns forward
    6. Day 246.13: Counter stops and turns backward
    7. Day 270.36: Stray stops and turns backward
    8. Day 391.89: Counter stops and turns forward
    9. Day 408.57: Stray stops and turns forward
    10. Day 494.55: Counter stops and turns backward

    """

  with_tool(() => {
    write_file("invented.csv", invented)
    expect run_command("invented.csv --home Hearth --from 40 --days 500 --list")
      == CommandResult { stdout: listed }
  })
}

test "neighbors that turn together are listed in the file's order, and get a picture"
    with scenarios {
  listed = """
    1. Day 99.08: Ann stops and turns backward
    2. Day 99.08: Bob stops and turns backward
    3. Day 183.58: Ann stops and turns forward
    4. Day 183.58: Bob stops and turns forward

    """

  with_tool(() => {
    write_file("twins.csv", twins)
    command = "twins.csv --home Home --days 300"
    expect run_command("{command} --list") == CommandResult { stdout: listed }
    expect run_command("{command} -o film.svg") == CommandResult {}
  })
}

test "a turn just before day 0 isn't said to be on day -0" with scenarios {
  with_tool(() => {
    write_file("near.csv", near_day_0)
    expect run_command("near.csv --home A --from -100 --list").stdout.lines()[0]
      == "1. Day 0.0: B stops and turns backward"
  })
}

test "a list has even a very long name whole" with scenarios {
  name = "Comet 45P/Honda-Mrkos-Pajdusakova of 1948"
  listed = """
    1. Day 138.58: {name} stops and turns backward
    Day 196.28: Earth passes {name}
    2. Day 258.95: {name} stops and turns forward
    {name} goes backward for 120.38 days, across 17.4 degrees

    """

  with_tool(() => {
    write_file("long.csv", "{solar_system}{name},3.463,0.641,7.04,2354,50.1,62.9,340,")
    expect run_command("long.csv --home Earth --loop '{name}' --list")
      == CommandResult { stdout: listed }
  })
}
