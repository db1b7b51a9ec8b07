// These tests run the command with --loop.
import server/scenarios { CommandResult, read_file, run_command, write_file }
import ./main { expect_refused, refusal, with_tool }
import ./player { parts, words }
import ./samples { comet, solar_system }

test "--loop lists the next whole loop, with the turns of watched neighbors" with scenarios {
  (options, listed) = each(
    (
      "Mars",
      """
        1. 10 Jan 2027 (day 9.53): Mars stops and turns backward
        19 Feb 2027 (day 49.62): Earth passes Mars
        2. 1 Apr 2027 (day 90.51): Mars stops and turns forward
        Mars goes backward for 80.98 days, across 19.5 degrees

        """,
    ),
    (
      "Venus --watch Mercury --from 2028-02-29",
      """
        1. 10 May 2028 (day 495.99): Venus stops and turns backward
        2. 21 May 2028 (day 506.36): Mercury stops and turns backward
        1 Jun 2028 (day 517.41): Venus passes Earth
        3. 14 Jun 2028 (day 530.26): Mercury stops and turns forward
        4. 22 Jun 2028 (day 538.95): Venus stops and turns forward
        Venus goes backward for 42.96 days, across 16.5 degrees

        """,
    ),
    (
      "Saturn --from 2024-09-01",
      """
        1. 13 Jul 2025 (day -536.88): Saturn stops and turns backward
        21 Sep 2025 (day -466.71): Earth passes Saturn
        2. 28 Nov 2025 (day -398.79): Saturn stops and turns forward
        Saturn goes backward for 138.09 days, across 6.8 degrees

        """,
    ),
  )

  with_tool(() => {
    expect run_command("solar.csv --home Earth --epoch 2027-01-01 --list --loop {options}")
      == CommandResult { stdout: listed }
  })
}

test "a loop's picture runs for its three lengths, and says how long and wide it is"
    with scenarios {
  with_tool(() => {
    command = "solar.csv --home Earth --loop Mars --epoch 2027-01-01 -o mars.svg"
    expect run_command(command) == CommandResult {}
    svg = read_file("mars.svg") else panic("it was written")
    dates = parts(svg, `<g class="reading"`).map(reading => words(reading))
    expect dates.first() == "21 Oct 2026" and dates.last() == "21 Jun 2027"
    expect svg.contains(">Mars goes backward for 80.98 days, across 19.5 degrees<")
  })
}

test "a comet's loop is listed, and a neighbor that has none is refused" with scenarios {
  listed = """
    1. Day 167.31: Comet stops and turns backward
    Day 184.31: Comet passes Home
    Day 225.87: Home passes Comet
    2. Day 254.59: Comet stops and turns forward
    Comet goes backward for 87.27 days, across 156.0 degrees

    """

  with_tool(() => {
    write_file("comet.csv", comet)
    command = "comet.csv --home Home --list --loop"
    expect run_command("{command} Comet") == CommandResult { stdout: listed }
    expect run_command("{command} Trojan") == refusal(
      "--loop: from Home, Trojan makes no whole loop within eight orbits of the faster one"
    )
  })
}

test "--loop is refused with --days, for home or an unknown planet, and outside the years"
    with scenarios {
  with_tool(() => {
    for options in ["Mars --days 100", "earth", "Vulcan"] {
      expect_refused("--loop {options}", "--loop")
    }

    // The loop is in the year 1, but its film begins before that.
    expect_refused("--loop Mars --epoch 0001-01-01", "--epoch")
  })
}

test "a watched neighbor can make a loop's picture too busy, or be too fast for it" with scenarios {
  with_tool(() => {
    write_file("more.csv", "{solar_system}Quick,0.1,0,0,2,0,0,0,\nBlur,0.1,0,0,0.001,0,0,0,")
    command = "more.csv --home Earth --loop Mars --watch"
    expect run_command("{command} Quick --list").stdout.contains("\n244. ")
    expect run_command("{command} Quick") == refusal(
      "the picture would have 244 reversals, and the limit is 200. Try --loop with fewer neighbors to --watch"
    )
    for output in ["", "--list"] {
      expect run_command("{command} Blur {output}")
        == refusal("--loop: Blur moves too fast to follow for so many days")
    }
  })
}
