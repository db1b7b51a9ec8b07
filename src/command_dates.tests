// These tests run the command with --epoch.
import server/scenarios { CommandResult, read_file, run_command, write_file }
import ./main { expect_refused, with_tool }
import ./player { parts, view, words }
import ./samples { near_day_0 }

test "with --epoch, turns have dates, and --from may be one" with scenarios {
  listed = """
    1. 3 Oct 2026 (day -89.67): Venus stops and turns backward
    2. 14 Nov 2026 (day -47.98): Venus stops and turns forward
    3. 10 Jan 2027 (day 9.53): Mars stops and turns backward

    """

  with_tool(() => {
    command = "solar.csv --home Earth --watch Venus --watch Mars --epoch 2027-01-01 --days 200"
    for from in ["2026-09-01", "-122"] {
      expect run_command("{command} --from {from} --list") == CommandResult { stdout: listed }
    }

    svg = run_command("{command} --from 2026-09-01").stdout
    for line in listed.lines() { expect svg.contains(">{line[3..]}<") }
  })
}

test "a turn's date is that of its instant, however its day is rounded" with scenarios {
  with_tool(() => {
    write_file("near.csv", near_day_0)
    expect run_command("near.csv --home A --from -100 --epoch 2027-01-01 --list").stdout.lines()[0]
      == "1. 31 Dec 2026 (day 0.0): B stops and turns backward"
  })
}

const venus_century: Str = embed "golden/venus-century.txt"

test "in a century's list, a turn that's minutes before midnight has its own date" with scenarios {
  with_tool(() => {
    ran = run_command("solar.csv --home Earth --watch Venus --epoch 2027-01-01 --days 36525 --list")
    expect ran.stdout.lines()[24] == "25. 15 Jul 2047 (day 7501): Venus stops and turns backward"
    expect ran == CommandResult { stdout: venus_century }
  })
}

test "over a million days, the list and the captions have each turn's own date" with scenarios {
  orbits = "name,size,shape,tilt,period,start\nHome,1,0,0,100000,0\nFar,2.083,0,0,300000,60.0\n"
  listed = """
    1. 1 Nov 1241 (day -286775): Far stops and turns backward
    2. 26 Apr 1306 (day -263225): Far stops and turns forward
    3. 9 Jul 1652 (day -136775): Far stops and turns backward
    4. 1 Jan 1717 (day -113225): Far stops and turns forward
    5. 17 Mar 2063 (day 13225): Far stops and turns backward
    6. 9 Sep 2127 (day 36775): Far stops and turns forward
    7. 22 Nov 2473 (day 163225): Far stops and turns backward
    8. 17 May 2538 (day 186775): Far stops and turns forward
    9. 30 Jul 2884 (day 313225): Far stops and turns backward
    10. 22 Jan 2949 (day 336775): Far stops and turns forward
    11. 7 Apr 3295 (day 463225): Far stops and turns backward
    12. 30 Sep 3359 (day 486775): Far stops and turns forward
    13. 14 Dec 3705 (day 613225): Far stops and turns backward
    14. 7 Jun 3770 (day 636775): Far stops and turns forward

    """

  with_tool(() => {
    write_file("far.csv", orbits)
    command = "far.csv --home Home --epoch 2027-01-01 --from -300000 --days 1000000"
    expect run_command("{command} --list") == CommandResult { stdout: listed }
    captions = parts(run_command(command).stdout, `<g class="caption"`)
    expect captions.map(it => "{words(it)}. {words(parts(it, "</text>")[0])}\n").join("") == listed
  })
}

test "in a long loop, a pass that's minutes before midnight has its own date" with scenarios {
  // Home gains 0.00024 degrees a day, so it passes on day 199,999.997.
  orbits = "name,size,shape,tilt,period,start\nHome,1,0,0,1e6,0\nFar,2.083,0,0,3e6,47.99999928\n"
  listed = """
    1. 11 Mar 2252 (day 82250): Far stops and turns backward
    31 Jul 2574 (day 200000): Home passes Far
    2. 20 Dec 2896 (day 317750): Far stops and turns forward
    Far goes backward for 235501 days, across 14.7 degrees

    """

  with_tool(() => {
    write_file("far.csv", orbits)
    command = "far.csv --home Home --epoch 2027-01-01 --loop Far"
    expect run_command("{command} --list") == CommandResult { stdout: listed }
    expect run_command(command).stdout.contains(">31 Jul 2574 (day 200000): <")
  })
}

test "--epoch changes the dates, and moves nothing in any view" with scenarios {
  with_tool(() => {
    command = "solar.csv --home Earth --watch Mars --watch Mercury --from -20 --days 200"
    plain = run_command(command).stdout
    dated = run_command("{command} --epoch 2027-01-01").stdout
    for id in ["overhead", "sky-map", "close-ups"] { expect view(dated, id) == view(plain, id) }
    expect words(view(plain, "running-date")) == "Day -20"
    expect words(view(dated, "running-date")) == "12 Dec 2026"
    expect view(dated, "timeline").contains(">Feb 2027<")
  })
}

test "a malformed or impossible date is refused, as is one in --from without --epoch"
    with scenarios {
  with_tool(() => {
    for date in ["2027-02-29", "2027-13-01", "2027-1-1", "0000-12-31", "10000-01-01", "today"] {
      expect_refused("--epoch {date} --from 400", "--epoch")
      expect_refused("--epoch 2027-01-01 --from {date}", "--from")
    }

    expect_refused("--from 2027-01-01", "--from")
    expect_refused("--from 1e31", "--from")
  })
}

test "with --epoch, the days have to be in the years 1 to 9999" with scenarios {
  with_tool(() => {
    for options in [
      "0001-01-01 --from -0.01",
      "9999-12-01 --days 31",
      "9999-01-01",
      "2027-01-01 --from 1e30",
    ] {
      expect_refused("--epoch {options}", "--epoch")
    }

    for options in ["0001-01-01 --days 30", "9999-12-01 --days 30.99"] {
      expect run_command("solar.csv --home Earth --epoch {options}").exit_code == 0
    }
  })
}
