// These tests run the command, and look at the pictures that it writes or refuses to.
import server/scenarios { CommandResult, read_file, run_command, write_file }
import ./film { Film }
import ./main { refusal, with_tool }
import ./player { attribute, parts, stars_in, view, without_stars }
import ./samples { from_earth, invented, solar_system }
import ./screening { plain_picture }
import ./stars

test "each option reaches the picture, and the defaults are those of --help" with scenarios {
  scene = from_earth(["Mars"], -20.0, 200.0)
  with_tool(() => {
    command = "solar.csv --home Earth --watch Mars --from -20 --days 200"
    chosen = run_command("{command} --slow 9 --seconds 40 --seed 3").stdout
    expect chosen == plain_picture(Film(scene, 9), stars.scatter(3), 40)
    expect attribute(chosen, "dur") == "43s"

    // That's 18 seconds, and 3 for each of the two reversals.
    expect run_command(command).stdout == plain_picture(Film(scene, 5), stars.scatter(1), 24)
  })
}

test "a picture repeats exactly, and the seed changes only its stars" with scenarios {
  with_tool(() => {
    command = "solar.csv --home Earth --watch Mars --days 200"
    (first, reseeded) = (run_command(command).stdout, run_command("{command} --seed 2").stdout)
    expect run_command("{command} --seed 1").stdout == first
    expect reseeded != first
    expect without_stars(reseeded) == without_stars(first)
  })
}

test "Neptune's close-up has stars, and the seed changes only those" with scenarios {
  with_tool(() => {
    write_file(
      "neptune.csv",
      "{solar_system}Neptune,30.0699,0.0086,1.770,60190.03,131.78,44.96,3.86,",
    )
    command = "neptune.csv --home Earth --loop Neptune --from 1096"
    (first, reseeded) = (run_command(command).stdout, run_command("{command} --seed 2").stdout)
    stars = [first, reseeded].map(svg => stars_in(view(svg, "close-ups")))
    expect stars[0].size >= 40 and stars[1].size >= 40
    expect not stars[0].any(star => stars[1].has(star))
    expect run_command(command).stdout == first and without_stars(reseeded) == without_stars(first)
  })
}

test "a tall, narrow loop's close-up says how much its heights are squashed" with scenarios {
  with_tool(() => {
    write_file("invented.csv", invented)
    svg = run_command("invented.csv --home Ember --loop Stray --from 3500").stdout
    expect parts(view(svg, "close-ups"), "heights × ")[0].cut('<').0 == "0.018"
  })
}

fn too_many(count: Int) -> CommandResult {
  advice = "Try --watch to show fewer neighbors, or fewer --days"
  refusal("the picture would have {count} reversals, and the limit is 200. {advice}")
}

test "a picture of over 200 reversals is refused and not written, but they can be listed"
    with scenarios {
  set_time_limit(120s)
  orbits = "name,size,shape,tilt,period,start\nHome,1,0,0,360,0\nQuick,0.4,0,7,90,180\n"
  listed = List.filled_by(201, i => {
    (day, way) = if i % 2 == 0 { (48, "backward") } else { (72, "forward") }
    "{i + 1}. Day {day + i / 2 * 120}: Quick stops and turns {way}\n"
  })

  with_tool(() => {
    write_file("pair.csv", orbits)
    write_file("kept.svg", "an earlier film")
    command = "pair.csv --home Home --days 12060"
    for out in ["", "-o kept.svg", "-o new.svg"] {
      expect run_command("{command} {out}") == too_many(201)
    }

    expect read_file("kept.svg") == "an earlier film" and read_file("new.svg") is none
    expect run_command("{command} --list") == CommandResult { stdout: listed.join("") }
  })
}

test "the limit holds without --days too, and --help gives it" with scenarios {
  set_time_limit(120s)
  with_tool(() => {
    expect run_command("solar.csv --home Saturn") == too_many(428)
    expect run_command("--help").stdout.contains("at most 200 reversals")
  })
}
