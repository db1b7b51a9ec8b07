// These tests run the real main on a simulated machine, to see how it treats files and mistakes.
// The files command_*.tests run it in the same way, for one subject each.
import server/scenarios { CommandResult, read_file, run_command, write_file }
import ./samples { solar_system }

// Runs the commands in a folder that has the solar system in solar.csv.
pub fn with_tool(commands: fn()) {
  scenarios.run(main, autostart: false, files: [("solar.csv", solar_system.bytes)], commands)
}

pub fn refusal(message: Str) -> CommandResult {
  CommandResult { exit_code: 2, stderr: "backward: {message}\n" }
}

// The options have to be refused by this one's name, with nothing written.
pub fn expect_refused(options: Str, option: Str) {
  for output in ["--list", "-o new.svg"] {
    ran = run_command("solar.csv --home Earth {options} {output}")
    expect ran.exit_code == 2 and ran.stdout == "" and ran.stderr.contains(option)
    expect read_file("new.svg") is none
  }
}

test "a mistake is explained, and exits with 2" with scenarios {
  with_tool(() => {
    write_file("open.csv", "name,size,shape,tilt,period\nA,1,0,0,1\nB,1,1.2,0,1\n")
    expect run_command("x --home A") == refusal("\"x\": no such file or folder")
    expect run_command("solar.csv --home Vulcan") == refusal("no planet is called Vulcan")
    expect run_command("open.csv --home A")
      == refusal("shape: must be at least 0 and less than 1, on line 3")
    expect run_command("solar.csv --home Earth --days 1e9")
      == refusal("Earth moves too fast to follow for so many days. Try fewer --days")
    for options in ["--days 0", "--days NaN", "--from inf", "--slow 1", "--seconds 0"] {
      expect run_command("solar.csv --home Earth {options}").exit_code == 2
    }
  })
}

test "the first wrong name is the one that's refused, and --loop and --fit say if it's theirs"
    with scenarios {
  (options, message) = each(
    ("--watch X --watch earth --loop Y", "no planet is called X"),
    ("--watch earth --watch X --loop Y", "Earth is home, so it isn't in the sky to watch"),
    ("--loop Y --fit Z", "--loop: no planet is called Y"),
    ("--loop earth --fit Z", "--loop: Earth is home, so it isn't in the sky to watch"),
    ("--loop Mars --fit Z", "--fit: no planet is called Z"),
  )

  with_tool(() => {
    expect run_command("solar.csv --home Earth {options}") == refusal(message)
  })
}

test "a name that's repeated far down a catalog is refused" with scenarios {
  rows = List.filled_by(40, i => "A{i + 1},3,0.1,5,1898,0,0,{(i + 1) * 137 % 360},\n")
  with_tool(() => {
    write_file("repeated.csv", "{solar_system}{rows.join("")}a7,3,0.1,5,1898,0,0,0,\n")
    expect run_command("repeated.csv --home Earth --loop Mars --list")
      == refusal("two planets are called a7")
  })
}

test "the picture is printed or saved, and a refusal leaves files alone" with scenarios {
  with_tool(() => {
    command = "solar.csv --home Earth --watch Mars --days 200"
    printed = run_command(command).stdout
    expect printed.starts_with("<svg") and printed.ends_with("</svg>\n")
    expect run_command("{command} -o a.svg") == CommandResult {}
    expect run_command("solar.csv --home Vulcan -o a.svg").exit_code == 2
    expect read_file("a.svg") == printed
    expect run_command("{command} -o solar.csv") == refusal("--out would overwrite the orbits")
    expect read_file("solar.csv") == solar_system
    expect run_command("{command} -o missing/a.svg").exit_code == 3
  })
}

test "a file of orbits that --out names is left as it was" with scenarios {
  mixed = """
    Period, Start, NAME, Tilt, Shape, Size, Node
    365,    ,      Home, 0,    0,     1,
    687,    50,    Red,  2,    0.09,  1.52, 40

    """

  listed =
    "1. Day 87.23: Red stops and turns backward\n2. Day 165.02: Red stops and turns forward\n"
  with_tool(() => {
    write_file("mixed.csv", mixed)
    expect run_command("mixed.csv --home Home -o mixed.csv")
      == refusal("--out would overwrite the orbits")
    expect read_file("mixed.csv") == mixed
    expect run_command("mixed.csv --home Home --days 400 --list")
      == CommandResult { stdout: listed }
  })
}

test "nothing is written if the folder for --out is missing" with scenarios {
  with_tool(() => {
    ran = run_command("solar.csv --home Earth --loop Mars -o missing/mars.svg")
    expect ran.exit_code == 3 and ran.stdout == "" and read_file("missing/mars.svg") is none
  })
}
