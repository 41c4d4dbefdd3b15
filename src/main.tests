// These tests run the real main on a simulated machine.
import server/scenarios {
  CommandResult, check_all_or_nothing, read_file, read_file_bytes, run_command,
}

// ---- Pictures ----

// Two floes with peaks of 122 ("z") and 120 ("x"), a crack of 110 ("n"), and water of 32 (" ").
const pair = "P5 6 2 127\nyznxw yynww "

// A floe of one pixel, and another of three.
const specks = "P5 4 2 126\n~ ~~  ~ "

// Two squares of 7 by 7 pixels, which a neck one pixel wide joins.
fn necked() -> Text {
  (water, apart) = (" ".repeat(18), " ~~~~~~~  ~~~~~~~ ".repeat(3))
  "P5 18 9 126\n{water}{apart} ~~~~~~~~~~~~~~~~ {apart}{water}"
}

// A crack with one pixel of snow on it.
const bridged = "~~~~Z~~~~~~~~Z~~~~~~~~~~~~~~~~~Z~~~~~~~~Z~~~~"

// A picture of one row, with water between floes of one pixel.
fn row_of_floes(count: Size) -> Text { "P5 {2 * count - 1} 1 126\n~" + " ~".repeat(count - 1) }

// Its white is 65,535, but the ice is only 3,856, the crack 2,320 and the water 272.
fn twelve_bit() -> Text {
  (ice, crack, water) = ("\u{f}\u{10}", "\t\u{10}", "\u{1}\u{10}")
  floes = "{ice}{ice}{crack}{ice}{ice}{water}"
  "P5 7 2 65535\n{floes}{ice}{floes}{water}"
}

// ---- What's printed ----

const heading = "floe,pixels,area,diameter,center_x,center_y,left,top,width,height,clipped\n"
const one_floe = "{heading}1,10,10.0000,3.5682,2.00,0.50,0,0,5,2,1\n"

const two_floes =
  "{heading}1,6,6.0000,2.7640,1.00,0.50,0,0,3,2,1\n2,4,4.0000,2.2568,3.50,0.50,3,0,2,2,1\n"

const specks_table =
  "{heading}1,1,1.0000,1.1284,0.00,0.00,0,0,1,1,1\n2,3,3.0000,1.9544,2.33,0.33,2,0,2,2,1\n"

fn no_ice_warning(water: Int) -> Text {
  "floes: no ice was found above water level {water}, so try setting both --water and --crack-limit\n"
}

fn damage_refusal(problem: Str) -> CommandResult {
  CommandResult { exit_code: 1, stderr: "floes: can't use the picture: {problem}\n" }
}

fn two_jobs_refusal() -> CommandResult {
  CommandResult {
    exit_code: 2,
    stderr: "floes: the picture and each output need a file of their own\n",
  }
}

fn printed_pgm(header: Str, samples: [u8], table: Str) -> CommandResult {
  CommandResult { stdout: concat([header, samples, table]).utf8_lossy() }
}

fn with_tool(scene: fn()) {
  scenarios.run(main, autostart: false, files: [("pair.pgm", pair)], scene)
}

// ---- Reading the picture ----

test "reads a file or standard input" with scenarios {
  with_tool(() => {
    expect run_command("pair.pgm") == CommandResult { stdout: one_floe }
    expect run_command("-", input: pair) == CommandResult { stdout: one_floe }
  })
}

test "a header may have comments, tabs and CR LF" with scenarios {
  with_tool(() => {
    scenarios.write_file("sea.pgm", "P5 # camera 2\n# frame 17\r\n5\t4\n126\n ~     ~~   ~       ")
    expect run_command("sea.pgm") == CommandResult {
      stdout: heading
        + "1,1,1.0000,1.1284,1.00,0.00,1,0,1,1,1\n"
        + "2,3,3.0000,1.9544,2.33,1.33,2,1,2,2,0\n",
    }
  })
}

test "refuses a picture that's damaged or missing" with scenarios {
  with_tool(() => {
    expect run_command("-", input: "P5 6 2 127\nyzn")
      == damage_refusal("it ends before its last pixel")
    expect run_command("-", input: "P5 3 1 126\n~ ~\n")
      == damage_refusal("it has data after its last pixel")
    expect run_command("x.pgm")
      == CommandResult { exit_code: 3, stderr: "floes: \"x.pgm\": no such file or folder\n" }
  })
}

test "a file or a pipe is checked for each kind of damage, after any header" with scenarios {
  comment = "#".repeat(each(1, 4080, 4083, 4084, 4086, 40_000))
  with_tool(() => {
    for (rest, problem) in [
      ("2 1 100\naa", ""),
      ("2 1 100\naz", "it has a pixel that's brighter than its white level"),
      ("2 1 100\na", "it ends before its last pixel"),
      ("2 1 100\naaa", "it has data after its last pixel"),
      ("2 1 100000\naa", "its header needs a width, a height, and a white level from 1 to 65,535"),
    ] {
      scenarios.write_file("in.pgm", "P5 {comment}\n{rest}")
      result = run_command("in.pgm")
      expect run_command("-", input: "P5 {comment}\n{rest}") == result
      expect result.exit_code == Int(problem != "")
      expect result.stderr
        == if problem == "" { "" } else { "floes: can't use the picture: {problem}\n" }
    }
  })
}

test "a damaged picture is refused before a slope that's too gentle for it" with scenarios {
  with_tool(() => {
    scenarios.write_file("sea.pgm", concat(["P5 2 1 4095\n", [0x0f, 0x7f, 0x10, 0x01]]))
    expect run_command("sea.pgm --slope 1")
      == damage_refusal("it has a pixel that's brighter than its white level")
  })
}

// ---- Options that are refused ----

test "refuses options that are out of range" with scenarios {
  option = each("--tile 0", "--threads 0", "--water 65536", "--pixel-size 0", "--pixel-size nan")
  with_tool(() => { expect run_command("pair.pgm {option}").exit_code == 2 })
}

test "a pixel size below a billionth is refused" with scenarios {
  with_tool(() => {
    result = run_command("pair.pgm --pixel-size 0.0000000009")
    expect (result.exit_code, result.stdout) == (2, "") and result.stderr.contains("pixel-size")
  })
}

test "a slope is a whole number from 1 to 65,535" with scenarios {
  with_tool(() => {
    for slope in ["0", "65536", "-1", "1.5", "steep"] {
      result = run_command("pair.pgm --slope {slope}")
      expect (result.exit_code, result.stdout) == (2, "")
    }

    expect run_command("pair.pgm --slope 1").exit_code == 0
    expect run_command("pair.pgm --slope 65535") == CommandResult { stdout: one_floe }
  })
}

test "a slope that's too gentle is refused, and the least that's allowed is given" with scenarios {
  with_tool(() => {
    scenarios.write_file("sea.pgm", "P5 1 1 65535\n~~")
    expect run_command("sea.pgm --slope 32 --labels out --landscape /dev/stdout") == CommandResult {
      exit_code: 2,
      stderr: "floes: --slope must be at least 33 for this white and water level\n",
    }

    expect read_file_bytes("out") is none
    expect run_command("sea.pgm --slope 33").exit_code == 0
    expect run_command("sea.pgm --slope 32 --water 33534").exit_code == 2
    expect run_command("sea.pgm --slope 32 --water 33535").exit_code == 0
  })
}

test "any other label format is refused" with scenarios {
  with_tool(() => {
    for format in ["png", "tif", "PGM", "p"] {
      result = run_command("pair.pgm --labels out --label-format {format}")
      expect (result.exit_code, result.stdout) == (2, "") and result.stderr.contains("label-format")
    }

    expect read_file_bytes("out") is none
  })
}

// ---- Finding the floes, and their table ----

test "the options choose what's water, and which cracks divide" with scenarios {
  with_tool(() => {
    expect run_command("pair.pgm --crack-limit 11").stdout == one_floe
    expect run_command("pair.pgm --crack-limit 10").stdout == two_floes
    expect run_command("pair.pgm --crack-limit 0 --tile 1 --threads 3").stdout == two_floes
    expect run_command("pair.pgm --water 122").stdout == heading
    expect run_command("pair.pgm --water 121 --pixel-size 10").stdout
      == "{heading}1,1,100.0000,11.2838,1.00,0.00,1,0,1,1,1\n"
  })
}

test "by default, water is up to half of white, and the limit is an eighth of it" with scenarios {
  with_tool(() => {
    rows = run_command("-", input: "P5 9 1 127\nzlz?zkz?@").stdout.lines().size - 1
    expect rows == 1 + 2 + 1
  })
}

// The cracks are 15 ("o") and 14 ("p") deep, and the limit is 15.
test "a crack that's as deep as the limit divides, and its pixel steps left" with scenarios {
  with_tool(() => {
    expect run_command("-", input: "P5 5 1 126\n~o~p~") == CommandResult {
      stdout: heading
        + "1,2,2.0000,1.5958,0.50,0.00,0,0,2,1,1\n"
        + "2,3,3.0000,1.9544,3.00,0.00,2,0,3,1,1\n",
    }
  })
}

test "a low bump and a flat crack are shared out across tiles" with scenarios {
  with_tool(() => {
    picture = "P5 12 3 126\n~~PQRQP~~               ~PPPPPPPPP~ "
    expect run_command("- --tile 3 --threads 2", input: picture) == CommandResult {
      stdout: heading
        + "1,6,6.0000,2.7640,2.50,0.00,0,0,6,1,1\n"
        + "2,3,3.0000,1.9544,7.00,0.00,6,0,3,1,1\n"
        + "3,6,6.0000,2.7640,2.50,2.00,0,2,6,1,1\n"
        + "4,5,5.0000,2.5231,8.00,2.00,6,2,5,1,1\n",
    }
  })
}

// The sheet is 80 ("P"), its cracks are 75 ("K"), and the two floes are 122 ("z").
test "a sheet of gray ice swells a floe, unless it's set to be water" with scenarios {
  with_tool(() => {
    for (option, sizes) in [("", ["8", "2"]), ("--water 90", ["1", "1"])] {
      table = run_command("- {option}", input: "P5 10 1 127\nzKPPPPPPKz").stdout
      expect table.lines()[1..].map(row => row.split(',').get(1) else "") == sizes
    }
  })
}

test "tiles of one pixel give the same labels" with scenarios {
  with_tool(() => {
    picture = "P5 7 3 126\n~~P~~ ~~~P~~ ~  P  ~~"
    expect run_command("- --tile 1 --labels /dev/stdout --label-format pgm", input: picture)
      == printed_pgm(
        "P5\n7 3\n3\n",
        [1, 1, 1, 2, 2, 0, 3, 1, 1, 1, 2, 2, 0, 3, 0, 0, 1, 0, 0, 3, 3],
        heading
          + "1,7,7.0000,2.9854,1.14,0.71,0,0,3,3,1\n"
          + "2,4,4.0000,2.2568,3.50,0.50,3,0,2,2,1\n"
          + "3,4,4.0000,2.2568,5.75,1.25,5,0,2,3,1\n",
      )
  })
}

test "small pixels get more decimals" with scenarios {
  (size, first, second) = each(
    ("1", "1.0000,1.1284", "3.0000,1.9544"),
    ("0.1", "0.0100,0.1128", "0.0300,0.1954"),
    ("0.0005", "0.0000002500,0.0005642", "0.0000007500,0.0009772"),
    ("0.01", "0.000100,0.01128", "0.000300,0.01954"),
    (
      "0.000000001",
      "0.00000000000000000100,0.000000001128",
      "0.00000000000000000300,0.000000001954",
    ),
  )

  with_tool(() => {
    expect run_command("- --pixel-size {size}", input: "P5 4 2 126\n~ ~~  ~ ") == CommandResult {
      stdout: "{heading}1,1,{first},0.00,0.00,0,0,1,1,1\n2,3,{second},2.33,0.33,2,0,2,2,1\n",
    }
  })
}

// ---- The slope and the landscape ----

test "a slope cuts a narrow neck, unless the crack limit that's given is too large" with scenarios {
  whole = "{heading}1,100,100.0000,11.2838,8.50,4.00,1,1,16,7,0\n"
  cut =
    "{heading}1,50,50.0000,7.9788,4.08,4.00,1,1,8,7,0\n2,50,50.0000,7.9788,12.92,4.00,9,1,8,7,0\n"
  with_tool(() => {
    scenarios.write_file("sea.pgm", necked())
    expect run_command("sea.pgm").stdout == whole
    expect run_command("sea.pgm --slope 4") == CommandResult { stdout: cut }
    expect run_command("- --slope 4 --tile 2", input: necked()) == CommandResult { stdout: cut }
    expect run_command("sea.pgm --slope 4 --crack-limit 13") == CommandResult { stdout: whole }
  })
}

// The dips are 11, 12, 14 and 15 deep.
test "the default crack limit is three times the slope, or an eighth of white if less"
    with scenarios {
  top = "z".repeat(8)
  with_tool(() => {
    scenarios.write_file("dips.pgm", "P5 44 1 127\n{top}o{top}n{top}l{top}k{top}")
    for (options, count) in [
      ("--slope 3", 5),
      ("--slope 4", 4),
      ("--slope 6", 2),
      ("--slope 4 --crack-limit 16", 1),
    ] {
      expect run_command("dips.pgm {options}").stdout.lines().size == 1 + count
    }
  })
}

test "a slope cuts a snow bridge, and so does a run on its landscape" with scenarios {
  cut =
    "{heading}1,25,25.0000,5.6419,2.00,2.00,0,0,5,5,1\n2,20,20.0000,5.0463,6.50,2.00,5,0,4,5,1\n"
  with_tool(() => {
    scenarios.write_file("sea.pgm", "P5 9 5 126\n{bridged}")
    expect run_command("sea.pgm --slope 10 --landscape land.pgm") == CommandResult { stdout: cut }
    expect run_command("land.pgm") == CommandResult { stdout: cut }
  })
}

test "the landscape can be printed ahead of the table" with scenarios {
  with_tool(() => {
    picture = "P5 6 4 126\n~~~~~~~ ~~~~~~~~~~~~~~~F"
    landscape = "P5\n6 4\n126\nGDGLQUD DINPGDGLNKLILOKF"
    expect run_command("- --slope 5 --tile 2 --landscape /dev/stdout", input: picture)
      == CommandResult { stdout: "{landscape}{heading}1,23,23.0000,5.4115,2.57,1.52,0,0,6,4,1\n" }
  })
}

test "without a slope, the landscape has the picture's pixels" with scenarios {
  with_tool(() => {
    scenarios.write_file("sea.pgm", "P5 9 5 126\n{bridged}")
    expect run_command("sea.pgm --landscape /dev/stdout") == CommandResult {
      stdout: "P5\n9 5\n126\n{bridged}{heading}1,45,45.0000,7.5694,4.00,2.00,0,0,9,5,1\n",
    }
  })
}

// ---- The labels ----

test "saves the labels" with scenarios {
  with_tool(() => {
    expect run_command("pair.pgm --crack-limit 10 --labels out.tif")
      == CommandResult { stdout: two_floes }
    file = read_file_bytes("out.tif") else panic("it wasn't saved")
    expect file.last_items(48).load_le32s(label => label) == [1, 1, 1, 2, 2, 0, 1, 1, 1, 2, 2, 0]
  })
}

test "the label format is tiff by default, and changes nothing without --labels" with scenarios {
  with_tool(() => {
    expect run_command("- --label-format pgm", input: specks)
      == CommandResult { stdout: specks_table }

    expect run_command("pair.pgm --labels default.pgm").exit_code == 0
    expect run_command("pair.pgm --labels chosen.pgm --label-format tiff").exit_code == 0
    expect read_file_bytes("default.pgm")?.starts_with("II") == true
    expect read_file_bytes("chosen.pgm") == read_file_bytes("default.pgm")
  })
}

test "the labels can be printed as a PGM, ahead of the table" with scenarios {
  as_pgm = "--labels /dev/stdout --label-format pgm"
  with_tool(() => {
    scenarios.write_file("sea.pgm", specks)
    expect run_command("sea.pgm {as_pgm}")
      == printed_pgm("P5\n4 2\n2\n", [1, 0, 2, 2, 0, 0, 2, 0], specks_table)

    expect run_command("- {as_pgm} --tile 2", input: "P5 7 3 126\n~~~P~~~~~~P~~     ~ ~")
      == printed_pgm(
        "P5\n7 3\n3\n",
        [1, 1, 1, 1, 2, 2, 2, 1, 1, 1, 1, 2, 2, 0, 0, 0, 0, 0, 2, 0, 3],
        heading
          + "1,8,8.0000,3.1915,1.50,0.50,0,0,4,2,1\n"
          + "2,6,6.0000,2.7640,4.67,0.67,4,0,3,3,1\n"
          + "3,1,1.0000,1.1284,6.00,2.00,6,2,1,1,1\n",
      )

    scenarios.write_file("water.pgm", "P5 3 1 126\n   ")
    no_floes = printed_pgm("P5\n3 1\n1\n", [0, 0, 0], heading)
    expect run_command("water.pgm {as_pgm}")
      == CommandResult { ..no_floes, stderr: no_ice_warning(63) }
    expect run_command("- --water 80 {as_pgm}", input: "P5 3 1 126\nP P")
      == CommandResult { ..no_floes, stderr: no_ice_warning(80) }
  })
}

test "a PGM of labels opens as a picture, whatever its name ends in" with scenarios {
  rows = List.filled_by(256, i => "{i + 1},1,1.0000,1.1284,{2 * i}.00,0.00,{2 * i},0,1,1,1\n")
  brightest =
    "1,1,1.0000,1.1284,508.00,0.00,508,0,1,1,1\n2,1,1.0000,1.1284,510.00,0.00,510,0,1,1,1\n"
  with_tool(() => {
    scenarios.write_file("sea.pgm", row_of_floes(256))
    expect run_command("sea.pgm --labels numbers.tif --label-format pgm")
      == CommandResult { stdout: heading + rows.join("") }
    expect run_command("numbers.tif --water 254") == CommandResult { stdout: heading + brightest }
  })
}

test "with more floes than a PGM can number, nothing is saved or printed" with scenarios {
  with_tool(() => {
    scenarios.write_file("sea.pgm", row_of_floes(65_536))
    scenarios.write_file("out", "old")
    expect run_command("sea.pgm --labels out --label-format pgm --preview p --landscape l")
      == CommandResult {
        exit_code: 2,
        stderr: "floes: 65536 floes are more than a PGM's 65535, so use --label-format tiff\n",
      }

    expect read_file("out") == "old" and read_file_bytes("p") is none and read_file("l") is none
  })
}

// ---- No file is given two jobs ----

test "an output never replaces the picture or another output" with scenarios {
  format = each("", "--label-format pgm")
  with_tool(() => {
    for outputs in [
      "--labels ./pair.pgm",
      "--preview pair.pgm",
      "--landscape ./pair.pgm",
      "--labels out --preview ./out",
      "--labels out --landscape ./out",
      "--preview out --landscape ./out",
    ] {
      expect run_command("pair.pgm {outputs} {format}") == two_jobs_refusal()
      expect read_file("pair.pgm") == pair and read_file_bytes("out") is none
    }
  })
}

test "names that only begin alike are different files" with scenarios {
  with_tool(() => {
    expect run_command("pair.pgm --labels out --preview out.ppm").exit_code == 0
    expect read_file_bytes("out")?.starts_with("II") == true
    expect read_file_bytes("out.ppm")?.starts_with("P6") == true
  })
}

test "a name that ends in a slash is refused, and isn't saved without it" with scenarios {
  option = each("--labels", "--landscape")
  with_tool(() => {
    for name in ["pair.pgm/", "results/"] {
      expect run_command("pair.pgm {option} {name}") == CommandResult {
        exit_code: 3,
        stderr: "floes: \"{name}\": the path or the operation is invalid\n",
      }
    }

    expect read_file("pair.pgm") == pair and read_file_bytes("results") is none
  })
}

// ---- Each output is saved whole, and in its turn ----

test "whatever fails, the labels or the landscape are saved whole or not at all" with scenarios {
  set_time_limit(120s)
  output =
    each("--labels out.tif", "--labels out.pgm --label-format pgm", "--slope 6 --landscape out.pgm")

  with_tool(() => check_all_or_nothing("pair.pgm {output}"))
}

test "a PGM of labels is saved before the preview" with scenarios {
  with_tool(() => {
    expect run_command("pair.pgm --label-format pgm --labels missing/l --preview p").exit_code == 3
    expect read_file_bytes("p") is none

    expect run_command("pair.pgm --label-format pgm --labels l --preview missing/p").exit_code == 3
    expect read_file_bytes("l") == concat(["P5\n6 2\n1\n", [1, 1, 1, 1, 1, 0, 1, 1, 1, 1, 1, 0]])
  })
}

test "labels that were saved before a failure can still be used" with scenarios {
  with_tool(() => {
    scenarios.write_file("sea.pgm", specks)
    result = run_command("sea.pgm --labels numbers.pgm --label-format pgm --preview missing/p.ppm")
    expect (result.exit_code, result.stdout) == (3, "") and result.stderr.contains("missing")
    expect run_command("numbers.pgm --water 1")
      == CommandResult { stdout: "{heading}1,3,3.0000,1.9544,2.33,0.33,2,0,2,2,1\n" }
  })
}

test "the landscape is saved after the preview, and before the table is printed" with scenarios {
  with_tool(() => {
    expect run_command("pair.pgm --preview missing/p --landscape land.pgm").exit_code == 3
    expect read_file_bytes("land.pgm") is none

    result = run_command("pair.pgm --preview p --landscape missing/land.pgm")
    expect (result.exit_code, result.stdout) == (3, "") and read_file_bytes("p") is not none
  })
}

// ---- The warning that there's no ice ----

test "a 12-bit picture gets a warning, until its levels are set" with scenarios {
  with_tool(() => {
    scenarios.write_file("sea.pgm", twelve_bit())
    for options in ["", "--slope 1542"] {
      expect run_command("sea.pgm {options}")
        == CommandResult { stdout: heading, stderr: no_ice_warning(32_767) }
    }

    expect run_command("sea.pgm --water 2047 --crack-limit 511")
      == CommandResult { stdout: "{two_floes}3,1,1.0000,1.1284,6.00,0.00,6,0,1,1,1\n" }
  })
}

type Level = Int where 0 <= it <= 7
type Row = List<Level> where 1 <= it.size <= 4

test "a run warns exactly when no pixel is above the water" (row: Row, given: Level?)
    with scenarios {
  options = each(
    "",
    "--slope 1 --crack-limit 2 --tile 1",
    "--labels l",
    "--labels l --label-format pgm --preview p --landscape /dev/stdout",
  )

  water = given else 3
  setting = if given is none { "" } else { "--water {water}" }
  picture = concat(["P5 {row.size} 1 7\n", row.map(level => u8(level))])
  with_tool(() => {
    result = run_command("- {setting} {options}", input: picture)
    expect result.exit_code == 0
    if row.any(level => level > water) {
      expect result.stderr == ""
    } else {
      expect result.stderr == no_ice_warning(water) and result.stdout.ends_with(heading)
    }
  })
}

test "a run that finds no ice and then fails gives only its error" with scenarios {
  with_tool(() => {
    expect run_command("pair.pgm --water 127 --landscape missing/l")
      == CommandResult { exit_code: 3, stderr: "floes: \"missing/l\": no such file or folder\n" }
  })
}
