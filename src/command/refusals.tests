// What the command refuses, with its message and its exit code.
import server/scenarios { CommandResult, run_command, write_file }
import ../helpers { telescope }
import ../main { demo_night, with_tool }
import ../old_rule { OldRule }
import ../telescopes { Pose }
import ./runs { description_of }

fn refusal(message: Str) -> CommandResult {
  CommandResult { exit_code: 2, stderr: "which-way: {message}\n" }
}

fn expect_refusal(list: Str, reason: Str) {
  options = each("", "--csv", "--plan", "--csv --plan")
  with_tool(() => {
    expect run_command("telescope {options}", input: list) == refusal("standard input: {reason}")
  })
}

test "bad input is named, and no report is printed" with scenarios {
  with_tool(() => {
    expect run_command("telescope x") == refusal("x: no such file or folder")
    expect run_command("night night")
      == refusal("night: must be JSON, but has a syntax error at byte 0")
    expect run_command("telescope", input: demo_night + "M51,60,47,247\n")
      == refusal("standard input: line 19: the time isn't later than the row before")
    write_file("latin", [u8(0xe9)])
    expect run_command("telescope latin") == refusal("latin: line 1: it isn't UTF-8 text")
    expect run_command("").exit_code == 2
  })
}

test "--plan and --csv change no error or exit code" with scenarios {
  options = each("--plan", "--csv", "--plan --csv")
  arguments = each("", "telescope x", "night night", "telescope telescope", "telescope night x")
  with_tool(() => {
    refused = run_command(arguments)
    expect refused.exit_code == 2 and run_command("{options} {arguments}") == refused
  })
}

test "a telescope that's parked past a limit is refused" with scenarios {
  with_tool(() => {
    write_file("described", description_of(telescope, Pose { mount: 180, rotator: 201 }))
    expect run_command("described", input: "target,seconds,azimuth,rotator\nA,0,10,0\n")
      == refusal(`described: "rotator": needs parked to be from low to high`)
  })
}

test "a bad row prints none of the CSV, not even its header" with scenarios {
  list = "target,seconds,azimuth,rotator\nA,0,10,0\nA,60,11,0\nB,0,20,0\nB,600,200,0\n"
  reason = "a direction is opposite the one before, so add a row between them to say which way"
  with_tool(() => {
    expect run_command("--csv telescope", input: list)
      == refusal("standard input: line 5: {reason}")
  })
}

test "a number with an exponent is refused, and blank lines count toward its line" with scenarios {
  list = "target,seconds,azimuth,rotator\nA,0,10,0\n\nA,60,1.9218e+02,0\n"
  expect_refusal(list, "azimuth: must be a number with at most 6 decimal places, on line 4")
}

const open_quote = "a cell holds a line break, or a quote isn't closed"

test "ditto marks are refused, and don't swallow rows" with scenarios {
  list = """
    target,seconds,azimuth,rotator,note
    M45,0,267.1,68.16,clear
    M45,900,269.23,68.33,"
    M45,2700,273.07,68.14,"

    """
  expect_refusal(list, "line 3: {open_quote}")
}

test "a name can't hold a line break" with scenarios {
  name = each("M45\ncore", "B\r\nC", "M45\n")
  list = "target,seconds,azimuth,rotator\nM42,0,192.18,10.36\n\n\"{name}\",0,267.1,68.16\n"
  expect_refusal(list, "line 4: {open_quote}")
}

test "a target that's commented out is refused, and isn't observed" with scenarios {
  list = """
    target,seconds,azimuth,rotator
    M42,0,192.18,10.36
    #M45,0,267.1,68.16
    #M45,900,269,68

    """
  expect_refusal(list, "line 3: a list can't have comments, so no row may begin with #")
}

test "a no-break space isn't a name" with scenarios {
  list = "target,seconds,azimuth,rotator\n\u{a0},0,250,0\n"
  expect_refusal(list, "line 2: the target has no name")
}

test "a space outside a name's quotes is refused" with scenarios {
  list = "target,seconds,azimuth,rotator\nM42,0,192.18,10.36\n \"M31, core\",0,170,0\n"
  advice = "put the whole cell in quotes, and double any quote inside it"
  expect_refusal(list, "an unquoted cell contains a quote, on line 3 ({advice})")
}

test "a needed column that's given twice is refused on the header's line" with scenarios {
  list = "\ntarget,seconds,azimuth,rotator,azimuth\nA,0,10,0,11\n"
  expect_refusal(list, "two columns have the same name, on line 2")
}

test "a missing column's error lists the others as they're spelled, even if one repeats"
    with scenarios {
  list = each(
    "target,seconds,azimuth,error,rot,error\nA,0,180,0.1,5,0.2\n",
    "target,seconds,azimuth,error,rot\nA,0,180,0.1,5\n",
  )
  reason =
    "rotator: there's no column with this name (no field matches 'error' or 'rot'), on line 2"
  expect_refusal(list, reason)
}

test "the line of the first byte that isn't UTF-8 is given" with scenarios {
  above = each("target,seconds,azimuth,rotator,note\nη Car,0,10,5,clear\n", "\u{feff}\r\n\r\n")
  rest = each<List<u8>>(
    concat(["η Car,60,11,5,20", [u8(0xb0)], "C\nη Car,90,12,5,19", [u8(0xb0)], "C\n"]),
    [0xb0],
    [0xc2, '\n', '\n'],  // This is the first half of a character.
  )
  list = concat([above, rest])
  reason = "line 3: it isn't UTF-8 text"
  with_tool(() => {
    write_file("latin", list)
    expect run_command("--csv telescope latin") == refusal("latin: {reason}")
    expect run_command("telescope", input: list) == refusal("standard input: {reason}")
  })
}

test "an impossible answer from the C function stops the report" with scenarios {
  arguments = each("telescope night", "telescope night --plan", "telescope night --csv")
  OldRule.shortest_turn.answer_next(none)
  with_tool(() => {
    expect run_command(arguments) == CommandResult {
      exit_code: 1,
      stderr: "which-way: the C function's answer for M42 is impossible\n",
    }
  })
}
