// These tests run the real main on a simulated machine. They cover the command line, what's refused
// and lost output. The reports are tested in the same way, in end_to_end/.
import server/scenarios { CommandResult, run_command, start_command }
import ./testing/texts { oven, tension }

pub fn with_tool(scene: fn()) {
  scenarios.run(main, autostart: false, files: [("oven", oven), ("tension", tension)], scene)
}

// The numbers on a report's lines such as "  Tn = 224 s".
pub fn printed_settings(text: Str) -> Text {
  text.lines().filter_map(line => line.cut_text(" = ").1?.cut(' ').0).join(" ")
}

fn refusal(message: Str) -> CommandResult {
  CommandResult { exit_code: 2, stderr: "looptune: {message}\n" }
}

test "a wrong command line is refused" with scenarios {
  with_tool(() => {
    ran = run_command(each("", "tune", "tune oven 40", "optimize oven"))
    expect ran.exit_code == 2 and ran.stdout == ""
  })
}

test "the help describes --cautious" with scenarios {
  with_tool(() => {
    expect run_command(each("--help", "tune --help")).stdout.contains("--cautious PERCENT")
  })
}

test "--cautious takes one whole number from 1 to 99, and only with tune" with scenarios {
  with_tool(() => {
    for value in [
      "", "0", "100", "-5", "50,5", "50.0", "50%", "5e1", "0x32", "half", "50 --cautious 30",
    ] {
      ran = run_command("tune oven --cautious {value}")
      expect ran.exit_code == 2 and ran.stdout == "" and ran.stderr.contains("--cautious")
    }

    checked =
      run_command(each("check --cautious 50 oven 40 300 20", "check oven 40 300 20 --cautious 50"))
    expect checked.exit_code == 2 and checked.stdout == "" and checked.stderr.contains("--cautious")
  })
}

test "check takes only settings that can be keyed in" with scenarios {
  with_tool(() => {
    expect run_command("check oven 8,05 1 1")
      == refusal("Xp: 8,05 isn't a multiple of 0,1 from 1,0 to 999,9")
    expect run_command("check oven 8 x 1") == refusal("Tn: \"x\" isn't a number")
    expect run_command("check oven 8 1") == refusal("expected a value for each of Xp, Tn, Tv")
    expect run_command("check oven 8 1.200 1").stderr.contains("could mean thousands")
    expect run_command("check tension 1.125 1").stdout.contains("Kp = 1.125\n")
  })
}

test "check doesn't round a band that's between two steps" with scenarios {
  input = """
    [controller]
    form = ideal
    Xp = 1 to 999,9 step 0,1 K
    Tn = 1 to 9999 step 1 s
    [requirements]
    peak sensitivity = 1,6
    noise gain = 30
    [condition Folie]
    gain = 2,4
    lags = 180 s, 25 s
    dead time = 20 s
    """
  with_tool(() => {
    expect run_command("check - 80,05 200", input: input)
      == refusal("Xp: 80,05 isn't a multiple of 0,1 from 1,0 to 999,9")
  })
}

test "with decimal commas, check doesn't take 1.200 for 1,2" with scenarios {
  input = oven.replace("Tv = 0 to 999 step 1 s", "Tv = 0 to 9999 step 0,001 s")
  with_tool(() => {
    expect run_command("check - 40 300 1.200", input: input).stderr.contains("could mean thousands")
    expect run_command("check - 40 300 1,200", input: input).stdout.contains("Tv = 1,200 s\n")
  })
}

test "a file that's missing or wrong" with scenarios {
  with_tool(() => {
    expect run_command("check x 1 1") == refusal("\"x\": no such file or folder")
    expect run_command("check - 1 1") == refusal("there's no [controller]")
    expect run_command("check - 1 1", input: oven.replace("2,4", "0"))
      == refusal("line 18: gain: can't be 0")
  })
}

test "a lag of 1.200 s is refused, even in a file with no decimal commas" with scenarios {
  input = """
    [controller]
    form = ideal
    Xp = 1 to 999 step 1 K
    Tn = 1 to 9999 step 1 s
    [requirements]
    peak sensitivity = 2
    noise gain = 30
    [condition Folie]
    gain = 2
    lags = 1.200 s, 25 s
    dead time = 20 s
    """
  with_tool(() => {
    expect run_command("tune -", input: input) == refusal(
      `line 10: lags: "1.200" could mean thousands: leave the point out, or add a 0 if it marks decimals`
    )
  })
}

test "a list of lags that ends in a comma is refused, also before a comment" with scenarios {
  input = oven.replace("9 min, 45 s, 10 s", each("9 min,", "9 min, # 3 min, 45 s"))
  with_tool(() => {
    expect run_command("tune -", input: input)
      == refusal("line 29: lags: ends in a comma, so the rest of the list may be missing")
  })
}

test "a limit needs a disturbance, and a disturbance needs a tolerance" with scenarios {
  input = oven.replace("[requirements]", "[requirements]\nswing back = 10")
  with_tool(() => {
    expect run_command("tune -", input: input)
      == refusal("line 12: swing back: needs a [disturbance] section")
    expect run_command("check - 40 300 20", input: input + "[disturbance]\nload step = 6")
      == refusal("line 32: [disturbance] needs a line for tolerance")
  })
}

test "whatever output is lost, the exit code is 3" with scenarios {
  command = each(
    "check oven 40 300 20",
    "check oven 8 300 20",
    "tune tension",
    "tune tension --cautious 50",
    "--help",
    "-h",
    "help",
    "help check",
    "tune --help",
  )

  with_tool(() => {
    process = start_command(command)
    process.close_output()
    expect process.wait_for_exit(1s) == 3
  })
}
