// These tests run the real main on a simulated machine.
import random
import server/scenarios { CommandResult, run_command, start_command }
import ./audit
import ./model { sampled_count, spread }
import ./sheets { Convention, Sheet, millionths }
import ./stepped
import ./texts { oven, oven_load, tension, with_disturbance }

fn with_tool(scene: fn()) {
  scenarios.run(main, autostart: false, files: [("oven", oven), ("tension", tension)], scene)
}

fn check_command(sheet: Sheet, values: [Int]) -> Text { "check - {sheet.words(values).join(" ")}" }

fn refusal(message: Str) -> CommandResult {
  CommandResult { exit_code: 2, stderr: "looptune: {message}\n" }
}

test "check shows each condition's margins, and what fails" with scenarios {
  expected = """
    These settings FAIL:
      Xp = 8,0 %
      Tn = 300 s
      Tv = 20 s

    condition      loop    gain margin  phase margin  peak sensitivity
    (required)     stable         >= 2        >= 45°            <= 1,6
    Folie dünn     stable         1,89         43,4°              2,37
    Papier         stable         3,57         58,0°              1,56
    Karton schwer  stable         4,56         49,2°              1,55

    The noise gain is 28,13, within the limit of 30.
    Folie dünn fails on gain margin, phase margin, peak sensitivity.

    """
  with_tool(() => {
    expect run_command("check oven 8 300 20") == CommandResult { exit_code: 1, stdout: expected }
  })
}

test "check passes good settings, and says which way the controller has to act" with scenarios {
  with_tool(() => {
    heating = run_command("check oven 40 300 20")
    expect heating.exit_code == 0 and heating.stdout.starts_with("These settings pass:\n")
    expect heating.stdout.contains("the output must fall as the measurement rises")

    cooling = run_command("check - 40 300 20", input: oven.replace("\ngain = ", "\ngain = -"))
    expect cooling == CommandResult { stdout: heating.stdout.replace("must fall", "must rise") }
  })
}

test "check fails settings that are unstable, inconclusive or noisy" with scenarios {
  (arguments, input, reason) = each(
    ("1 30 200", "{oven}", "Papier is unstable, with 2 poles in the right half-plane."),
    (
      "10 300 20",
      oven.replace("5 min, 30 s", "none"),
      "Papier has an inconclusive stability count",
    ),
    ("40 300 20", oven.replace("gain = 30", "gain = 5"), "is 5,63, above the limit of 5."),
  )

  with_tool(() => {
    ran = run_command("check - {arguments}", input: input)
    expect ran.exit_code == 1 and ran.stdout.starts_with("These settings FAIL:\n")
    expect ran.stdout.contains(reason)
  })
}

test "check takes only settings that can be keyed in" with scenarios {
  with_tool(() => {
    expect run_command("check oven 8,05 1 1")
      == refusal("Xp: 8,05 isn't a multiple of 0,1 from 1,0 to 999,9")
    expect run_command("check oven 8 x 1") == refusal("Tn: \"x\" isn't a number")
    expect run_command("check oven 8 1") == refusal("expected a value for each of Xp, Tn, Tv")
    expect run_command("check oven 8 1.200 1").stderr.contains("could mean thousands")
    expect run_command("check tension 1.125 1").stdout.contains("Kp = 1.125\n")
  })
}

test "a file that's missing or wrong" with scenarios {
  with_tool(() => {
    expect run_command("check x 1 1") == refusal("\"x\": no such file or folder")
    expect run_command("check - 1 1") == refusal("there's no [controller]")
    expect run_command("check - 1 1", input: oven.replace("2,4", "0"))
      == refusal("line 18: gain: can't be 0")
  })
}

test "a wrong command line is refused" with scenarios {
  with_tool(() => {
    ran = run_command(each("", "tune", "tune oven 40", "optimize oven"))
    expect ran.exit_code == 2 and ran.stdout == ""
  })
}

test "whatever output is lost, the exit code is 3" with scenarios {
  command = each(
    "check oven 40 300 20",
    "check oven 8 300 20",
    "tune tension",
    "tune tension --cautious 50",
    "--help",
    "-h",
    "help",
    "help check",
    "tune --help",
  )

  with_tool(() => {
    process = start_command(command)
    process.close_output()
    expect process.wait_for_exit(1s) == 3
  })
}

test "a condition's name can't rewrite the report on the terminal" with scenarios {
  with_tool(() => {
    input = oven.replace("[condition ", "[condition \u{1b}[2J")
    ran = run_command("check - {each("40 300 20", "8 300 20")}", input: input)
    expect ran.stdout.contains("2JPapier") and not ran.stdout.contains("\u{1b}")
  })
}

// The numbers on a report's lines such as "  Tn = 224 s".
fn printed_settings(text: Str) -> Text {
  text.lines().filter_map(line => line.cut_text(" = ").1?.cut(' ').0).join(" ")
}

test "the settings that tune prints pass check, with the same figures" with scenarios {
  file = each("oven", "tension")
  with_tool(() => {
    tuned = run_command("tune {file}")
    expect tuned.exit_code == 0
    expect run_command("check {file} {printed_settings(tuned.stdout)}") == CommandResult {
      stdout: tuned.stdout.replace("Recommended settings", "These settings pass"),
    }
  })
}

test "if nothing passes, tune prints no settings, and says which condition fails" with scenarios {
  with_tool(() => {
    ran = run_command("tune -", input: tension.replace("gain = 18", "gain = 18000000"))
    expect ran.exit_code == 1 and ran.stdout.starts_with("No settings were found that pass.")
    expect printed_settings(ran.stdout) == ""
    expect ran.stdout.contains("aluminium foil is unstable")
  })
}

test "tune prints the settings, the margins and the limiting condition" with scenarios {
  expected = """
    Recommended settings:
      Xp = 13,1 %
      Tn = 224 s
      Tv = 20 s
      The form is ideal, and the output must fall as the measurement rises.

    condition      loop    gain margin  phase margin  peak sensitivity
    (required)     stable         >= 2        >= 45°            <= 1,6
    Folie dünn     stable         3,11         62,1°              1,60
    Papier         stable         5,85         62,7°              1,33
    Karton schwer  stable         7,17         45,0°              1,50

    The noise gain is 17,18, within the limit of 30.

    Limiting condition: Karton schwer
      With 0,1 % more integral action, it fails on phase margin.
      With Xp one step lower, Folie dünn fails on peak sensitivity.
      With Tn one step lower, Karton schwer fails on phase margin.
      With Tv one step higher, Folie dünn fails on peak sensitivity.

    """
  with_tool(() => {
    expect run_command("tune oven") == CommandResult { stdout: expected }
  })
}

test "figures beyond the usual scale" with scenarios {
  with_tool(() => {
    // The foil's loop turns unstable a little above this Ki.
    expect run_command("check tension 0.001 0.5").stdout.contains("> 100.00\n")

    gentle = run_command("check tension 0.001 0.001").stdout
    expect gentle.contains("stable     > 100.00") and gentle.contains("noise gain is 0.001000,")
  })
}

test "what check says of a generated file is true by the model" (convention: Convention, seed: u64)
    with scenarios {
  set_time_limit(120s)
  var rng = random.new(seed)
  sheet = Sheet.draw(edit rng, convention)
  values = sheet.draw_values(edit rng)
  with_tool(() => {
    ran = run_command(check_command(sheet, values), input: sheet.text())
    has_passed = ran.stdout.starts_with("These settings pass:\n")
    expect has_passed or ran.stdout.starts_with("These settings FAIL:\n")
    expect ran.exit_code == (if has_passed { 0 } else { 1 }) and ran.stderr == ""
    expect audit.printed_values(sheet, ran.stdout) == values
    audit.expect_verdict(sheet, values, has_passed)
    audit.expect_evaluation(sheet, values, ran.stdout)
    if has_passed {
      audit.expect_action(sheet, ran.stdout)
      audit.expect_limits(sheet, values, ran.stdout)
    }
  })
}

test "what tune prints for a generated file is safe by the model" (
  convention: Convention,
  seed: u64,
) with scenarios {
  set_time_limit(120s)
  var rng = random.new(seed)
  sheet = Sheet.draw(edit rng, convention)
  with_tool(() => {
    ran = run_command("tune -", input: sheet.text())
    has_passed = ran.stdout.starts_with("Recommended settings:\n")
    expect has_passed or ran.stdout.starts_with("No settings were found that pass.")
    expect ran.exit_code == (if has_passed { 0 } else { 1 }) and ran.stderr == ""
    values = if has_passed { audit.printed_values(sheet, ran.stdout) } else { sheet.weakest() }
    audit.expect_verdict(sheet, values, has_passed)
    audit.expect_evaluation(sheet, values, ran.stdout)
    if has_passed {
      audit.expect_action(sheet, ran.stdout)
      audit.expect_limits(sheet, values, ran.stdout)
    } else {
      expect not ran.stdout.contains(" = ")
    }
  })
}

test "a token derivative doesn't let a high gain past the noise limit" with scenarios {
  // Within a second of a jump of one unit, Kp 12,4 moves the output by 12,4 percent.
  input = """
    [controller]
    form = series
    Kp = 0,1 to 100 step 0,1
    Tn = 1 to 9999 step 1 s
    Tv = 0 to 999 step 0,01 s
    filter = 0,2 s
    [requirements]
    peak sensitivity = 1,6
    noise gain = 1
    [condition A]
    gain = 1
    lags = 10 min, 10 s
    dead time = 10 s
    """
  with_tool(() => {
    checked = run_command("check - 12,4 91 0,01", input: input)
    expect checked.exit_code == 1 and checked.stdout.contains("is 12,37, above the limit of 1.")
    expect run_command("tune -", input: input).stdout.contains("Kp = 1,0\n")
  })
}

test "with decimal commas, check doesn't take 1.200 for 1,2" with scenarios {
  input = oven.replace("Tv = 0 to 999 step 1 s", "Tv = 0 to 9999 step 0,001 s")
  with_tool(() => {
    expect run_command("check - 40 300 1.200", input: input).stderr.contains("could mean thousands")
    expect run_command("check - 40 300 1,200", input: input).stdout.contains("Tv = 1,200 s\n")
  })
}

const foil_and_board: Str = """
  [controller]
  form = ideal
  Kp = 2 to 5 step 0,5
  Tn = 60 to 200 step 10 s
  Tv = 0 to 60 step 10 s
  filter = ratio 8
  [requirements]
  peak sensitivity = 1,8
  noise gain = 120
  [condition Folie]
  gain = 1,5
  lags = 120 s, 60 s, 20 s
  dead time = 5 s
  [condition Karton]
  gain = 1,1
  lags = 200 s, 70 s, 20 s
  dead time = 8 s
  """

test "with no limit stated, a disturbance only adds its table" with scenarios {
  input = with_disturbance(foil_and_board, tolerance: "0,34")
  expected = """
    Recommended settings:
      Kp = 3,5
      Tn = 100 s
      Tv = 40 s
      The form is ideal, and the output must fall as the measurement rises.

    condition   loop    gain margin  phase margin  peak sensitivity
    (required)  stable            -             -            <= 1,8
    Folie       stable         3,68         44,9°              1,79
    Karton      stable         6,43         34,5°              1,76

    condition   load step  peak deviation  swing back  recovery time
    (required)          -               -           -              -
    Folie             5 %            1,13         6 %          220 s
    Karton            5 %            1,02        32 %          294 s

    The noise gain is 31,50, within the limit of 120.

    Limiting condition: Karton
      With 2,5 % more integral action, it fails on peak sensitivity.
      With Kp one step higher, Folie fails on peak sensitivity.
      With Tn one step lower, Karton fails on peak sensitivity.
      With Tv one step higher, Folie fails on peak sensitivity.

    """
  with_tool(() => {
    expect run_command("tune -", input: input) == CommandResult { stdout: expected }
  })
}

test "check fails on the limits, and lists them after the margins" with scenarios {
  input = """
    [controller]
    form = series
    Xp = 1 to 999,9 step 0,1 %
    Tn = 0 to 99 step 0,1 min
    Tv = 0 to 20 step 0,1 min
    span = 200
    filter = 4 s
    [requirements]
    gain margin = 2
    phase margin = 45
    noise gain = 40
    peak deviation = 1,7
    swing back = 10
    recovery time = 5 min
    [disturbance]
    load step = 8
    tolerance = 0,72
    [condition Sommer]
    gain = -1,4
    lags = 120 s, 30 s
    dead time = 15 s
    [condition Winter]
    gain = -0,77
    lags = 300 s, 40 s
    dead time = 25 s
    """
  expected = """
    These settings FAIL:
      Xp = 16,0 %
      Tn = 1,6 min
      Tv = 0,4 min

    condition   loop    gain margin  phase margin  peak sensitivity
    (required)  stable         >= 2        >= 45°                 -
    Sommer      stable         2,64         44,1°              1,91
    Winter      stable         6,61         36,9°              1,76

    condition   load step  peak deviation  swing back  recovery time
    (required)          -          <= 1,7     <= 10 %       <= 300 s
    Sommer            8 %            1,96         0 %          162 s
    Winter            8 %            1,37        23 %          311 s

    The noise gain is 18,75, within the limit of 40.
    Sommer fails on phase margin, peak deviation.
    Winter fails on phase margin, swing back, recovery time.

    """
  with_tool(() => {
    expect run_command("check - 16,0 1,6 0,4", input: input)
      == CommandResult { exit_code: 1, stdout: expected }
  })
}

test "a condition's own load step, a pure dead time and an unstable loop" with scenarios {
  input = """
    [controller]
    form = parallel
    Kp = 0,01 to 10 step 0,01
    Ki = 0,01 to 10 step 0,01 /s
    [requirements]
    peak sensitivity = 2
    noise gain = 1
    swing back = 5
    [disturbance]
    load step = 8
    tolerance = 0,7
    [condition Band]
    gain = 2,29
    lags = none
    dead time = 0,5 s
    [condition Vlies]
    gain = 1,2
    lags = 1,5 s
    dead time = 0,2 s
    load step = 0,5
    [condition Alu]
    gain = 18
    lags = 0,9 s, 0,08 s
    dead time = 0,3 s
    """
  expected = """
    These settings FAIL:
      Kp = 0,15
      Ki = 0,45 /s

    condition   loop      gain margin  phase margin  peak sensitivity
    (required)  stable              -             -              <= 2
    Band        stable           2,52         78,6°              1,66
    Vlies       stable          46,03         59,2°              1,33
    Alu         unstable            -             -                 -

    condition   load step  peak deviation  swing back  recovery time
    (required)          -               -      <= 5 %              -
    Band              8 %            18,4         0 %         3,39 s
    Vlies           0,5 %           0,336        10 %            0 s
    Alu               8 %               -           -              -

    The noise gain is 0,1500, within the limit of 1.
    Vlies fails on swing back.
    Alu is unstable, with 2 poles in the right half-plane.

    """
  with_tool(() => {
    expect run_command("check - 0,15 0,45", input: input)
      == CommandResult { exit_code: 1, stdout: expected }
  })
}

test "a response that can't be followed is inconclusive, and fails every stated limit"
    with scenarios {
  input = """
    [controller]
    form = parallel
    Kp = 0 to 1 step 0,000001
    Ki = 0 to 1 step 0,01 /s
    [condition A]
    gain = 1
    lags = none
    dead time = 1 s
    [disturbance]
    load step = 1
    tolerance = 0,1
    [requirements]
    peak sensitivity = 1000000
    noise gain = 1

    """
  with_tool(() => {
    shown =
      run_command("check - 0,99999 0,01", input: input + "swing back = 100\nrecovery time = 999 h")
    expect shown.exit_code == 1
      and shown.stdout.ends_with("A fails on swing back, recovery time.\n")
    expect shown.stdout.contains("1 %    inconclusive  inconclusive   inconclusive\n")
    expect run_command("check - 0,99999 0,01", input: input).exit_code == 0
  })
}

test "tune keeps the swing back within its limit" with scenarios {
  changed = foil_and_board.replace("120 s", "110 s").replace("1,1\nlags = 200 s", "1\nlags = 225 s")
  input = with_disturbance(changed, ["swing back = 10"], load_step: "6", tolerance: "0,85")
  expected = """
    Recommended settings:
      Kp = 3,5
      Tn = 160 s
      Tv = 30 s
      The form is ideal, and the output must fall as the measurement rises.

    condition   loop    gain margin  phase margin  peak sensitivity
    (required)  stable            -             -            <= 1,8
    Folie       stable         4,20         43,4°              1,80
    Karton      stable         8,83         43,0°              1,59

    condition   load step  peak deviation  swing back  recovery time
    (required)          -               -     <= 10 %              -
    Folie             6 %            1,53         0 %          196 s
    Karton            6 %            1,28        10 %          301 s

    The noise gain is 31,50, within the limit of 120.

    Limiting condition: Karton
      With 0,8 % more integral action, it fails on swing back.
      With Kp one step higher, Folie fails on peak sensitivity.
      With Tn one step lower, Karton fails on swing back.
      With Tv one step higher, Folie fails on peak sensitivity.

    """
  with_tool(() => {
    expect run_command("tune -", input: input) == CommandResult { stdout: expected }
  })
}

test "a late swing out of the tolerance counts against the recovery time" with scenarios {
  input = """
    [controller]
    form = ideal
    Kp = 0,1 to 2 step 0,1
    Tn = 0,2 to 4 step 0,2 s
    [requirements]
    peak sensitivity = 1,8
    noise gain = 2
    recovery time = 5,5 s
    [disturbance]
    load step = 10
    tolerance = 0,2
    [condition PE]
    gain = 3,8
    lags = 1,6 s, 0,3 s
    dead time = 0,2 s
    """
  expected = """
    Recommended settings:
      Kp = 0,5
      Tn = 1,2 s
      The form is ideal, and the output must fall as the measurement rises.

    condition   loop    gain margin  phase margin  peak sensitivity
    (required)  stable            -             -            <= 1,8
    PE          stable         4,24         49,0°              1,64

    condition   load step  peak deviation  swing back  recovery time
    (required)          -               -           -       <= 5,5 s
    PE               10 %            12,7         1 %         3,98 s

    The noise gain is 0,5000, within the limit of 2.

    Limiting condition: PE
      With 17,0 % more integral action, it fails on recovery time.
      With Kp one step higher, PE fails on recovery time.
      With Tn one step lower, PE fails on recovery time.

    """
  with_tool(() => {
    expect run_command("tune -", input: input) == CommandResult { stdout: expected }
  })
}

test "if only the limits stand in the way, tune shows how far off they are" with scenarios {
  limits = ["peak deviation = 1", "recovery time = 3600 s"]
  input = with_disturbance(foil_and_board, limits, tolerance: "0,84")
  expected = """
    No settings were found that pass. This is how the strongest settings that keep the margins and the noise limit do:

    condition   loop    gain margin  phase margin  peak sensitivity
    (required)  stable            -             -            <= 1,8
    Folie       stable         3,68         44,9°              1,79
    Karton      stable         6,43         34,5°              1,76

    condition   load step  peak deviation  swing back  recovery time
    (required)          -            <= 1           -      <= 3600 s
    Folie             5 %            1,13         6 %          165 s
    Karton            5 %            1,02        32 %          229 s

    The noise gain is 31,50, within the limit of 120.
    Folie fails on peak deviation.
    Karton fails on peak deviation.

    """
  with_tool(() => {
    expect run_command("tune -", input: input) == CommandResult { exit_code: 1, stdout: expected }
  })
}

test "with limits, tune still evaluates the weakest settings if none keep the margins"
    with scenarios {
  input = with_disturbance(tension.replace("gain = 18", "gain = 18000000"), ["swing back = 10"])
  with_tool(() => {
    ran = run_command("tune -", input: input)
    expect ran.exit_code == 1 and printed_settings(ran.stdout) == ""
    expect ran.stdout.contains("the controller's weakest settings")
      and ran.stdout.contains("<= 10 %")
  })
}

test "a limit needs a disturbance, and a disturbance needs a tolerance" with scenarios {
  input = oven.replace("[requirements]", "[requirements]\nswing back = 10")
  with_tool(() => {
    expect run_command("tune -", input: input)
      == refusal("line 12: swing back: needs a [disturbance] section")
    expect run_command("check - 40 300 20", input: input + "[disturbance]\nload step = 6")
      == refusal("line 32: [disturbance] needs a line for tolerance")
  })
}

// Takes the peak deviation, the swing back and the recovery time, in millionths.
fn limit_lines(sheet: Sheet, limits: [Int]) -> List<Text> {
  [
    "peak deviation = {sheet.spell(limits[0])}",
    "swing back = {sheet.spell(limits[1])}",
    "recovery time = {sheet.spell(limits[2])} s",
  ]
}

test "what check says of a generated file's load step is true by the slow model" (
  convention: Convention,
  seed: u64,
  shares: [u8; 4],
  has_own_step: Bool,
) with scenarios {
  set_time_limit(120s)
  var rng = random.new(seed)
  sheet = Sheet.draw(edit rng, convention)
  values = sheet.draw_values(edit rng)
  (pid, product) = (sheet.pid(values), sheet.products[sheet.products.size - 1])
  if sampled_count(pid, product.process()) != 0 { return }
  record = stepped.record(pid, product.process(), 1e-5, 40.0, 200_000) else return
  step = if has_own_step { 700.0 } else { 400.0 }
  tolerance = millionths(step * record.peak() * spread(shares[3], 0.01, 1.5))
  ranges = audit.figure_ranges(record, step, sheets.real(tolerance))
  var limits = List.filled_by(3, at => 1 + millionths(ranges[at].1 * spread(shares[at], 0.9, 1.2)))
  limits[1] = min(limits[1], 100_000_000)

  lines = limit_lines(sheet, limits).reversed()
  input = with_disturbance(sheet.text(), lines, load_step: "400", tolerance: sheet.spell(tolerance))
    + if has_own_step { "load step = 700" } else { "" }
  with_tool(() => {
    ran = run_command(check_command(sheet, values), input: input)
    audit.expect_figures(sheet, product, ranges, limits, ran.stdout)
    for at, (least, _) in ranges {
      if least > sheets.real(limits[at]) { expect ran.exit_code == 1 }
    }
  })
}

// The option adds just a heading and these indented lines to the report.
fn expect_added(input: Str, percent: Int, heading: Str, lines: [Str]) {
  plain = run_command("tune -", input: input)
  expect run_command("tune - --cautious {percent}", input: input)
    == CommandResult { stdout: "{plain.stdout}\n{heading}\n  {lines.join("\n  ")}\n" }
}

fn expect_start(input: Str, percent: Int, settings: [Str]) {
  heading = "Recommended for a cautious start, at {percent} % of the gain:"
  expect_added(input, percent, heading, settings)
}

fn expect_no_start(input: Str, percent: Int, reasons: [Str]) {
  heading = "No cautious start is recommended at {percent} % of the gain."
  expect_added(input, percent, heading, reasons)
}

test "a cautious start follows the report" with scenarios {
  with_tool(() => expect_start(oven, 50, ["Xp = 26,2 %", "Tn = 224 s", "Tv = 20 s"]))
}

test "--cautious goes before or after the file, and leaves the repeats alone" with scenarios {
  input = """
    [controller]
    form = series
    Kp = 0,1 to 2 step 0,1 
    repeats = 0,2 to 2 step 0,2 /min
    Tv = 0 to 30 step 10 s
    filter = ratio 8
    [requirements]
    peak sensitivity = 1,6
    noise gain = 20
    [condition Kühlwalze]
    gain = -1,2
    lags = 70 s, 20 s
    dead time = 40 s
    """
  with_tool(() => {
    expect_start(input, 70, ["Kp = 0,2", "repeats = 1,6 /min", "Tv = 30 s"])
    expect run_command("tune --cautious 70 -", input: input)
      == run_command("tune - --cautious 70", input: input)
  })
}

test "a cautious start in the parallel form, unless Kp or Ki comes to 0" with scenarios {
  input = """
    [controller]
    form = parallel
    Kp = 0 to 0,3 step 0,01 
    Ki = 0 to 0,5 step 0,02 /s
    Kd = 0 to 0,06 step 0,01 s
    filter = 0,05 s
    [requirements]
    peak sensitivity = 1,5
    noise gain = 1
    [condition PE]
    gain = 4,5
    lags = 0,8 s, 0,2 s
    dead time = 0,4 s
    [condition Alu]
    gain = 6
    lags = 0,6 s, 0,2 s
    dead time = 0,4 s
    """
  with_tool(() => {
    expect_start(input, 40, ["Kp = 0,05", "Ki = 0,10 /s", "Kd = 0,01 s"])
    expect_start(input, 8, ["Kp = 0,01", "Ki = 0,02 /s", "Kd = 0,00 s"])
    expect_no_start(input, 5, ["Kp would be out of range."])
    expect_no_start(input, 1, ["Kp would be out of range."])

    // With a finer step for one of them, only the other comes to 0.
    fine_kp = input.replace("0,3 step 0,01", "0,3 step 0,002")
    fine_ki = input.replace("0,5 step 0,02", "0,5 step 0,002")
    expect_no_start(fine_kp, 5, ["Ki would be out of range."])
    expect_no_start(fine_ki, 5, ["Kp would be out of range."])

    // Rounding takes a quarter off Kd, and that alone loses a margin.
    expect run_command("check - 0,12 0,24 0,03", input: input).exit_code == 1
    expect_no_start(input, 99, ["PE fails on peak sensitivity.", "Alu fails on peak sensitivity."])
  })
}

const band_machine: Str = """
  [controller]
  form = ideal
  Xp = 50 to 1500 step 10 K
  Tn = 20 to 200 step 10 s
  [requirements]
  gain margin = 2
  phase margin = 45
  peak sensitivity = 1,6
  noise gain = 30
  [condition Folie]
  gain = 2,4
  lags = 60 s, 10 s
  dead time = 45 s
  [condition Papier]
  gain = 1,8
  lags = 80 s, 10 s
  dead time = 50 s
  """

test "a cautious start's band is rounded up, and has to stay in its range" with scenarios {
  with_tool(() => {
    limited = with_disturbance(band_machine, ["swing back = 10"], tolerance: "0,5")
    expect_start(limited, 70, ["Xp = 730 K", "Tn = 50 s"])
    expect_no_start(band_machine, 10, ["Xp would be out of range."])
  })
}

test "a cautious start that would fail check isn't recommended, for check's reasons"
    with scenarios {
  set_time_limit(120s)
  roller = """
    [controller]
    form = ideal
    Kp = 1 to 20 step 1
    Tn = 10 to 200 step 10 s
    [requirements]
    gain margin = 2
    phase margin = 45
    noise gain = 30
    [condition Walze]
    gain = 1
    lags = 1000 s
    dead time = 10 s
    """
  too_weak: Str = """
    Folie dünn fails on peak deviation.
    Karton schwer fails on peak deviation, swing back, recovery time.
    """
  coarse = oven_load.replace("999 step 1 s\nfilter", "999 step 5 s\nfilter")
  (input, percent, settings, reasons) = each(
    (roller, 30, "6 70", "Walze fails on phase margin."),
    (oven_load, 50, "25,8 285 17", too_weak),
    (coarse[..], 50, "26 285 15", too_weak),
  )

  with_tool(() => {
    expect run_command("check - {settings}", input: input).stdout.ends_with("{reasons}\n")
    expect_no_start(input, percent, reasons.lines())
  })
}

test "if tune finds no settings, --cautious adds nothing" with scenarios {
  input = each(
    band_machine.replace("noise gain = 30", "noise gain = 0,01"),
    with_disturbance(band_machine, ["peak deviation = 1"], tolerance: "0,5"),
  )

  with_tool(() => {
    plain = run_command("tune -", input: input)
    expect plain.exit_code == 1 and plain.stdout.starts_with("No settings were found that pass.")
    expect run_command("tune - --cautious 50", input: input) == plain
  })
}

test "--cautious takes one whole number from 1 to 99, and only with tune" with scenarios {
  with_tool(() => {
    for value in [
      "", "0", "100", "-5", "50,5", "50.0", "50%", "5e1", "0x32", "half", "50 --cautious 30",
    ] {
      ran = run_command("tune oven --cautious {value}")
      expect ran.exit_code == 2 and ran.stdout == "" and ran.stderr.contains("--cautious")
    }

    checked =
      run_command(each("check --cautious 50 oven 40 300 20", "check oven 40 300 20 --cautious 50"))
    expect checked.exit_code == 2 and checked.stdout == "" and checked.stderr.contains("--cautious")
  })
}

test "the help describes --cautious" with scenarios {
  with_tool(() => {
    expect run_command(each("--help", "tune --help")).stdout.contains("--cautious PERCENT")
  })
}

test "a generated file's cautious start is weak enough and safe by the model" (
  convention: Convention,
  seed: u64,
) with scenarios {
  set_time_limit(120s)
  var rng = random.new(seed)
  sheet = Sheet.draw(edit rng, convention)
  percent = 1 + rng.below(99)
  with_tool(() => {
    plain = run_command("tune -", input: sheet.text())
    ran = run_command("tune - --cautious {percent}", input: sheet.text())
    added = ran.stdout.strip_prefix(plain.stdout) else panic("the report has changed")
    expect ran.exit_code == plain.exit_code and ran.stderr == ""
    if plain.exit_code == 0 {
      audit.expect_cautious_start(sheet, audit.printed_values(sheet, plain.stdout), percent, added)
    } else {
      expect added == ""
    }
  })
}

test "a list of lags that ends in a comma is refused, also before a comment" with scenarios {
  input = oven.replace("9 min, 45 s, 10 s", each("9 min,", "9 min, # 3 min, 45 s"))
  with_tool(() => {
    expect run_command("tune -", input: input)
      == refusal("line 29: lags: ends in a comma, so the rest of the list may be missing")
  })
}

test "a figure that passes isn't rounded past its margin or limit" with scenarios {
  var input = Text(oven_load)
  for (before, after) in [
    ("margin = 2", "margin = 3,342"),
    ("margin = 45", "margin = 55,31"),
    ("deviation = 3", "deviation = 2,475"),
    ("back = 5", "back = 2,5"),
    ("15 min", "879,9 s"),
  ] {
    input = input.replace(before, after)
  }

  expected = """
    These settings FAIL:
      Xp = 12,9 %
      Tn = 314 s
      Tv = 16 s

    condition      loop    gain margin  phase margin  peak sensitivity
    (required)     stable     >= 3,342     >= 55,31°            <= 1,6
    Folie dünn     stable        3,342         60,4°              1,60
    Papier         stable         5,95         67,0°              1,35
    Karton schwer  stable         6,95        55,31°              1,37

    condition      load step  peak deviation  swing back  recovery time
    (required)             -        <= 2,475    <= 2,5 %     <= 879,9 s
    Folie dünn           5 %            2,26         0 %          579 s
    Papier               5 %            1,91         0 %          614 s
    Karton schwer        8 %            2,48       2,5 %        879,9 s

    The noise gain is 17,44, within the limit of 30.
    Karton schwer fails on peak deviation.

    """
  with_tool(() => {
    expect run_command("check - 12,9 314 16", input: input)
      == CommandResult { exit_code: 1, stdout: expected }
  })
}

const fine_machine: Str = embed "../test/fine.txt"

test "only a figure that passes is shown as its limit" with scenarios {
  expected = """
    These settings FAIL:
      Xp = 4,4 K
      Ki = 540,000 /min
      Kd = 40,10 s

    condition   loop    gain margin  phase margin  peak sensitivity
    (required)  stable            -             -          <= 1,814
    A           stable         3,65         37,4°             1,814
    B           stable         3,70         37,3°              1,80
    C           stable         3,69         37,3°              1,81
    D           stable         3,69         37,4°              1,81

    condition   load step  peak deviation  swing back  recovery time
    (required)          -               -           -        <= 21 s
    A                 5 %           0,176        30 %         21,0 s
    B                 5 %           0,176        30 %         21,1 s
    C                 5 %           0,176        30 %         21,1 s
    D                 5 %           0,176        30 %         21,1 s

    The noise gain is 356,89, within the limit of 37710.
    B fails on recovery time.
    C fails on recovery time.
    D fails on recovery time.

    """
  with_tool(() => {
    expect run_command("check - 4,4 540 40,1", input: fine_machine)
      == CommandResult { exit_code: 1, stdout: expected }
  })
}

test "with requirements near a generated loop's figures, none that passes is shown beyond one" (
  convention: Convention,
  seed: u64,
) with scenarios {
  set_time_limit(120s)
  var rng = random.new(seed)
  var sheet = Sheet.draw(edit rng, convention)
  sheet.products.truncate(1)
  sheet.margins = [none, none, millionths(100.0)]
  command = check_command(sheet, sheet.draw_values(edit rng))
  shares = List.filled_by(6, _ => 1.0 + (2.0 * rng.float() - 1.0).powi(3) * 0.01)
  with_tool(() => {
    plain = run_command(command, input: with_disturbance(sheet.text())).stdout
    shown = audit.shown_figures(sheet, sheet.products[0], plain) else return
    near = List.filled_by(6, at => max(millionths(shown[at] * shares[at]), 1))
    fitted = Sheet { ..sheet, margins: [max(near[0], 1_000_001), near[1], max(near[2], 1_000_001)] }

    limits = limit_lines(sheet, [near[3], min(near[4], 100_000_000), near[5]])
    ran = run_command(command, input: with_disturbance(fitted.text(), limits))
    audit.expect_no_false_alarm(sheet, sheet.products[0], plain, ran.stdout)
  })
}
