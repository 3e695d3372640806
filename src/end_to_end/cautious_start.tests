// What `--cautious` adds to the report of `tune`.
import server/scenarios { CommandResult, run_command }
import /src/main { with_tool }
import /src/testing/texts { oven, oven_load, with_disturbance }

// The option adds just a heading and these indented lines to the report.
fn expect_added(input: Str, percent: Int, heading: Str, lines: [Str]) {
  plain = run_command("tune -", input: input)
  expect run_command("tune - --cautious {percent}", input: input)
    == CommandResult { stdout: "{plain.stdout}\n{heading}\n  {lines.join("\n  ")}\n" }
}

fn expect_start(input: Str, percent: Int, settings: [Str]) {
  heading = "Recommended for a cautious start, at {percent} % of the gain:"
  expect_added(input, percent, heading, settings)
}

fn expect_no_start(input: Str, percent: Int, reasons: [Str]) {
  heading = "No cautious start is recommended at {percent} % of the gain."
  expect_added(input, percent, heading, reasons)
}

test "a cautious start follows the report" with scenarios {
  with_tool(() => expect_start(oven, 50, ["Xp = 26,2 %", "Tn = 224 s", "Tv = 20 s"]))
}

test "--cautious goes before or after the file, and leaves the repeats alone" with scenarios {
  input = """
    [controller]
    form = series
    Kp = 0,1 to 2 step 0,1 
    repeats = 0,2 to 2 step 0,2 /min
    Tv = 0 to 30 step 10 s
    filter = ratio 8
    [requirements]
    peak sensitivity = 1,6
    noise gain = 20
    [condition Kühlwalze]
    gain = -1,2
    lags = 70 s, 20 s
    dead time = 40 s
    """
  with_tool(() => {
    expect_start(input, 70, ["Kp = 0,2", "repeats = 1,6 /min", "Tv = 30 s"])
    expect run_command("tune --cautious 70 -", input: input)
      == run_command("tune - --cautious 70", input: input)
  })
}

test "a cautious start in the parallel form, unless Kp or Ki comes to 0" with scenarios {
  input = """
    [controller]
    form = parallel
    Kp = 0 to 0,3 step 0,01 
    Ki = 0 to 0,5 step 0,02 /s
    Kd = 0 to 0,06 step 0,01 s
    filter = 0,05 s
    [requirements]
    peak sensitivity = 1,5
    noise gain = 1
    [condition PE]
    gain = 4,5
    lags = 0,8 s, 0,2 s
    dead time = 0,4 s
    [condition Alu]
    gain = 6
    lags = 0,6 s, 0,2 s
    dead time = 0,4 s
    """
  with_tool(() => {
    expect_start(input, 40, ["Kp = 0,05", "Ki = 0,10 /s", "Kd = 0,01 s"])
    expect_start(input, 8, ["Kp = 0,01", "Ki = 0,02 /s", "Kd = 0,00 s"])
    expect_no_start(input, 5, ["Kp would be out of range."])
    expect_no_start(input, 1, ["Kp would be out of range."])

    // With a finer step for one of them, only the other comes to 0.
    fine_kp = input.replace("0,3 step 0,01", "0,3 step 0,002")
    fine_ki = input.replace("0,5 step 0,02", "0,5 step 0,002")
    expect_no_start(fine_kp, 5, ["Ki would be out of range."])
    expect_no_start(fine_ki, 5, ["Kp would be out of range."])

    // Rounding takes a quarter off Kd, and that alone loses a margin.
    expect run_command("check - 0,12 0,24 0,03", input: input).exit_code == 1
    expect_no_start(input, 99, ["PE fails on peak sensitivity.", "Alu fails on peak sensitivity."])
  })
}

const band_machine: Str = """
  [controller]
  form = ideal
  Xp = 50 to 1500 step 10 K
  Tn = 20 to 200 step 10 s
  [requirements]
  gain margin = 2
  phase margin = 45
  peak sensitivity = 1,6
  noise gain = 30
  [condition Folie]
  gain = 2,4
  lags = 60 s, 10 s
  dead time = 45 s
  [condition Papier]
  gain = 1,8
  lags = 80 s, 10 s
  dead time = 50 s
  """

test "a cautious start's band is rounded up, and has to stay in its range" with scenarios {
  with_tool(() => {
    limited = with_disturbance(band_machine, ["swing back = 10"], tolerance: "0,5")
    expect_start(limited, 70, ["Xp = 730 K", "Tn = 50 s"])
    expect_no_start(band_machine, 10, ["Xp would be out of range."])
  })
}

const roller: Str = """
  [controller]
  form = ideal
  Kp = 1 to 20 step 1
  Tn = 10 to 200 step 10 s
  [requirements]
  gain margin = 2
  phase margin = 45
  noise gain = 30
  [condition Walze]
  gain = 1
  lags = 1000 s
  dead time = 10 s
  """

test "a cautious start that loses a margin is refused after the whole report" with scenarios {
  expected = """
    Recommended settings:
      Kp = 20
      Tn = 70 s
      The form is ideal, and the output must fall as the measurement rises.

    condition   loop    gain margin  phase margin  peak sensitivity
    (required)  stable         >= 2        >= 45°                 -
    Walze       stable         7.37         47.6°              1.32

    The noise gain is 20.00, within the limit of 30.

    Limiting condition: Walze
      With 11.8 % more integral action, it fails on phase margin.
      With Kp one step higher, it's out of range.
      With Tn one step lower, Walze fails on phase margin.

    No cautious start is recommended at 30 % of the gain.
      Walze fails on phase margin.

    """
  with_tool(() => {
    expect run_command("tune - --cautious 30", input: roller) == CommandResult { stdout: expected }
  })
}

test "a cautious start that's unstable is refused after the whole report" with scenarios {
  input = """
    [controller]
    form = ideal
    Kp = 5 to 100 step 5
    Tn = 4 to 20 step 4 s
    Tv = 0 to 1 step 1 s
    filter = ratio 20
    [requirements]
    peak sensitivity = 1,6
    noise gain = 2500
    [condition Kessel]
    gain = 100
    lags = 100 s, 100 s
    dead time = 0 s
    """
  expected = """
    Recommended settings:
      Kp = 100
      Tn = 4 s
      Tv = 1 s
      The form is ideal, and the output must fall as the measurement rises.

    condition   loop    gain margin  phase margin  peak sensitivity
    (required)  stable            -             -            <= 1,6
    Kessel      stable         4,40         43,9°              1,35

    The noise gain is 2100,00, within the limit of 2500.

    Limiting condition: Kessel
      With 57,8 % more integral action, it fails on peak sensitivity.
      With Kp one step higher, it's out of range.
      With Tn one step lower, it's out of range.
      With Tv one step higher, it's out of range.

    No cautious start is recommended at 5 % of the gain.
      Kessel is unstable, with 2 poles in the right half-plane.

    """
  with_tool(() => {
    expect run_command("tune - --cautious 5", input: input) == CommandResult { stdout: expected }
  })
}

test "a cautious start that would fail check isn't recommended, for check's reasons"
    with scenarios {
  set_time_limit(120s)
  too_weak: Str = """
    Folie dünn fails on peak deviation.
    Karton schwer fails on peak deviation, swing back, recovery time.
    """
  coarse = oven_load.replace("999 step 1 s\nfilter", "999 step 5 s\nfilter")
  (input, percent, settings, reasons) = each(
    (roller, 30, "6 70", "Walze fails on phase margin."),
    (oven_load, 50, "25,8 285 17", too_weak),
    (coarse[..], 50, "26 285 15", too_weak),
  )

  with_tool(() => {
    expect run_command("check - {settings}", input: input).stdout.ends_with("{reasons}\n")
    expect_no_start(input, percent, reasons.lines())
  })
}

test "if tune finds no settings, --cautious adds nothing" with scenarios {
  input = each(
    band_machine.replace("noise gain = 30", "noise gain = 0,01"),
    with_disturbance(band_machine, ["peak deviation = 1"], tolerance: "0,5"),
  )

  with_tool(() => {
    plain = run_command("tune -", input: input)
    expect plain.exit_code == 1 and plain.stdout.starts_with("No settings were found that pass.")
    expect run_command("tune - --cautious 50", input: input) == plain
  })
}
