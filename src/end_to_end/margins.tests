// What `check` and `tune` report of the margins and the noise gain.
import server/scenarios { CommandResult, run_command }
import /src/main { printed_settings, with_tool }
import /src/testing/texts { oven, tension }

test "check passes good settings, and says which way the controller has to act" with scenarios {
  with_tool(() => {
    heating = run_command("check oven 40 300 20")
    expect heating.exit_code == 0 and heating.stdout.starts_with("These settings pass:\n")
    expect heating.stdout.contains("the output must fall as the measurement rises")

    cooling = run_command("check - 40 300 20", input: oven.replace("\ngain = ", "\ngain = -"))
    expect cooling == CommandResult { stdout: heating.stdout.replace("must fall", "must rise") }
  })
}

test "check shows each condition's margins, and what fails" with scenarios {
  expected = """
    These settings FAIL:
      Xp = 8,0 %
      Tn = 300 s
      Tv = 20 s

    condition      loop    gain margin  phase margin  peak sensitivity
    (required)     stable         >= 2        >= 45°            <= 1,6
    Folie dünn     stable         1,89         43,4°              2,37
    Papier         stable         3,57         58,0°              1,56
    Karton schwer  stable         4,56         49,2°              1,55

    The noise gain is 28,13, within the limit of 30.
    Folie dünn fails on gain margin, phase margin, peak sensitivity.

    """
  with_tool(() => {
    expect run_command("check oven 8 300 20") == CommandResult { exit_code: 1, stdout: expected }
  })
}

test "check fails settings that are unstable, inconclusive or noisy" with scenarios {
  (arguments, input, reason) = each(
    ("1 30 200", "{oven}", "Papier is unstable, with 2 poles in the right half-plane."),
    (
      "10 300 20",
      oven.replace("5 min, 30 s", "none"),
      "Papier has an inconclusive stability count",
    ),
    ("40 300 20", oven.replace("gain = 30", "gain = 5"), "is 5,63, above the limit of 5."),
  )

  with_tool(() => {
    ran = run_command("check - {arguments}", input: input)
    expect ran.exit_code == 1 and ran.stdout.starts_with("These settings FAIL:\n")
    expect ran.stdout.contains(reason)
  })
}

test "an inconclusive stability count fails, and shows no margins" with scenarios {
  input = """
    [controller]
    form = parallel
    Kp = 0 to 10 step 0,01
    Ki = 0 to 10 step 0,01 /s
    [requirements]
    peak sensitivity = 2
    noise gain = 1
    [condition Band]
    gain = 4
    lags = none
    dead time = 0,5 s
    [condition Vlies]
    gain = 1,2
    lags = 1,5 s
    dead time = 0,2 s
    """
  expected = """
    These settings FAIL:
      Kp = 0,30
      Ki = 0,20 /s

    condition   loop          gain margin  phase margin  peak sensitivity
    (required)  stable                  -             -              <= 2
    Band        inconclusive            -             -                 -
    Vlies       stable              32,72         87,2°              1,05

    The noise gain is 0,3000, within the limit of 1.
    Band has an inconclusive stability count, which counts as a failure.

    """
  with_tool(() => {
    expect run_command("check - 0,3 0,2", input: input)
      == CommandResult { exit_code: 1, stdout: expected }
  })
}

test "tune prints the settings, the margins and the limiting condition" with scenarios {
  expected = """
    Recommended settings:
      Xp = 13,1 %
      Tn = 224 s
      Tv = 20 s
      The form is ideal, and the output must fall as the measurement rises.

    condition      loop    gain margin  phase margin  peak sensitivity
    (required)     stable         >= 2        >= 45°            <= 1,6
    Folie dünn     stable         3,11         62,1°              1,60
    Papier         stable         5,85         62,7°              1,33
    Karton schwer  stable         7,17         45,0°              1,50

    The noise gain is 17,18, within the limit of 30.

    Limiting condition: Karton schwer
      With 0,1 % more integral action, it fails on phase margin.
      With Xp one step lower, Folie dünn fails on peak sensitivity.
      With Tn one step lower, Karton schwer fails on phase margin.
      With Tv one step higher, Folie dünn fails on peak sensitivity.

    """
  with_tool(() => {
    expect run_command("tune oven") == CommandResult { stdout: expected }
  })
}

test "the settings that tune prints pass check, with the same figures" with scenarios {
  file = each("oven", "tension")
  with_tool(() => {
    tuned = run_command("tune {file}")
    expect tuned.exit_code == 0
    expect run_command("check {file} {printed_settings(tuned.stdout)}") == CommandResult {
      stdout: tuned.stdout.replace("Recommended settings", "These settings pass"),
    }
  })
}

test "if nothing passes, tune prints no settings, and says which condition fails" with scenarios {
  with_tool(() => {
    ran = run_command("tune -", input: tension.replace("gain = 18", "gain = 18000000"))
    expect ran.exit_code == 1 and ran.stdout.starts_with("No settings were found that pass.")
    expect printed_settings(ran.stdout) == ""
    expect ran.stdout.contains("aluminium foil is unstable")
  })
}

test "a token derivative doesn't let a high gain past the noise limit" with scenarios {
  // Within a second of a jump of one unit, Kp 12,4 moves the output by 12,4 percent.
  input = """
    [controller]
    form = series
    Kp = 0,1 to 100 step 0,1
    Tn = 1 to 9999 step 1 s
    Tv = 0 to 999 step 0,01 s
    filter = 0,2 s
    [requirements]
    peak sensitivity = 1,6
    noise gain = 1
    [condition A]
    gain = 1
    lags = 10 min, 10 s
    dead time = 10 s
    """
  with_tool(() => {
    checked = run_command("check - 12,4 91 0,01", input: input)
    expect checked.exit_code == 1 and checked.stdout.contains("is 12,37, above the limit of 1.")
    expect run_command("tune -", input: input).stdout.contains("Kp = 1,0\n")
  })
}

test "a condition's name can't rewrite the report on the terminal" with scenarios {
  with_tool(() => {
    input = oven.replace("[condition ", "[condition \u{1b}[2J")
    ran = run_command("check - {each("40 300 20", "8 300 20")}", input: input)
    expect ran.stdout.contains("2JPapier") and not ran.stdout.contains("\u{1b}")
  })
}
