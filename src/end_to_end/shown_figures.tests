// How the report shows a figure that's off its scale, or close to its margin or limit.
import server/scenarios { CommandResult, run_command }
import /src/main { with_tool }
import /src/testing/texts { oven_load }

test "figures beyond the usual scale" with scenarios {
  with_tool(() => {
    // The foil's loop turns unstable a little above this Ki.
    expect run_command("check tension 0.001 0.5").stdout.contains("> 100.00\n")

    gentle = run_command("check tension 0.001 0.001").stdout
    expect gentle.contains("stable     > 100.00") and gentle.contains("noise gain is 0.001000,")
  })
}

const winder: Str = """
  [controller]
  form = parallel
  Kp = 0.001 to 10 step 0.001
  Ki = 0.001 to 10 step 0.001 /s
  [requirements]
  gain margin = 2.5
  phase margin = 55
  noise gain = 0.5
  [condition PE film]
  gain = 4.5
  lags = 1.6 s, 0.08 s
  dead time = 0.06 s
  [condition aluminium foil]
  gain = 18
  lags = 0.9 s, 0.08 s
  dead time = 0.04 s
  """

test "a gain margin above 100 is shown as beyond the scale" with scenarios {
  expected = """
    These settings pass:
      Kp = 0.040
      Ki = 0.050 /s
      The form is parallel, and the output must fall as the measurement rises.

    condition       loop    gain margin  phase margin  peak sensitivity
    (required)      stable       >= 2.5        >= 55°                 -
    PE film         stable     > 100.00         79.0°              1.09
    aluminium foil  stable        33.15         80.8°              1.09

    The noise gain is 0.0400, within the limit of 0.5.

    Limiting condition: aluminium foil
      With 127.4 % more integral action, it fails on phase margin.

    """
  with_tool(() => {
    expect run_command("check - 0.04 0.05", input: winder) == CommandResult { stdout: expected }
  })
}

test "a gain margin that keeps a required one above 100 is shown as that" with scenarios {
  input = winder.replace("gain margin = 2.5", "gain margin = 150").replace(".", ",")
  expected = """
    These settings FAIL:
      Kp = 0,024
      Ki = 0,020 /s

    condition       loop    gain margin  phase margin  peak sensitivity
    (required)      stable       >= 150        >= 55°                 -
    PE film         stable          150         87,2°              1,03
    aluminium foil  stable        57,39         92,9°              1,05

    The noise gain is 0,0240, within the limit of 0,5.
    aluminium foil fails on gain margin.

    """
  with_tool(() => {
    expect run_command("check - 0,024 0,02", input: input)
      == CommandResult { exit_code: 1, stdout: expected }
  })
}

test "a figure that passes isn't rounded past its margin or limit" with scenarios {
  var input = Text(oven_load)
  for (before, after) in [
    ("margin = 2", "margin = 3,342"),
    ("margin = 45", "margin = 55,31"),
    ("deviation = 3", "deviation = 2,475"),
    ("back = 5", "back = 2,5"),
    ("15 min", "879,9 s"),
  ] {
    input = input.replace(before, after)
  }

  expected = """
    These settings FAIL:
      Xp = 12,9 %
      Tn = 314 s
      Tv = 16 s

    condition      loop    gain margin  phase margin  peak sensitivity
    (required)     stable     >= 3,342     >= 55,31°            <= 1,6
    Folie dünn     stable        3,342         60,4°              1,60
    Papier         stable         5,95         67,0°              1,35
    Karton schwer  stable         6,95        55,31°              1,37

    condition      load step  peak deviation  swing back  recovery time
    (required)             -        <= 2,475    <= 2,5 %     <= 879,9 s
    Folie dünn           5 %            2,26         0 %          579 s
    Papier               5 %            1,91         0 %          614 s
    Karton schwer        8 %            2,48       2,5 %        879,9 s

    The noise gain is 17,44, within the limit of 30.
    Karton schwer fails on peak deviation.

    """
  with_tool(() => {
    expect run_command("check - 12,9 314 16", input: input)
      == CommandResult { exit_code: 1, stdout: expected }
  })
}

const fine_machine: Str = embed "../../test/fine.txt"

test "only a figure that passes is shown as its limit" with scenarios {
  expected = """
    These settings FAIL:
      Xp = 4,4 K
      Ki = 540,000 /min
      Kd = 40,10 s

    condition   loop    gain margin  phase margin  peak sensitivity
    (required)  stable            -             -          <= 1,814
    A           stable         3,65         37,4°             1,814
    B           stable         3,70         37,3°              1,80
    C           stable         3,69         37,3°              1,81
    D           stable         3,69         37,4°              1,81

    condition   load step  peak deviation  swing back  recovery time
    (required)          -               -           -        <= 21 s
    A                 5 %           0,176        30 %         21,0 s
    B                 5 %           0,176        30 %         21,1 s
    C                 5 %           0,176        30 %         21,1 s
    D                 5 %           0,176        30 %         21,1 s

    The noise gain is 356,89, within the limit of 37710.
    B fails on recovery time.
    C fails on recovery time.
    D fails on recovery time.

    """
  with_tool(() => {
    expect run_command("check - 4,4 540 40,1", input: fine_machine)
      == CommandResult { exit_code: 1, stdout: expected }
  })
}
