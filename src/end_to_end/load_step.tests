// What `check` and `tune` report of the response to a load step, and of its limits.
import server/scenarios { CommandResult, run_command }
import /src/main { printed_settings, with_tool }
import /src/testing/texts { tension, with_disturbance }

test "check fails on the limits, and lists them after the margins" with scenarios {
  input = """
    [controller]
    form = series
    Xp = 1 to 999,9 step 0,1 %
    Tn = 0 to 99 step 0,1 min
    Tv = 0 to 20 step 0,1 min
    span = 200
    filter = 4 s
    [requirements]
    gain margin = 2
    phase margin = 45
    noise gain = 40
    peak deviation = 1,7
    swing back = 10
    recovery time = 5 min
    [disturbance]
    load step = 8
    tolerance = 0,72
    [condition Sommer]
    gain = -1,4
    lags = 120 s, 30 s
    dead time = 15 s
    [condition Winter]
    gain = -0,77
    lags = 300 s, 40 s
    dead time = 25 s
    """
  expected = """
    These settings FAIL:
      Xp = 16,0 %
      Tn = 1,6 min
      Tv = 0,4 min

    condition   loop    gain margin  phase margin  peak sensitivity
    (required)  stable         >= 2        >= 45°                 -
    Sommer      stable         2,64         44,1°              1,91
    Winter      stable         6,61         36,9°              1,76

    condition   load step  peak deviation  swing back  recovery time
    (required)          -          <= 1,7     <= 10 %       <= 300 s
    Sommer            8 %            1,96         0 %          162 s
    Winter            8 %            1,37        23 %          311 s

    The noise gain is 18,75, within the limit of 40.
    Sommer fails on phase margin, peak deviation.
    Winter fails on phase margin, swing back, recovery time.

    """
  with_tool(() => {
    expect run_command("check - 16,0 1,6 0,4", input: input)
      == CommandResult { exit_code: 1, stdout: expected }
  })
}

test "a condition's own load step, a pure dead time and an unstable loop" with scenarios {
  input = """
    [controller]
    form = parallel
    Kp = 0,01 to 10 step 0,01
    Ki = 0,01 to 10 step 0,01 /s
    [requirements]
    peak sensitivity = 2
    noise gain = 1
    swing back = 5
    [disturbance]
    load step = 8
    tolerance = 0,7
    [condition Band]
    gain = 2,29
    lags = none
    dead time = 0,5 s
    [condition Vlies]
    gain = 1,2
    lags = 1,5 s
    dead time = 0,2 s
    load step = 0,5
    [condition Alu]
    gain = 18
    lags = 0,9 s, 0,08 s
    dead time = 0,3 s
    """
  expected = """
    These settings FAIL:
      Kp = 0,15
      Ki = 0,45 /s

    condition   loop      gain margin  phase margin  peak sensitivity
    (required)  stable              -             -              <= 2
    Band        stable           2,52         78,6°              1,66
    Vlies       stable          46,03         59,2°              1,33
    Alu         unstable            -             -                 -

    condition   load step  peak deviation  swing back  recovery time
    (required)          -               -      <= 5 %              -
    Band              8 %            18,4         0 %         3,39 s
    Vlies           0,5 %           0,336        10 %            0 s
    Alu               8 %               -           -              -

    The noise gain is 0,1500, within the limit of 1.
    Vlies fails on swing back.
    Alu is unstable, with 2 poles in the right half-plane.

    """
  with_tool(() => {
    expect run_command("check - 0,15 0,45", input: input)
      == CommandResult { exit_code: 1, stdout: expected }
  })
}

// With a Kp just below 1, this loop is stable but rings on and on.
const pure_dead_time: Str = """
  [controller]
  form = parallel
  Kp = 0 to 1 step 0,000001
  Ki = 0 to 1 step 0,01 /s
  [requirements]
  peak sensitivity = 1000000
  noise gain = 1
  [condition A]
  gain = 1
  lags = none
  dead time = 1 s
  """

fn check_ringing_loop(limits: [Str]) -> CommandResult {
  input = with_disturbance(pure_dead_time, limits, load_step: "1", tolerance: "0,1")
  run_command("check - 0,99999 0,01", input: input)
}

test "a response that can't be followed is inconclusive, and fails every stated limit"
    with scenarios {
  with_tool(() => {
    shown = check_ringing_loop(["swing back = 100", "recovery time = 999 h"])
    expect shown.exit_code == 1
      and shown.stdout.ends_with("A fails on swing back, recovery time.\n")
    expect shown.stdout.contains("1 %    inconclusive  inconclusive   inconclusive\n")
    expect check_ringing_loop([]).exit_code == 0
  })
}

test "an inconclusive response still has its margins shown" with scenarios {
  expected = """
    These settings FAIL:
      Kp = 0,999990
      Ki = 0,01 /s

    condition   loop    gain margin  phase margin  peak sensitivity
    (required)  stable            -             -        <= 1000000
    A           stable         1,00         51,6°          > 100,00

    condition   load step  peak deviation    swing back  recovery time
    (required)          -               -      <= 100 %              -
    A                 1 %    inconclusive  inconclusive   inconclusive

    The noise gain is 1,0000, within the limit of 1.
    A fails on swing back.

    """
  with_tool(() => {
    expect check_ringing_loop(["swing back = 100"])
      == CommandResult { exit_code: 1, stdout: expected }
  })
}

const foil_and_board: Str = """
  [controller]
  form = ideal
  Kp = 2 to 5 step 0,5
  Tn = 60 to 200 step 10 s
  Tv = 0 to 60 step 10 s
  filter = ratio 8
  [requirements]
  peak sensitivity = 1,8
  noise gain = 120
  [condition Folie]
  gain = 1,5
  lags = 120 s, 60 s, 20 s
  dead time = 5 s
  [condition Karton]
  gain = 1,1
  lags = 200 s, 70 s, 20 s
  dead time = 8 s
  """

test "with no limit stated, a disturbance only adds its table" with scenarios {
  input = with_disturbance(foil_and_board, tolerance: "0,34")
  expected = """
    Recommended settings:
      Kp = 3,5
      Tn = 100 s
      Tv = 40 s
      The form is ideal, and the output must fall as the measurement rises.

    condition   loop    gain margin  phase margin  peak sensitivity
    (required)  stable            -             -            <= 1,8
    Folie       stable         3,68         44,9°              1,79
    Karton      stable         6,43         34,5°              1,76

    condition   load step  peak deviation  swing back  recovery time
    (required)          -               -           -              -
    Folie             5 %            1,13         6 %          220 s
    Karton            5 %            1,02        32 %          294 s

    The noise gain is 31,50, within the limit of 120.

    Limiting condition: Karton
      With 2,5 % more integral action, it fails on peak sensitivity.
      With Kp one step higher, Folie fails on peak sensitivity.
      With Tn one step lower, Karton fails on peak sensitivity.
      With Tv one step higher, Folie fails on peak sensitivity.

    """
  with_tool(() => {
    expect run_command("tune -", input: input) == CommandResult { stdout: expected }
  })
}

test "tune keeps the swing back within its limit" with scenarios {
  changed = foil_and_board.replace("120 s", "110 s").replace("1,1\nlags = 200 s", "1\nlags = 225 s")
  input = with_disturbance(changed, ["swing back = 10"], load_step: "6", tolerance: "0,85")
  expected = """
    Recommended settings:
      Kp = 3,5
      Tn = 160 s
      Tv = 30 s
      The form is ideal, and the output must fall as the measurement rises.

    condition   loop    gain margin  phase margin  peak sensitivity
    (required)  stable            -             -            <= 1,8
    Folie       stable         4,20         43,4°              1,80
    Karton      stable         8,83         43,0°              1,59

    condition   load step  peak deviation  swing back  recovery time
    (required)          -               -     <= 10 %              -
    Folie             6 %            1,53         0 %          196 s
    Karton            6 %            1,28        10 %          301 s

    The noise gain is 31,50, within the limit of 120.

    Limiting condition: Karton
      With 0,8 % more integral action, it fails on swing back.
      With Kp one step higher, Folie fails on peak sensitivity.
      With Tn one step lower, Karton fails on swing back.
      With Tv one step higher, Folie fails on peak sensitivity.

    """
  with_tool(() => {
    expect run_command("tune -", input: input) == CommandResult { stdout: expected }
  })
}

test "a late swing out of the tolerance counts against the recovery time" with scenarios {
  input = """
    [controller]
    form = ideal
    Kp = 0,1 to 2 step 0,1
    Tn = 0,2 to 4 step 0,2 s
    [requirements]
    peak sensitivity = 1,8
    noise gain = 2
    recovery time = 5,5 s
    [disturbance]
    load step = 10
    tolerance = 0,2
    [condition PE]
    gain = 3,8
    lags = 1,6 s, 0,3 s
    dead time = 0,2 s
    """
  expected = """
    Recommended settings:
      Kp = 0,5
      Tn = 1,2 s
      The form is ideal, and the output must fall as the measurement rises.

    condition   loop    gain margin  phase margin  peak sensitivity
    (required)  stable            -             -            <= 1,8
    PE          stable         4,24         49,0°              1,64

    condition   load step  peak deviation  swing back  recovery time
    (required)          -               -           -       <= 5,5 s
    PE               10 %            12,7         1 %         3,98 s

    The noise gain is 0,5000, within the limit of 2.

    Limiting condition: PE
      With 17,0 % more integral action, it fails on recovery time.
      With Kp one step higher, PE fails on recovery time.
      With Tn one step lower, PE fails on recovery time.

    """
  with_tool(() => {
    expect run_command("tune -", input: input) == CommandResult { stdout: expected }
  })
}

test "if only the limits stand in the way, tune shows how far off they are" with scenarios {
  limits = ["peak deviation = 1", "recovery time = 3600 s"]
  input = with_disturbance(foil_and_board, limits, tolerance: "0,84")
  expected = """
    No settings were found that pass. This is how the strongest settings that keep the margins and the noise limit do:

    condition   loop    gain margin  phase margin  peak sensitivity
    (required)  stable            -             -            <= 1,8
    Folie       stable         3,68         44,9°              1,79
    Karton      stable         6,43         34,5°              1,76

    condition   load step  peak deviation  swing back  recovery time
    (required)          -            <= 1           -      <= 3600 s
    Folie             5 %            1,13         6 %          165 s
    Karton            5 %            1,02        32 %          229 s

    The noise gain is 31,50, within the limit of 120.
    Folie fails on peak deviation.
    Karton fails on peak deviation.

    """
  with_tool(() => {
    expect run_command("tune -", input: input) == CommandResult { exit_code: 1, stdout: expected }
  })
}

test "with limits, tune still evaluates the weakest settings if none keep the margins"
    with scenarios {
  input = with_disturbance(tension.replace("gain = 18", "gain = 18000000"), ["swing back = 10"])
  with_tool(() => {
    ran = run_command("tune -", input: input)
    expect ran.exit_code == 1 and printed_settings(ran.stdout) == ""
    expect ran.stdout.contains("the controller's weakest settings")
      and ran.stdout.contains("<= 10 %")
  })
}
