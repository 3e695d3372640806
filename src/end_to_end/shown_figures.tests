// How the report shows a figure that's off its scale, or close to its margin or limit.
import server/scenarios { CommandResult, run_command }
import /src/main { with_tool }
import /src/texts { oven_load }

test "figures beyond the usual scale" with scenarios {
  with_tool(() => {
    // The foil's loop turns unstable a little above this Ki.
    expect run_command("check tension 0.001 0.5").stdout.contains("> 100.00\n")

    gentle = run_command("check tension 0.001 0.001").stdout
    expect gentle.contains("stable     > 100.00") and gentle.contains("noise gain is 0.001000,")
  })
}

test "a figure that passes isn't rounded past its margin or limit" with scenarios {
  var input = Text(oven_load)
  for (before, after) in [
    ("margin = 2", "margin = 3,342"),
    ("margin = 45", "margin = 55,31"),
    ("deviation = 3", "deviation = 2,475"),
    ("back = 5", "back = 2,5"),
    ("15 min", "879,9 s"),
  ] {
    input = input.replace(before, after)
  }

  expected = """
    These settings FAIL:
      Xp = 12,9 %
      Tn = 314 s
      Tv = 16 s

    condition      loop    gain margin  phase margin  peak sensitivity
    (required)     stable     >= 3,342     >= 55,31°            <= 1,6
    Folie dünn     stable        3,342         60,4°              1,60
    Papier         stable         5,95         67,0°              1,35
    Karton schwer  stable         6,95        55,31°              1,37

    condition      load step  peak deviation  swing back  recovery time
    (required)             -        <= 2,475    <= 2,5 %     <= 879,9 s
    Folie dünn           5 %            2,26         0 %          579 s
    Papier               5 %            1,91         0 %          614 s
    Karton schwer        8 %            2,48       2,5 %        879,9 s

    The noise gain is 17,44, within the limit of 30.
    Karton schwer fails on peak deviation.

    """
  with_tool(() => {
    expect run_command("check - 12,9 314 16", input: input)
      == CommandResult { exit_code: 1, stdout: expected }
  })
}

const fine_machine: Str = embed "../../test/fine.txt"

test "only a figure that passes is shown as its limit" with scenarios {
  expected = """
    These settings FAIL:
      Xp = 4,4 K
      Ki = 540,000 /min
      Kd = 40,10 s

    condition   loop    gain margin  phase margin  peak sensitivity
    (required)  stable            -             -          <= 1,814
    A           stable         3,65         37,4°             1,814
    B           stable         3,70         37,3°              1,80
    C           stable         3,69         37,3°              1,81
    D           stable         3,69         37,4°              1,81

    condition   load step  peak deviation  swing back  recovery time
    (required)          -               -           -        <= 21 s
    A                 5 %           0,176        30 %         21,0 s
    B                 5 %           0,176        30 %         21,1 s
    C                 5 %           0,176        30 %         21,1 s
    D                 5 %           0,176        30 %         21,1 s

    The noise gain is 356,89, within the limit of 37710.
    B fails on recovery time.
    C fails on recovery time.
    D fails on recovery time.

    """
  with_tool(() => {
    expect run_command("check - 4,4 540 40,1", input: fine_machine)
      == CommandResult { exit_code: 1, stdout: expected }
  })
}
