// Tests the search on fixed machines, whose best settings are known and easy to miss.
import ../controller { Settings }
import ../machine { Machine }
import ../machine_file
import ../margins { Required }
import ../number { Number }
import ../testing/model { Drawn }
import ../testing/samples { condition, entry, pi_machine }
import ../verdict
import ./drawn_machines { DrawnMachine }
import ./search { strength_found, strongest }

// The lines of each section are separated by semicolons.
fn machine_of(
  controller: Str,
  requirements: Str,
  conditions: [Str],
  disturbance: Str? = none,
) -> Machine {
  var text = "[controller];{controller};[requirements];{requirements}"
  if disturbance is some(lines) { text.add(";[disturbance];{lines}") }
  for at, lines in conditions { text.add(";[condition {at}];{lines}") }
  machine_file.parse(text.replace(";", "\n"))
}

test "the published optimum for three equal lags" {
  // Åström, Panagopoulos and Hägglund (1998) give Kp 0.633 and Tn 1.95 for a sensitivity of 1.4.
  var machine = pi_machine([condition("a", 1.0, [1.0, 1.0, 1.0], 0.0)])
  machine.margins = [Required { margin: :sensitivity, value: 1.4 }]
  machine.controller.proportional = entry(:kp, 0.001, 100, 0.001)
  machine.controller.integral = entry(:tn, 0.001, 100, 0.001)
  expect strength_found(machine).is_near(0.633 / 1.95, 0.001)
}

test "nothing is recommended if even the weakest settings are too strong" {
  machine = pi_machine([condition("a", 1.0, [10.0], 1.0), condition("b", 500.0, [10.0], 1.0)])
  expect strongest(machine) is none
}

// Ties.

test "of equally strong settings, those with no derivative are preferred, if it can be off" {
  // The dials are so short that their strongest Kp and Tn pass with any Tv.
  (range, expected) = each(("0 to 2", Number(0)), ("0 to 0", Number(0)), ("1 to 1", Number(1)))
  machine = machine_of(
    "form = ideal; Kp = 1 to 2 step 1; Tn = 100 to 200 step 1 s; Tv = {range} step 1 s;"
      + "filter = ratio 8",
    "noise gain = 100; peak sensitivity = 2",
    ["gain = 1; lags = 100 s; dead time = 5 s"],
  )

  expect strongest(machine)?.settings
    == Settings { proportional: 2, integral: 100, derivative: expected }
}

test "the derivative stays off if the top of Ki's range passes without it" {
  machine = machine_of(
    "form = parallel; Kp = 0 to 1000 step 0.001; Ki = 0 to 100 step 0.001 /s;"
      + "Kd = 0 to 100 step 0.01 s; filter = ratio 3.1",
    "noise gain = 400; gain margin = 3.1; phase margin = 36",
    ["gain = 1.5; lags = 2.4 s; dead time = 0 s", "gain = 1.1; lags = 2.1 s; dead time = 0 s"],
  )

  expect verdict.approve(machine, Settings { proportional: 12, integral: 100 }) is not none
  expect strongest(machine)?.settings.derivative == 0
}

// Coarse entry steps.

test "settings that pass with just one value of Ki are found" {
  // A weaker Ki fails the gain margin, and a stronger one the phase margin.
  bytes: [u8; 8] = [243, 142, 0, 0, 174, 0, 0, 0]
  drawn = DrawnMachine {
    drawn: Drawn { bytes, lag_count: 0, has_derivative: true, has_dead_time: true },
    changes: [0, 0],
    noise: 8,
    form: :parallel,
    is_band: false,
    has_fixed_filter: false,
    margins: :gain_and_phase,
  }

  expect strongest(drawn.with_steps(12))?.settings
    == Settings { proportional: 0.25, integral: 0.125, derivative: 1 }
}

test "a coarse step that passes only far from the next best is found" {
  // The next best is Xp 100, Tn 14 and Tv 140, which is 9% weaker.
  machine = machine_of(
    "form = ideal; Xp = 0 to 439 step 20 N; Tn = 0 to 57 step 2 min; Tv = 0 to 1850 step 10 s;"
      + "filter = 171.170189 s",
    "noise gain = 2.845378; peak sensitivity = 1.739545",
    [
      "gain = 0.303887; lags = 340.688245 s, 0.286128 min; dead time = 30.595947 min",
      "gain = 0.166656; lags = 400.420871 s, 0.188139 min; dead time = 0.389621 h",
    ],
  )

  expect strongest(machine)?.settings
    == Settings { proportional: 160, integral: 8, derivative: 600 }
}

test "the few settings that pass with a coarse Ki one step higher are found" {
  // Many settings pass with Ki 0.004, and nothing leads from them to those that do better.
  machine = machine_of(
    "form = parallel; Kp = 0 to 0.328 step 0.00025; Ki = 0 to 0.034 step 0.0005 /s;"
      + "Kd = 0 to 0.65 step 0.005 s; filter = ratio 11.739712",
    "noise gain = 0.718204; peak sensitivity = 1.604851",
    ["gain = 14.739613; lags = 6.6348 s, 0.25494 s, 0.159707 s, 0.6327 s; dead time = 12.294385 s"],
  )

  expect strongest(machine)?.settings.integral == 0.0045
}

test "settings are found if only a few neighboring bands pass" {
  machine = machine_of(
    "form = parallel; Xp = 1 to 999 step 1 K; Ki = 0 to 100 step 0.001 /s;"
      + "Kd = 0 to 999 step 1 s; filter = 0.38 s",
    "noise gain = 4.89; gain margin = 5.72; phase margin = 90.7; peak sensitivity = 1.23",
    ["gain = 0.48; lags = 260 s; dead time = 330 s"],
  )

  expect strongest(machine)?.settings.integral == 0.001
}

test "settings that are less than 1% stronger than the next best are found" {
  machine = machine_of(
    "form = ideal; Kp = 0,01 to 100 step 0,01; Tn = 0 to 9999 step 1 s; Tv = 0 to 999 step 1 s;"
      + "filter = ratio 8",
    "gain margin = 2,5; phase margin = 45; peak sensitivity = 1,3; noise gain = 75,1",
    [
      "gain = 1,6; lags = 713 s; dead time = 30,6 s",
      "gain = 0,84; lags = 736 s; dead time = 29,2 s",
      "gain = 1,62; lags = 483 s; dead time = 63,4 s",
    ],
  )

  expect strongest(machine)?.settings
    == Settings { proportional: 1.7, integral: 178, derivative: 29 }
}

// Small regions that keep the margins and the noise limit.

test "a second peak that passes only in a narrow window of the band is found" {
  // The first is near Xp 0.62, Tn 1 and Tv 0.15. In the series form, Tn and Tv can trade places.
  machine = machine_of(
    "form = series; Xp = 0 to 17.16 step 0.01 °C; Tn = 0 to 8.58 step 0.02 min;"
      + "Tv = 0 to 2.74 step 0.05 min; filter = 0.160107 min",
    "noise gain = 170; gain margin = 2.237937; phase margin = 48.188613; peak sensitivity = 1.805869",
    [
      "gain = 0.053721; lags = 222.277985 s; dead time = 10.064689 s",
      "gain = 0.055201; lags = 363.677179 s; dead time = 0.002721 h",
    ],
  )

  known = Settings { proportional: 4.35, integral: 0.14, derivative: 1.05 }
  expect verdict.approve(machine, known) is not none
  expect strength_found(machine) >= machine.controller.transfer(known).i
}

test "settings in the corner between the noise limit and a margin are found" {
  // Kp 1.575, 2.75 repeats and Tv 0.0005 are easier to find, but 1.1% weaker.
  machine = machine_of(
    "form = ideal; Kp = 0 to 1.575000 step 0.005; repeats = 0 to 6.5 step 0.25 /min;"
      + "Tv = 0 to 0.0894 step 0.0001 min; filter = 0.539735 s",
    "noise gain = 3.46047; peak sensitivity = 1.901896",
    ["gain = 1.294627; lags = 40.882782 s, 0.3636 s, 1.3572 s, 12.8304 s; dead time = 0 s"],
  )

  known = Settings { proportional: 1.46, integral: 3, derivative: 0.0122 }
  expect strength_found(machine) >= machine.controller.transfer(known).i
}

test "a narrow window of integral settings far above the rest is found" {
  machine = machine_of(
    "form = parallel; Kp = 0 to 100 step 0.1; Ki = 0 to 10 step 0.01 /s;"
      + "Kd = 0 to 100 step 0.01 s; filter = 0.0025 s",
    "noise gain = 41; gain margin = 6.4; phase margin = 43.1; peak sensitivity = 1.45",
    ["gain = 14; lags = 0.77 s, 0.011 s, 0.022 s; dead time = 0.075 s"],
  )

  expect strongest(machine)?.settings.integral == 0.47
}

test "an island is found where the gain margin changes faster than the gain" {
  machine = machine_of(
    "form = parallel; Xp = 0 to 9602 step 2 %; Ki = 0.0034 to 0.0268 step 0.0002 /min;"
      + "span = 23.440643",
    "noise gain = 0.272345; gain margin = 3.533676; phase margin = 25.169059",
    ["gain = 1.876155; lags = 0.999402 h, 2382.071852 s; dead time = 217.940405 s"],
  )

  expect strongest(machine)?.settings == Settings { proportional: 1568, integral: 0.0034 }
}

test "an island is found where the integral and the derivative action nearly cancel" {
  machine = machine_of(
    "form = ideal; Kp = 0 to 100 step 0.1; Tn = 0 to 3600 step 0.1 s; Tv = 0 to 99 step 0.1 min;"
      + "filter = 3.2 s",
    "noise gain = 964; peak sensitivity = 1.69",
    ["gain = 0.31; lags = 110 s, 29 s; dead time = 0.65 s"],
  )

  expect strongest(machine)?.settings
    == Settings { proportional: 71.7, integral: 3.4, derivative: 0.6 }
}

test "a derivative that only helps in the middle of its range is found" {
  machine = machine_of(
    "form = parallel; Xp = 0 to 602981 step 1 K; Ki = 0 to 0.212275 step 0.000001 /s;"
      + "Kd = 0 to 2.168412 step 0.000001 s; filter = ratio 3.883356",
    "noise gain = 0.145477; gain margin = 3.249221; peak sensitivity = 2.195322",
    ["gain = 3.220991; lags = none; dead time = 2.556586 s"],
  )

  expect strength_found(machine) >= 0.099145
}

// Settings at the very edge of a margin.

test "settings too near a margin for the final check give way to the next step down" {
  machine = machine_of(
    "form = parallel; Xp = 0 to 373030 step 10 K; Ki = 0 to 384.537762 step 0.000001 /s",
    "noise gain = 8; gain margin = 1.425414; phase margin = 27.046172; recovery time = 0.560075 s",
    ["gain = 2.979352; lags = 0.289385 s, 0.005019 s, 0.012124 s; dead time = 0.133394 s"],
    disturbance: "load step = 5; tolerance = 4.471813",
  )

  expect strongest(machine)?.settings == Settings { proportional: 180, integral: 2.6779 }
}

test "a curve that runs along the disk's edge gets all the way there" {
  machine = machine_of(
    "form = ideal; Xp = 0 to 3505 step 0.01 K; Tn = 0 to 2292 step 0.0001 s;"
      + "Tv = 0 to 16.0994 step 0.0001 s; filter = 8.914483 s",
    "noise gain = 263; peak sensitivity = 2.044387",
    ["gain = 0.588406; lags = 30.484061 s, 1.756587 s; dead time = 31.016508 s"],
  )

  known = Settings { proportional: 77.89, integral: 20.075, derivative: 16.0994 }
  expect strength_found(machine) >= machine.controller.transfer(known).i
}

// Tight limits on the recovery time.

test "settings that recover in time only between too slow and swinging out are found" {
  machine = machine_of(
    "form = ideal; Kp = 0 to 8.8 step 0.25; Tn = 412 to 10598 step 1000 s;"
      + "Tv = 0 to 39992 step 10 s; filter = 917.738465 s",
    "noise gain = 6.934926; gain margin = 1.205679; phase margin = 56.115913; swing back = 0.1444;"
      + "recovery time = 54859 s",
    ["gain = 0.076434; lags = 3506.81545 s; dead time = 10290.637415 s"],
    disturbance: "load step = 1000; tolerance = 0.927926",
  )

  known = Settings { proportional: 3.25, integral: 5000, derivative: 110 }
  expect verdict.approve(machine, known) is not none
  expect strength_found(machine) >= machine.controller.transfer(known).i
}

test "settings are found with a recovery time that's near the best" {
  machine = machine_of(
    "form = series; Xp = 0 to 9999 step 1 %; Tn = 0 to 9999 step 1 s; span = 100",
    "peak sensitivity = 2; noise gain = 0,5; recovery time = {each(127, 128, 129, 130, 132, 135)} s",
    ["gain = 12; lags = 30 s, 0,84 s; dead time = 16 s"],
    disturbance: "load step = 5; tolerance = 0,23",
  )

  expect strongest(machine)?.settings == Settings { proportional: 1218, integral: 28 }
}

test "settings between a slow tail and a later crest are found" {
  machine = machine_of(
    "form = series; Kp = 0 to 550.7 step 0.1; Tn = 0 to 101 step 1 s",
    "noise gain = 74.494355; peak sensitivity = 2.040877; recovery time = 17.88317 s",
    ["gain = 0.29895; lags = 2.265844 s, 0.703825 s; dead time = 1.171948 s"],
    disturbance: "load step = 5; tolerance = 0.007155",
  )

  expect strongest(machine)?.settings == Settings { proportional: 3.9, integral: 3 }
}

test "the one step at which a late crest is lowest is found" {
  machine = machine_of(
    "form = series; Xp = 0 to 6100 step 100 K; repeats = 0 to 5.08 step 0.01 /s",
    "noise gain = 56; peak sensitivity = 2.226263; peak deviation = 8.63969;"
      + "recovery time = 17.098823 s",
    ["gain = 17.396704; lags = 22.743313 s, 0.366405 s, 0.763376 s; dead time = 0.402653 s"],
    disturbance: "load step = 5; tolerance = 0.105211",
  )

  expect strongest(machine)?.settings == Settings { proportional: 200, integral: 0.18 }
}

// Tight limits on the swing back.

test "settings are found for a pure dead time that mustn't swing back" {
  machine = machine_of(
    "form = series; Kp = 0 to 100 step 0,001; repeats = 0 to 300 step 1 /min",
    "gain margin = 3; phase margin = 60; noise gain = 200; swing back = 0; recovery time = 3,7 s",
    ["gain = 14; lags = none; dead time = 0,65 s"],
    disturbance: "load step = 5; tolerance = 0,56",
  )

  expect strongest(machine)?.settings == Settings { proportional: 0.013, integral: 300 }
}

test "the few derivatives between a margin and a limit are found" {
  machine = machine_of(
    "form = parallel; Kp = 0 to 100 step 0,1; Ki = 0 to 1000 step 0,01 /min;"
      + "Kd = 0 to 9999 step 1 s; filter = ratio 8",
    "peak sensitivity = 1,6; noise gain = 70; swing back = 2",
    ["gain = 11; lags = 900 s, 1400 s, 43 s, 520 s; dead time = 0 s"],
    disturbance: "load step = 5; tolerance = 0,61",
  )

  found = strongest(machine)?.settings else panic("none were found")
  expect found.proportional == 0.3 and found.integral == 0.01 and 166 <= found.derivative <= 172
}

test "settings are found just before a swing back sets in" {
  machine = machine_of(
    "form = series; Xp = 0 to 57059.04 step 0.001 K; Tn = 0 to 48251.468 step 0.001 s",
    "noise gain = 97; gain margin = 3.044075; phase margin = 55.669674; swing back = 0",
    ["gain = 1.160051; lags = 72.244203 s, 4.884417 s, 12.303545 s; dead time = 36.330971 s"],
    disturbance: "load step = 5; tolerance = 0.011136",
  )

  known = Settings { proportional: 151.859, integral: 73.747 }
  expect strength_found(machine) >= machine.controller.transfer(known).i
}
