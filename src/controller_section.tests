import ./testing/samples { entry }

// The lines are separated by semicolons.
fn read_lines(lines: Str) -> Controller {
  read_controller(sections.parse("[controller]\n{lines.replace(";", "\n")}")[0])
}

fn mistake_in(lines: Str) -> Text {
  _ = read_lines(lines) catch mistake { return mistake.message }
  "none"
}

test "an ideal controller with a band in percent" {
  expect read_lines(
    "form = ideal; Xp = 0 to 999,9 step 0,1 %; Tn = 0 to 99 step 0,5 min; Tv = 0 to 999 step 1 s;"
      + "filter = ratio 8; span = 400"
  )
    == Controller {
      form: :ideal,
      proportional: Entry { ..entry(:xp, 0.1, 999.9, 0.1), unit: "%" },
      integral: Entry { ..entry(:tn, 0.5, 99, 0.5), unit: "min", seconds: 60.0 },
      derivative: Derivative {
        entry: Entry { ..entry(:tv, 0, 999, 1), unit: "s" },
        filter: :ratio(8.0),
      },
      span: 400.0,
    }
}

test "a parallel controller with a fixed filter" {
  expect read_lines(
    "form = parallel; Kp = 1 to 9 step 1; Ki = 1 to 9 step 1 /h; Kd = 1 to 9 step 1 ms; filter = 2 min"
  )
    == Controller {
      form: :parallel,
      proportional: entry(:kp, 1, 9, 1),
      integral: Entry { ..entry(:ki, 1, 9, 1), unit: "/h", seconds: 3600.0 },
      derivative: Derivative {
        entry: Entry { ..entry(:kd, 1, 9, 1), unit: "ms", seconds: 0.001 },
        filter: :seconds(120.0),
      },
      span: none,
    }
}

fn with_tn(lines: Str) -> Text { mistake_in("form = series; Tn = 1 to 9 step 1 s; {lines}") }

test with_tn {
  "Xp = 1 to 9 step 1 °C"                    => "none"
  ""                                         => "[controller] needs a line for Kp or Xp"
  "Kp = 1 to 9"                              => "Kp: expected LOWEST to HIGHEST step STEP, and then any unit"
  "Xp = 1 to 9 step 1 K K"                   => "Xp: expected LOWEST to HIGHEST step STEP, and then any unit"
  "Kp = -1 to 9 step 1"                      => "Kp: the range can't be negative"
  "Kp = 1 to -9 step 1"                      => "Kp: the range can't be negative"
  "Kp = 1 to 9 step 0"                       => "Kp: the step has to be above 0"
  "Kp = 9 to 1 step 1"                       => "Kp: the range holds no usable multiple of the step"
  "Kp = 0 to 0 step 1"                       => "Kp: the range holds no usable multiple of the step"
  "Kp = 1 to x step 1"                       => "Kp: \"x\" isn't a number"
  "Kp = 1 to 9 step 1 %"                     => "Kp: takes no unit"
  "Xp = 1 to 9 step 1"                       => "Xp: expected the unit %, K, °C, N, units"
  "Xp = 1 to 9 step 1 %"                     => "[controller] needs a line for span, since Xp is in %"
  "Xp = 1 to 9 step 1 K; span = 400"         => "span: can't be given with Xp in K"
  "Kp = 1 to 9 step 1; span = 0"             => "span: has to be above 0"
  "Kp = 1 to 9 step 1; Xp = 1 to 9 step 1 K" => "Xp: can't be given with Kp"
}

fn with_pi(lines: Str) -> Text { with_tn("Kp = 1 to 9 step 1; {lines}") }

test with_pi {
  "Tv = 0 to 9 step 1 s"                   => "[controller] needs a line for filter"
  "Tv = 0 to 9 step 1; filter = 1 s"       => "Tv: expected the unit ms, s, min or h"
  "Tv = 0 to 9 step 1 s; filter = 0 s"     => "filter: has to be above 0"
  "Tv = 0 to 9 step 1 s; filter = ratio 0" => "filter: has to be above 0"
  "filter = 1 s"                           => "filter: needs Tv"
  "repeats = 1 to 9 step 1 /min"           => "repeats: can't be given with Tn"
}

test "what could be meant in two ways is refused" {
  expect with_pi("Ki = 1 to 9 step 1 /s").starts_with("Ki: unknown in [controller]")
  expect with_pi("Tv = 0 to 9 step 1 s; filter = 10").starts_with("filter: expected a ratio or")
  expect mistake_in("form = pid") == "form: expected ideal, series or parallel"
  expect mistake_in("form = parallel; Tn = 1 to 9 step 1 s").starts_with("Tn: unknown in")
  expect mistake_in("form = parallel; Kp = 1 to 9 step 1; Ki = 1 to 9 step 1 s")
    == "Ki: expected a unit such as /s or /min"
}
