import random
import ./testing/model { Complex, open_loop, spread }
import ./testing/samples { condition, settings_from }
import ./testing/sheets { Convention, Layout, Proportional, Sheet, Unit, real }
import ./testing/texts { oven, tension, with_disturbance }

test "a whole file" {
  machine = parse(oven)
  expect machine.margins == [
    Required { margin: :gain, value: 2.0 },
    Required { margin: :phase, value: 45.0 },
    Required { margin: :sensitivity, value: 1.6 },
  ]
  expect machine.max_noise_gain == 30.0
  expect machine.conditions == [
    condition("Folie dünn", 2.4, [180.0, 25.0], 20.0),
    condition("Papier", 1.8, [300.0, 30.0], 25.0),
    condition("Karton schwer", 1.2, [540.0, 45.0, 10.0], 40.0),
  ]
  expect machine.mark == :comma
  expect parse(tension).mark == :point
}

fn said_about(file: Str) -> Text {
  _ = parse(file) catch mistake {
    return if mistake.line is some(line) { "{line}: {mistake.message}" } else { mistake.message }
  }

  "accepted"
}

// What's said about the oven's file after this edit.
fn after_edit(before: Str, after: Str) -> Text { said_about(oven.replace(before, after)) }

test after_edit {
  "3 min, 25 s", "none"            => "accepted"
  "time = 20 s", "time = 0 s"      => "accepted"
  "3 min, 25 s", "180, 25"         => "19: lags: \"180,\" isn't a number"
  "3 min, 25 s", "180,25"          => "19: lags: expected a time with its unit, such as 30 s"
  "3 min, 25 s", "3 min 25 s"      => "19: lags: needs a comma after `3 min`, or else one time with one unit"
  "3 min, 25 s", "1 s, 3 min 25 s" => "19: lags: needs a comma after `3 min`, or else one time with one unit"
  "3 min, 25 s", ""                => "19: lags: expected times such as `4 min, 30 s`, or `none`"
  "time = 20 s", "time = -20 s"    => "20: dead time: a time can't be negative"
  "dead time = 20 s", ""           => "17: [condition Folie dünn] needs a line for dead time"
  "2,4", "0"                       => "18: gain: can't be 0"
  "2,4", "2.4"                     => "18: gain: has a decimal point, but line 5 has a decimal comma"
  "margin = 2", "margin = 1"       => "12: gain margin: has to be above 1"
  "margin = 45", "margin = 180"    => "13: phase margin: has to be below 180"
  "1,6", "0,9"                     => "14: peak sensitivity: has to be above 1"
  "noise gain = 30", ""            => "11: [requirements] needs a line for noise gain"
  "Papier", "Folie  dünn"          => "22: [condition Folie dünn] is given twice"
}

test "a misspelled key or title doesn't drop a margin or a condition" {
  expect after_edit("phase margin", "phase margn").starts_with("13: phase margn: unknown in")
  expect after_edit("condition Papier", "conditon Papier")
    == "22: [conditon Papier] should be [controller], [requirements], [disturbance] or [condition NAME]"
}

test "a gain or a phase margin isn't enough by itself" {
  expect after_edit("peak sensitivity = 1,6", "") == "accepted"
  expect after_edit("gain margin = 2\nphase margin = 45", "") == "accepted"
  expect after_edit("phase margin = 45\npeak sensitivity = 1,6", "")
    == "11: [requirements] needs a peak sensitivity, or both a gain margin and a phase margin"
}

test "a process that can't be controlled is refused" {
  expect after_edit("1,8", "-1,8")
    == "22: [condition Papier] has a gain of the opposite sign to Folie dünn, so no settings suit both"
  expect after_edit("3 min, 25 s\ndead time = 20", "0 s\ndead time = 0")
    == "17: [condition Folie dünn] needs a lag or a dead time above 0"
}

// What's said about the oven's file with these lines, separated by semicolons, at its end.
fn with_lines(lines: Str) -> Text {
  after_edit("dead time = 40 s", "dead time = 40 s;{lines}".replace(";", "\n"))
}

test with_lines {
  "[disturbance]; load step = 5; tolerance = 0,5" => "accepted"
  "load step = 1; [disturbance]; load step = 5; tolerance = 1" => "accepted"
  "load step = 0; [disturbance]; load step = 5; tolerance = 1" => "31: load step: has to be above 0"
  "load step = 1"                                 => "31: load step: needs a [disturbance] section"
  "load step = 1; [disturbance]; tolerance = 1"   => "32: [disturbance] needs a line for load step"
  "[disturbance]; load step = 5"                  => "31: [disturbance] needs a line for tolerance"
  "[disturbance]; load step = -5; tolerance = 1"  => "32: load step: has to be above 0"
  "[disturbance]; load step = 5; tolerance = 0"   => "33: tolerance: has to be above 0"
  "[disturbance]; swing back = 5"                 => "32: swing back: unknown in [disturbance], which takes load step, tolerance"
  "[disturbance]; [disturbance]"                  => "32: [disturbance] is given twice"
}

fn said_about_limit(line: Str) -> Text { said_about(with_disturbance(oven, [line])) }

test said_about_limit {
  "peak deviation = 0,000001" => "accepted"
  "peak deviation = 0"        => "15: peak deviation: has to be above 0"
  "swing back = 0"            => "accepted"
  "swing back = 100"          => "accepted"
  "swing back = -0,000001"    => "15: swing back: has to be from 0 to 100"
  "swing back = 100,000001"   => "15: swing back: has to be from 0 to 100"
  "recovery time = 1 ms"      => "accepted"
  "recovery time = 0 s"       => "15: recovery time: has to be above 0"
  "recovery time = 300"       => "15: recovery time: expected a time with its unit, such as 30 s"
}

test "a limit is refused without a disturbance" {
  (key, value) = each(("peak deviation", "1"), ("swing back", "10"), ("recovery time", "1 h"))
  expect after_edit("[requirements]", "[requirements]\n{key} = {value}")
    == "12: {key}: needs a [disturbance] section"
}

test "a missing section is named" {
  expect parse("") fails Mistake { line: none, message: "there's no [controller]" }
  expect parse(oven.cut_text("[condition").0) fails Mistake {
    line: none,
    message: "there's no [condition NAME]",
  }
}

// Goes from the file's text and the typed settings to the loop that the final check would judge.
fn expect_the_written_loop(convention: Convention, edit rng: random.Rng) {
  sheet = Sheet.draw(edit rng, convention)
  values = sheet.draw_values(edit rng)
  machine = parse(sheet.text())
  settings = settings_from(sheet, values)
  (transfer, pid) = (machine.controller.transfer(settings), sheet.pid(values))
  expect (transfer.noise_gain() / pid.noise_gain()).is_near(1.0, 1e-9)
  expect machine.max_noise_gain == real(sheet.noise_limit)
  expect machine.conditions.map(each => each.name) == sheet.products.map(each => each.name)
  for at, product in sheet.products {
    process = product.process()
    for byte in 0..=255 by 51 {
      omega = spread(u8(byte), 0.01, 1000.0) / (process.dead_time + process.lags.sum())
      sample = machine.conditions[at].under(transfer).sample(omega)
      expected = open_loop(pid, process, omega)
      ratio = Complex { re: sample.phase().cos(), im: sample.phase().sin() }.over(expected)
      expect (sample.gain() * ratio.re).is_near(1.0, 1e-9)
      expect (sample.gain() * ratio.im).abs() < 1e-9
    }
  }
}

test "every form, symbol and unit gives the loop that the manual's formula does" {
  var units: List<Unit?> = [none], rng = random.new(1)
  for unit in Unit.all { units.push(unit) }
  (form, proportional) = (each(Layout.all), each(Proportional.all))
  for has_repeats in [false, true] {
    for integral_unit in Unit.all {
      for derivative_unit in units {
        for filter_unit in units {
          expect_the_written_loop(
            Convention {
              form,
              proportional,
              has_repeats,
              integral_unit,
              derivative_unit,
              filter_unit,
            },
            edit rng,
          )
        }
      }
    }
  }
}

test "at no frequency is noise amplified by more than the noise gain and the integral action" (
  convention: Convention,
  seed: u64,
) {
  var rng = random.new(seed)
  var sheet = Sheet.draw(edit rng, Convention { ..convention, form: each(Layout.all) })

  // The filter's time, the derivative time and the integral time may come in any order.
  sheet.filter = min(sheet.filter * each(1, 10, 100), 1_000_000_000_000_000)
  machine = parse(sheet.text())
  values = sheet.draw_values(edit rng, reach: 30.0)
  settings = settings_from(sheet, values)
  (transfer, pid) = (machine.controller.transfer(settings), sheet.pid(values))
  for byte in 0..=255 {
    omega = spread(u8(byte), 1e-6, 1e6)
    allowed = transfer.noise_gain() + transfer.i / omega
    expect pid.at_frequency(omega).length() <= allowed * (1.0 + 1e-9)
  }
}

test "a word processor's line break doesn't hide a condition in a comment" {
  pasted = ["# new", "[condition X]", "gain = 20", "lags = 1 min", "dead time = 1 min"]
  expect parse(oven + pasted.join("\u{2028}")).conditions.size == 4
}

test "any value that stops at a comma is refused on its line" (convention: Convention, seed: u64) {
  var rng = random.new(seed)
  limits = ["peak deviation = 3", "swing back = 5", "recovery time = 15 min"]
  file = with_disturbance(Sheet.draw(edit rng, convention).text(), limits)
  lines = file.lines().map(line => Text(line))
  for at, line in lines {
    if not line.contains("=") { continue }

    // It's cut after each of its own commas, and then gets one at its end.
    var start = ""
    for part in line.split(',') {
      start.add("{part},")
      for ending in ["", " \t", "# 45 s", " # 45 s"] {
        var damaged = copy lines
        damaged[at] = start + ending
        expect parse(damaged.join("\n")) fails Mistake { line: at + 1, .. }
      }
    }
  }
}
