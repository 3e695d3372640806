// Holds the reports on generated files against the models.
import random
import server/scenarios { run_command }
import /src/main { with_tool }
import /src/testing/audit
import /src/testing/model { sampled_count, spread }
import /src/testing/sheets { Convention, Sheet, millionths }
import /src/testing/stepped
import /src/testing/texts { with_disturbance }

fn check_command(sheet: Sheet, values: [Int]) -> Text { "check - {sheet.words(values).join(" ")}" }

test "what check says of a generated file is true by the model" (convention: Convention, seed: u64)
    with scenarios {
  set_time_limit(120s)
  var rng = random.new(seed)
  sheet = Sheet.draw(edit rng, convention)
  values = sheet.draw_values(edit rng)
  with_tool(() => {
    ran = run_command(check_command(sheet, values), input: sheet.text())
    has_passed = ran.stdout.starts_with("These settings pass:\n")
    expect has_passed or ran.stdout.starts_with("These settings FAIL:\n")
    expect ran.exit_code == (if has_passed { 0 } else { 1 }) and ran.stderr == ""
    expect audit.printed_values(sheet, ran.stdout) == values
    audit.expect_verdict(sheet, values, has_passed)
    audit.expect_evaluation(sheet, values, ran.stdout)
    if has_passed {
      audit.expect_action(sheet, ran.stdout)
      audit.expect_obstacles(sheet, values, ran.stdout)
    }
  })
}

test "what tune prints for a generated file is safe by the model" (
  convention: Convention,
  seed: u64,
) with scenarios {
  set_time_limit(120s)
  var rng = random.new(seed)
  sheet = Sheet.draw(edit rng, convention)
  with_tool(() => {
    ran = run_command("tune -", input: sheet.text())
    has_passed = ran.stdout.starts_with("Recommended settings:\n")
    expect has_passed or ran.stdout.starts_with("No settings were found that pass.")
    expect ran.exit_code == (if has_passed { 0 } else { 1 }) and ran.stderr == ""
    values = if has_passed { audit.printed_values(sheet, ran.stdout) } else { sheet.weakest() }
    audit.expect_verdict(sheet, values, has_passed)
    audit.expect_evaluation(sheet, values, ran.stdout)
    if has_passed {
      audit.expect_action(sheet, ran.stdout)
      audit.expect_obstacles(sheet, values, ran.stdout)
    } else {
      expect not ran.stdout.contains(" = ")
    }
  })
}

test "a generated file's cautious start is weak enough and safe by the model" (
  convention: Convention,
  seed: u64,
) with scenarios {
  set_time_limit(120s)
  var rng = random.new(seed)
  sheet = Sheet.draw(edit rng, convention)
  percent = 1 + rng.below(99)
  with_tool(() => {
    plain = run_command("tune -", input: sheet.text())
    ran = run_command("tune - --cautious {percent}", input: sheet.text())
    added = ran.stdout.strip_prefix(plain.stdout) else panic("the report has changed")
    expect ran.exit_code == plain.exit_code and ran.stderr == ""
    if plain.exit_code == 0 {
      audit.expect_cautious_start(sheet, audit.printed_values(sheet, plain.stdout), percent, added)
    } else {
      expect added == ""
    }
  })
}

// Takes the peak deviation, the swing back and the recovery time, in millionths.
fn limit_lines(sheet: Sheet, limits: [Int]) -> List<Text> {
  [
    "peak deviation = {sheet.spell(limits[0])}",
    "swing back = {sheet.spell(limits[1])}",
    "recovery time = {sheet.spell(limits[2])} s",
  ]
}

test "what check says of a generated file's load step is true by the slow model" (
  convention: Convention,
  seed: u64,
  shares: [u8; 4],
  has_own_step: Bool,
) with scenarios {
  set_time_limit(120s)
  var rng = random.new(seed)
  sheet = Sheet.draw(edit rng, convention)
  values = sheet.draw_values(edit rng)
  (pid, product) = (sheet.pid(values), sheet.products[sheet.products.size - 1])
  if sampled_count(pid, product.process()) != 0 { return }
  record = stepped.record(pid, product.process(), 1e-5, 40.0, 200_000) else return
  step = if has_own_step { 700.0 } else { 400.0 }
  tolerance = millionths(step * record.peak() * spread(shares[3], 0.01, 1.5))
  ranges = audit.figure_ranges(record, step, sheets.real(tolerance))
  var limits = List.filled_by(3, at => 1 + millionths(ranges[at].1 * spread(shares[at], 0.9, 1.2)))
  limits[1] = min(limits[1], 100_000_000)

  lines = limit_lines(sheet, limits).reversed()
  input = with_disturbance(sheet.text(), lines, load_step: "400", tolerance: sheet.spell(tolerance))
    + if has_own_step { "load step = 700" } else { "" }
  with_tool(() => {
    ran = run_command(check_command(sheet, values), input: input)
    audit.expect_figures(sheet, product, ranges, limits, ran.stdout)
    for at, (least, _) in ranges {
      if least > sheets.real(limits[at]) { expect ran.exit_code == 1 }
    }
  })
}

test "with requirements near a generated loop's figures, none that passes is shown beyond one" (
  convention: Convention,
  seed: u64,
) with scenarios {
  set_time_limit(120s)
  var rng = random.new(seed)
  var sheet = Sheet.draw(edit rng, convention)
  sheet.products.truncate(1)
  sheet.margins = [none, none, millionths(100.0)]
  command = check_command(sheet, sheet.draw_values(edit rng))
  shares = List.filled_by(6, _ => 1.0 + (2.0 * rng.float() - 1.0).powi(3) * 0.01)
  with_tool(() => {
    plain = run_command(command, input: with_disturbance(sheet.text())).stdout
    shown = audit.shown_figures(sheet, sheet.products[0], plain) else return
    near = List.filled_by(6, at => max(millionths(shown[at] * shares[at]), 1))
    fitted = Sheet { ..sheet, margins: [max(near[0], 1_000_001), near[1], max(near[2], 1_000_001)] }

    limits = limit_lines(sheet, [near[3], min(near[4], 100_000_000), near[5]])
    ran = run_command(command, input: with_disturbance(fitted.text(), limits))
    audit.expect_no_false_alarm(sheet, sheet.products[0], plain, ran.stdout)
  })
}
