// The command line, the input and the exit code. The other modules use no ports.
import cli
import io
import system
import ./cautious { Percent }
import ./machine { Machine }
import ./machine_file
import ./report
import ./search/search
import ./sections { Mistake }
import ./typed_settings { Refusal }
import ./verdict { Approved }

// Tunes a PID controller for all of a machine's operating conditions. FILE describes the machine.
// With --cautious PERCENT, tune adds weaker settings for a cautious start.
data Options { command: Command }

type Command =
  | tune(file: cli.FileOrDash, TuneOptions)  // find the settings with the strongest integral action
  | check(file: cli.FileOrDash, settings: List<Text>)  // evaluate the P, I and D that you give

data TuneOptions {
  cautious: Percent?,  // add settings for a cautious start, at this share of the gain
}

Options is cli.Cli { command as "COMMAND" }
TuneOptions is cli.Cli { cautious as "--cautious PERCENT" }

data Answer { text: Text, has_passed: Bool }

fn read_machine(file: cli.FileOrDash) -> Machine {
  input = io.reader_or_stdin(file.path())
  machine_file.parse(input.read_all())
}

fn cautious_part(approved: Approved, wanted: Percent?) -> Text {
  claim result == match wanted {
    some(percent) => report.cautious_start(cautious.start(approved, percent), percent)
    none => ""
  }

  percent = wanted else return ""
  report.cautious_start(cautious.start(approved, percent), percent)
}

fn tune(machine: Machine, options: TuneOptions) -> Answer {
  // A cautious start only adds to the end of a report that recommends settings.
  claim match search.strongest(machine) {
    some(approved) => result.has_passed
      and result.text == report.recommended(approved) + cautious_part(approved, options.cautious)
    none => not result.has_passed
      and result.text == report.nothing_found(machine, search.fallback(machine))
  }

  match search.strongest(machine) {
    some(approved) => Answer {
      text: report.recommended(approved) + cautious_part(approved, options.cautious),
      has_passed: true,
    }
    none => Answer {
      text: report.nothing_found(machine, search.fallback(machine)),
      has_passed: false,
    }
  }
}

fn check(machine: Machine, words: [Text]) -> Answer {
  claim if succeeds {
    match verdict.approve(machine, typed_settings.parse(machine, words)) {
      some(approved) => result.has_passed and result.text == report.passed(approved)
      none => not result.has_passed
    }
  }

  settings = typed_settings.parse(machine, words)
  match verdict.approve(machine, settings) {
    some(approved) => Answer { text: report.passed(approved), has_passed: true }
    none => Answer { text: report.failed(machine, settings), has_passed: false }
  }
}

fn run(command: Command) -> Answer {
  claim if succeeds and result.has_passed { verdict.approve returned some(_) }
  claim if succeeds {
    read_machine returned _ and every read_machine returned machine {
      match command {
        :tune(_, options) => result == tune(machine, options)
        :check(_, settings) => result == check(machine, settings)
      }
    }
  }

  match command {
    :tune(file, options) => tune(read_machine(file), options)
    :check(file, settings) => check(read_machine(file), settings)
  }
}

fn refuse(message: Str) -> u8 { io.report(2, "looptune: {system.unquoted_line(message)}") }

fn help(request: cli.Error) -> Text {
  proved require request.reason is :help

  request.help.map(line => "{line.unquoted()}\n").join("")
}

fn print(text: Str, exit_code: u8) -> u8 {
  io.write_stdout(text) catch e { return io.report(3, "looptune: output was lost: {e}") }

  exit_code
}

fn main() -> u8 {
  // A script can rely on the exit code: 0 means that settings were approved, or the help was asked
  // for, and that it was printed in full.
  claim if result == 0 {
    (run returned _ or help returned _)
      and (every run returned answer { answer.has_passed and io.printed() == answer.text.bytes })
      and every help returned text { io.printed() == text.bytes }
  }

  claim if result == 0 { run never failed }

  options = cli.read<Options>("looptune", reject_repeats: true, prints_help: false) catch e {
    return if e.reason is :help { print(help(e), 0) } else { cli.report(e) }
  }

  answer = run(options.command) catch e {
    return match e {
      io.Error(reason) => io.report(2, "looptune: {reason}")
      Mistake { line: some(line), message } => refuse("line {line}: {message}")
      Mistake { line: none, message } => refuse(message)
      Refusal { message } => refuse(message)
    }
  }

  print(answer.text, if answer.has_passed { 0 } else { 1 })
}
