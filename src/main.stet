// The command line, the input and the exit code. The other modules use no ports.
import cli
import io
import system
import ./machine { Machine }
import ./machine_file
import ./report
import ./search
import ./sections { Mistake }
import ./typed_settings { Refusal }
import ./verdict

// Tunes a PID controller for all of a machine's operating conditions. FILE describes the machine.
data Options { command: Command }

type Command =
  | tune(file: cli.FileOrDash)  // find the settings with the strongest integral action
  | check(file: cli.FileOrDash, settings: List<Text>)  // evaluate the P, I and D that you give

Options is cli.Cli { command as "COMMAND" }

data Answer { text: Text, has_passed: Bool }

fn read_machine(file: cli.FileOrDash) -> Machine {
  input = io.reader_or_stdin(file.path())
  machine_file.parse(input.read_all())
}

fn tune(machine: Machine) -> Answer {
  claim match search.strongest(machine) {
    some(approved) => result.has_passed and result.text == report.recommended(approved)
    none => not result.has_passed and result.text == report.nothing_found(machine)
  }

  match search.strongest(machine) {
    some(approved) => Answer { text: report.recommended(approved), has_passed: true }
    none => Answer { text: report.nothing_found(machine), has_passed: false }
  }
}

fn check(machine: Machine, words: [Text]) -> Answer {
  claim if succeeds {
    match verdict.approve(machine, typed_settings.parse(machine, words)) {
      some(approved) => result.has_passed and result.text == report.passed(approved)
      none => not result.has_passed
    }
  }

  settings = typed_settings.parse(machine, words)
  match verdict.approve(machine, settings) {
    some(approved) => Answer { text: report.passed(approved), has_passed: true }
    none => Answer { text: report.failed(machine, settings), has_passed: false }
  }
}

fn run(command: Command) -> Answer {
  claim if succeeds and result.has_passed { verdict.approve returned some(_) }
  claim if succeeds {
    read_machine returned _ and every read_machine returned machine {
      match command {
        :tune(_) => result == tune(machine)
        :check(_, settings) => result == check(machine, settings)
      }
    }
  }

  match command {
    :tune(file) => tune(read_machine(file))
    :check(file, settings) => check(read_machine(file), settings)
  }
}

fn refuse(message: Str) -> u8 { io.report(2, "looptune: {system.unquoted_line(message)}") }

fn main() -> u8 {
  // A script can rely on the exit code: 0 means that settings were approved, and printed in full.
  claim if result == 0 {
    run returned _
      and every run returned answer { answer.has_passed and io.printed() == answer.text.bytes }
  }

  claim if result == 0 { run never failed }

  options = cli.read<Options>("looptune") catch e { return cli.report(e) }
  answer = run(options.command) catch e {
    return match e {
      io.Error(reason) => io.report(2, "looptune: {reason}")
      Mistake { line: some(line), message } => refuse("line {line}: {message}")
      Mistake { line: none, message } => refuse(message)
      Refusal { message } => refuse(message)
    }
  }

  io.write_stdout(answer.text) catch e { return io.report(3, "looptune: output was lost: {e}") }

  if answer.has_passed { 0 } else { 1 }
}
