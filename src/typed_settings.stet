// Reads the settings that are given on the command line.
import ./controller { Entry, Settings }
import ./machine { Machine }
import ./number { Mark, Number }

pub data Refusal { message: Text }

fn read_value(entry: Entry, word: Str, mark: Mark) -> Number {
  dial = entry.dial

  // Where 1.125 is how the setting is printed, it doesn't mean 1125.
  is_as_printed = mark is :point and number.places(dial.step) == 3
  spelled = if is_as_printed { word.replace(".", ",") } else { "{word}" }
  value = number.parse(spelled) catch problem {
    fail Refusal { message: "{entry.symbol.label}: \"{word}\" {problem.message}" }
  }

  if not dial.allows(value) {
    range = "from {dial.show(dial.lowest, mark)} to {dial.show(dial.highest, mark)}"
    step = dial.show(dial.step, mark)
    fail Refusal { message: "{entry.symbol.label}: {word} isn't a multiple of {step} {range}" }
  }

  value
}

pub fn parse(machine: Machine, words: [Text]) -> Settings {
  entries = machine.controller.entries()
  if words.size != entries.size {
    labels = entries.map(entry => entry.symbol.label).join(", ")
    fail Refusal { message: "expected a value for each of {labels}" }
  }

  Settings {
    proportional: read_value(entries[0], words[0], machine.mark),
    integral: read_value(entries[1], words[1], machine.mark),
    derivative: if entries.size == 3 { read_value(entries[2], words[2], machine.mark) } else { 0 },
  }
}
