// The text of machine files, for the tests of several modules.

pub const oven: Str = embed "../../examples/oven.txt"
pub const oven_load: Str = embed "../../examples/oven_load.txt"
pub const tension: Str = embed "../../examples/tension.txt"

// Puts a [disturbance] of three lines before the file's [requirements], and the limits at their
// top.
pub fn with_disturbance(
  file: Str,
  limits: [Str] = [],
  load_step: Str = "5",
  tolerance: Str = "1",
) -> Text {
  var lines = "[disturbance]\nload step = {load_step}\ntolerance = {tolerance}\n[requirements]"
  for limit in limits { lines.add("\n{limit}") }
  file.replace("[requirements]", lines)
}
