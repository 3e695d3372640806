# Notes

## Open questions
- **Which margins are "required"?** SPEC.md names none. The machine's file has to state a maximum
  sensitivity, or both a gain and a phase margin, and may state all three. There are no defaults.
  Without its sensitivity, the example oven is tuned to a sensitivity of 2,22, and not 1,6.
- **What does "limits noise" measure?** Here it's how far the controller's output moves when the
  measurement jumps by one unit, at once or as the filter settles, apart from the integral action's
  ramp. It's not the peak of the closed loop's response to noise.
- **Should the text be German?** It's English, like SPEC.md, with the German symbols (Xp, Tn, Tv)
  and decimal commas.
- **Do any loops integrate or resonate,** as a dancer roll or a springy web may? SPEC.md has only a
  gain, lags and a dead time, so those can't be described. A very long lag, with the gain raised to
  match, comes close to an integrator.
- **Should the search keep Tn above Tv?** SPEC.md asks only for the strongest integral action, so it
  doesn't. With loose margins the answer can have a short Tn and a long Tv. A technician who dislikes
  that can narrow Tv's range. The parallel form can likewise give a tiny Kp and a huge Kd.

## Rules that must always hold
1. Settings are recommended only if every condition that I listed is stable and meets my margins.
2. If the stability count is inconclusive, the settings fail.
3. I can key in every setting: it's a whole multiple of its entry step, and inside its range.
4. The settings that are printed are the very ones that were checked, after rounding, and they mean
   what they mean on my controller.
5. Recommended settings never amplify noise beyond my limit.
6. A number or a line in my file is never read as something that I didn't mean, or skipped.
7. No settings that pass have noticeably stronger integral action than the recommended ones.

## Other rules
- Integral action is measured as the controller's integral gain, Kp/Tn or Ki. The search ignores
  improvements of less than 0.01%. Of settings that are as strong to within that, it prefers ones
  with no derivative.
- The limiting condition is the one that fails first as the integral action alone grows, regardless
  of entry steps. In a tie, it's the first in the file. A failure can be overlooked if it's over
  again within 2% more integral action.
- A derivative of 0 turns off its filter too. The proportional and integral settings are never 0,
  even if their range starts there.
- Margins are shown rounded to the safe side. A gain margin or a sensitivity above 100 is "> 100".
- A curve that comes too near a margin's edge to tell fails that margin. The stability count is
  inconclusive if the curve comes that near to -1, or its gain never falls below 1.
- When no settings are found, the report evaluates the controller's weakest ones, and prints none.
- Numbers have at most six decimal places, and go up to a billion. They're never rounded to fit.
- A number such as 1.200 is refused, since it may mean 1200, and so is a file with both decimal
  commas and points. `check` accepts 1.200 only if the file has decimal points and the setting's
  step has three decimal places.
- Lags need commas between them. `4 min 30 s` is refused, since it may mean one lag or two.
- The report has decimal commas if the file has any.
- Unknown or repeated keys and sections are refused. So are gains of 0 or of both signs, and a
  condition with neither a lag nor a dead time.
- `check` refuses a value that can't be keyed in, and doesn't round it.
- A file that isn't UTF-8 is read as Latin-1. A line ends with LF, CR LF, a lone CR or any other
  of Unicode's line breaks.
