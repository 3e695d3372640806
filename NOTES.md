# Notes

## Open questions
None.

## Rules that must always hold
1. Settings are recommended, or pass, only if every condition that I listed is stable, meets my
   margins, and meets every limit that I stated on its response to a load step, however late it swings
   back or leaves the tolerance again. An inconclusive stability count fails.
2. Recommended settings never amplify noise beyond my limit.
3. I can key in every setting: it's a whole multiple of its entry step, and inside its range.
4. The settings that are printed are the very ones that were checked, after rounding, and they mean
   what they mean on my controller.
5. No settings that pass everything have noticeably stronger integral action than those recommended
   at the top of the report, even with a limit close to the best that the loop can do.
6. A cautious start keeps rules 1 to 4, and none of its actions is stronger than the share that I
   asked for. Asking for one changes neither the rest of the report nor the exit code.
7. A number or a line in my file is never read as something that I didn't mean, or skipped.
8. A figure that passes is never shown beyond its margin or limit in a table, even in a failing
   report. Figures are judged unrounded, and shown rounded to the safe side: the swing back to a
   whole percent, and the peak deviation and the recovery time, in seconds, to three significant
   digits with their trailing zeros. A gain margin or a sensitivity above 100 is "> 100". Where any
   of that would put a passing figure beyond what's required, the table shows the required value,
   with the digits of the `(required)` row.

## Other rules

### The file and the command line
- The margins have no defaults. Integrating and resonant processes can't be described.
- Numbers have at most six decimal places, and go up to a billion. They're never rounded to fit, so
  `check` also refuses a value that can't be keyed in.
- `1,200` means 1,2. A number such as 1.200 is refused, since it may mean 1200, and so is a file with
  both decimal commas and points. `check` accepts 1.200 only if the file has decimal points and the
  setting's step has three decimal places.
- Lags need commas between them. `4 min 30 s` is refused, since it may mean one lag or two. So is a
  list that ends in a comma, since its rest may have been lost.
- Unknown or repeated keys and sections are refused, and so is a repeated `--cautious`.
- Gains of 0 or of both signs are refused, and so is a condition with neither a lag nor a dead time.
- A limit on the response to a load step, or a condition's `load step`, is refused without
  `[disturbance]`.
- A file that isn't UTF-8 is read as Latin-1. A line ends with LF, CR LF, a lone CR or any other
  of Unicode's line breaks.

### Settings and how they're judged
- The proportional and integral settings are never 0, even if their range starts there. The
  derivative may be 0 if its range starts there, in a cautious start too. That also turns off its filter.
- Integral action is measured as the controller's integral gain, Kp/Tn or Ki. The search may ignore
  improvements of less than 0.01%. Of settings that are as strong to within that, it prefers ones
  with no derivative.
- A curve that comes too near a margin's edge to tell fails that margin. The stability count is
  inconclusive if the curve comes that near to -1, or its gain never falls below 1.
- A peak deviation that's less than 0.001% above the gain times the load step is taken as just that.

### The report
- The report is in English, and has decimal commas if the file has any.
- The noise gain's line is simply rounded, even if that takes it past its limit.
- A loop that isn't shown to be stable has `-` for its figures in both tables.
- A failure lists the margins first, and then peak deviation, swing back and recovery time.
- The limiting condition is the one that fails first as the integral action alone grows, regardless
  of entry steps. In a tie, it's the first in the file. A failure can be overlooked if it's over
  again within 2% more integral action.
- If no settings are found that keep the margins and the noise limit, the report evaluates the
  controller's weakest, without printing them.
